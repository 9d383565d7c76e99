// The buttons of Your stairs, and the editor that they open.
import icons { Icon }
import widgets/menus
import ./adjustable { Adjustable }
import ./controls { Slider }
import ./framing
import ./houses { House }
import ./layout { Edit, narrowest_doormat, widest_doormat }
import ./sharing { CopyButton, UncopiedLink }
import ./stairs { Clutter, least_rise, least_tread, most_rise, most_tread }
import ./windup
import ./workshop

table label_of(clutter: Clutter) -> Str {
  :nothing => "Nothing"
  :book    => "A book"
  :books   => "Books"
  :slipper => "A slipper"
}

pub view Editor() {
  fn toggle() {
    windup.drop()
    workshop.toggle_editor()
    framing.follow(:editor_toggled)

    // On a phone, opening or closing the editor moves it.
    Window.scroll_into_view("editor-tools")
  }

  <section class="editor" aria-label="Your layout">
    <div class="tools" id="editor-tools">
      <button class="small" aria-expanded={workshop.is_editing} on.click={toggle()}>
        if workshop.is_editing {
          <Icon name={icons.check}/>"Done"
        } else {
          <Icon name={icons.pencil}/>"Edit stairs"
        }
      </button>
      <button class="small" disabled={not workshop.can_undo} on.click={workshop.undo()}>
        <Icon name={icons.undo_2}/>"Undo"
      </button>
      <CopyButton/>
    </div>
    <UncopiedLink/>
    if workshop.is_editing {
      <PickedStep/>
      <Bottom/>
    }
  </section>
}

view PickedStep() {
  (number, steps) = (workshop.picked, workshop.layout.steps)
  step = steps[number - 1]

  <fieldset>
    <legend>"Step {number} of {steps.size}"</legend>
    <div class="choices" role="radiogroup" aria-label="Step">
      for other in 1..=steps.size {
        <label>
          <input
            type="radio"
            name="step"
            aria-label="Step {other}"
            checked={other == number}
            on.change={workshop.pick(other)}
          />
          <span aria-hidden="true">"{other}"</span>
        </label>
      }
    </div>
    <Centimeters
      name="Rise"
      setting={step.rise}
      least={least_rise}
      most={most_rise}
      edit_to={rise => :rise(number, rise)}
    />
    <Centimeters
      name="Tread"
      setting={step.tread}
      least={least_tread}
      most={most_tread}
      edit_to={tread => :tread(number, tread)}
    />
    <ClutterChoice setting={step.clutter} edit_to={clutter => :clutter(number, clutter)}/>
    <div class="tools">
      <button class="small" disabled={not workshop.can_add} on.click={workshop.add_step()}>
        "Add a step"
      </button>
      <button class="small" disabled={not workshop.can_remove} on.click={workshop.remove_step()}>
        "Remove step"
      </button>
      <menus.Menu class="small" popup_class="light">
        view label() { "Start from"<Icon name={icons.chevron_down}/> }
        for house in House.all {
          <menus.MenuItem on.click={workshop.apply(:replace(house.stairs()))}>
            {house.title}
          </menus.MenuItem>
        }
      </menus.Menu>
    </div>
  </fieldset>
}

view Bottom() {
  <fieldset>
    <legend>"The bottom"</legend>
    <Centimeters
      name="Last rise"
      setting={workshop.layout.last_rise}
      least={least_rise}
      most={most_rise}
      edit_to={rise => :last_rise(rise)}
    />
    <Centimeters
      name="Doormat"
      setting={workshop.layout.doormat_width}
      least={narrowest_doormat}
      most={widest_doormat}
      edit_to={width => :doormat(width)}
    />
  </fieldset>
}

// `edit_to` names a control's field, both for its moves and for finishing its adjustment.
view Centimeters(name: Str, setting: Int, least: Int, most: Int, edit_to: fn(Int) -> Edit) {
  <Adjustable on.finish={workshop.finish_adjusting(edit_to(setting))}>
    <Slider
      name={name}
      setting={setting}
      unit=" cm"
      least={least}
      most={most}
      on.slide={workshop.adjust(edit_to(value))}
    />
  </Adjustable>
}

view ClutterChoice(setting: Clutter, edit_to: fn(Clutter) -> Edit) {
  <Adjustable on.finish={workshop.finish_adjusting(edit_to(setting))}>
    <div class="choices" role="radiogroup" aria-label="What's on the step">
      for clutter in Clutter.all {
        <label>
          <input
            type="radio"
            name="clutter"
            checked={clutter == setting}
            on.change={workshop.adjust(edit_to(clutter))}
          />
          {label_of(clutter)}
        </label>
      }
    </div>
  </Adjustable>
}
