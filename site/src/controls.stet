// The sliders that choose a throw, and the buttons that make it.
import icons { Icon }
import ./game
import ./hand { Throw }
import ./spring { Design, fewest_coils, most_coils, stiffest }
import ./steady
import ./windup

fn change_design(design: Design) { game.choose(Throw { ..game.throw, design }) }

pub view Controls() {
  throw = game.throw

  <section class="controls" aria-label="Your spring and throw">
    <fieldset>
      <legend>"The spring"</legend>
      <Slider
        name="Length"
        setting={throw.design.length}
        unit=" coils"
        least={fewest_coils}
        most={most_coils}
        on.slide={change_design(Design { ..game.throw.design, length: value })}
      />
      <Slider
        name="Stiffness"
        setting={throw.design.stiffness}
        unit=" of {stiffest}"
        least={1}
        most={stiffest}
        on.slide={change_design(Design { ..game.throw.design, stiffness: value })}
      />
    </fieldset>
    <fieldset>
      <legend>"The throw"</legend>
      <Slider
        name="Arch"
        setting={throw.arch}
        on.slide={game.choose(Throw { ..game.throw, arch: value })}
      />
      <Slider
        name="Flick"
        setting={throw.flick}
        on.slide={game.choose(Throw { ..game.throw, flick: value })}
      />
    </fieldset>
    <div class="buttons">
      <button class="primary" on.click={game.let_go()}><Icon name={icons.play}/>"Let go"</button>
      <button disabled={windup.is_ready} on.click={game.reset()}>
        <Icon name={icons.rotate_ccw}/>"Back to the top"
      </button>
    </div>
  </section>
}

pub view Slider(
  name: Str,
  setting: Int,
  on.slide: Int,
  unit: Str = "%",
  least: Int = 0,
  most: Int = 100,
) {
  <div class="slider">
    <span aria-hidden="true">{name}</span>
    <b aria-hidden="true">"{setting}{unit}"</b>
    <steady.Range
      aria-label={name}
      aria-valuetext="{setting}{unit}"
      min={least}
      max={most}
      value={setting}
      on.input={on.slide(value)}
    />
  </div>
}
