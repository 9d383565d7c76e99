// Tells when an adjustment of a control is finished, whether it's by a pointer or by a key.
import browser

const moving_keys: List<Text> = [
  "ArrowLeft", "ArrowRight", "ArrowUp", "ArrowDown", "PageUp", "PageDown", "Home", "End",
]

// An arrow key in a row of choices moves the focus along the row.
fn keeps_focus(handle: EventHandle) -> Bool {
  event = browser.event_of(handle)?.as<FocusEvent>() else return false
  event.current_target?.as<Node>()?.contains(event.related_target?.as<Node>()) else false
}

// A control's `change` isn't enough to go by. A key sends one at each repeat, and a pointer sends
// none if it's interrupted or ends where it began. Nothing is heard of a control that's taken away
// in the middle of an adjustment, so each new press finishes the last one too.
pub view Adjustable(children: view(), on.finish) {
  var held_key: Text? = none

  fn finish() {
    @held_key = none
    on.finish()
  }

  <div
    role="presentation"
    on.pointerdown={finish()}
    on.pointerup={finish()}
    on.pointercancel={finish()}
    on.keydown={
      if not moving_keys.has(event.key) { return }
      if not event.repeat or @held_key is none { finish() }
      @held_key = event.key
    }
    on.keyup={if @held_key == event.key { finish() }}
    on.focusout={if @held_key is not none and not keeps_focus(event.handle) { finish() }}
    on.change={if @held_key is none { finish() }}
  >
    children()
  </div>
}
