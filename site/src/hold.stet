// Tells when one use of a field is over: a drag, or a press of a key however long it's held.
import browser

const moving_keys: List<Text> = [
  "ArrowLeft", "ArrowRight", "ArrowUp", "ArrowDown", "PageUp", "PageDown", "Home", "End",
]

// An arrow key in a row of choices moves the focus along the row.
fn keeps_focus(handle: EventHandle) -> Bool {
  event = browser.event_of(handle)?.as<FocusEvent>() else return false
  event.current_target?.as<Node>()?.contains(event.related_target?.as<Node>()) else false
}

// A field's `change` isn't enough to go by. A key sends one at each repeat, and a drag sends none
// if it's interrupted or ends where it began. Nothing is heard of a field that's taken away while
// it's held, so each new press ends the last one too.
pub view Hold(children: view(), on.release) {
  var held_key: Text? = none

  fn release() {
    @held_key = none
    on.release()
  }

  <div
    role="presentation"
    on.pointerdown={release()}
    on.pointerup={release()}
    on.pointercancel={release()}
    on.keydown={
      if not moving_keys.has(event.key) { return }
      if not event.repeat or @held_key is none { release() }
      @held_key = event.key
    }
    on.keyup={if @held_key == event.key { release() }}
    on.focusout={if @held_key is not none and not keeps_focus(event.handle) { release() }}
    on.change={if @held_key is none { release() }}
  >
    children()
  </div>
}
