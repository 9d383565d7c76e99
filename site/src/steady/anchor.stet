// Scrolls the page back under a slider. A walk can end while a finger rests on one, and its card
// would then push that slider down.
import browser
import ./space

// A slider that a pointer is on, and how far down the window it was.
data Anchor { pointer: Int, slider: HTMLInputElement, top: F64 }
var anchor: Anchor? = none

pub fn is_set() -> Bool { @anchor is some(anchor) and anchor.slider.is_connected }

pub fn press(event: PointerEvent) {
  slider = browser.event_of(event.handle)?.target?.as<HTMLInputElement>() else return
  if slider.type != "range" or event.button != 0 { return }
  space.keep()
  @anchor = Anchor { pointer: event.id, slider, top: slider.get_bounding_client_rect().top }
}

pub fn lift(event: PointerEvent) {
  if @anchor?.pointer == event.id { @anchor = none }
}

pub fn scroll_back() {
  Anchor { slider, top, .. } = @anchor else return
  if not is_set() { return }
  scroll = window.scroll_y + slider.get_bounding_client_rect().top - top
  space.keep_page_scroll(scroll)
  Window.scroll("html", 0, scroll.round().to_int_clamped(0, Int.max_value()))
}
