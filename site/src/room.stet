// Keeps a slider where it is on the screen while it's used. Whatever it clears away above it leaves
// its room behind, and whatever goes from below leaves the page long enough to stay scrolled.
import browser
import page
import ./game
import ./playback
import ./windup
import ./workshop

// The heights of the card and of a link that wasn't copied, and how far the page and the controls
// are scrolled, in pixels.
pub data Room { card: F64 = 0.0, link: F64 = 0.0, page_scroll: F64 = 0.0, aside_scroll: F64 = 0.0 }

pub var kept = Room {}

// A slider that a pointer is on, and how far down the window it was.
data Grip { pointer: Int, slider: HTMLInputElement, top: F64 }
var grip: Grip? = none

pub fn is_gripped() -> Bool { @grip is some(grip) and grip.slider.is_connected }

// Call this before a slider changes anything.
pub fn keep() {
  @kept = Room {
    card: page.rect(".cards")?.height else 0.0,
    link: page.rect(".uncopied")?.height else 0.0,
    page_scroll: window.scroll_y,
    aside_scroll: document.element("aside").scroll_top,
  }
}

// The room is given back when the player has turned from the sliders to something else.
task give_back_for_walk {
  run while windup.is_throwing and not playback.is_over

  @kept = Room {}
}

task give_back_for_other_controls {
  restart on game.course.title(), workshop.is_editing

  @kept = Room {}
}

pub fn press(event: PointerEvent) {
  slider = browser.event_of(event.handle)?.target?.as<HTMLInputElement>() else return
  if slider.type != "range" or event.button != 0 { return }
  keep()
  @grip = Grip { pointer: event.id, slider, top: slider.get_bounding_client_rect().top }
}

pub fn lift(event: PointerEvent) {
  if @grip?.pointer == event.id { @grip = none }
}

// A walk can end while a finger rests on a slider. The page then scrolls by as much as the card
// would have pushed that slider down.
pub fn watch_cards(cards: HTMLElement) { ResizeObserver(_ => scroll_back()).observe(cards) }

fn scroll_back() {
  Grip { slider, top, .. } = @grip else return
  if not is_gripped() { return }
  @kept.page_scroll = window.scroll_y + slider.get_bounding_client_rect().top - top
  Window.scroll("html", 0, @kept.page_scroll.round().to_int_clamped(0, Int.max_value()))
}
