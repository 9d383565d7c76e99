// The parts of the page that keep a slider where it is on the screen while it's used. They do that
// in two ways, which are in steady/, and their styles are the last section of style.css.
import browser
import ./steady/anchor
import ./steady/space

// It goes round the whole page.
pub view Frame(children: view(), ...div) {
  <div
    style.--page-scroll="{space.kept.page_scroll}px"
    on.pointerdown={anchor.press(event)}
    on.pointerup={anchor.lift(event)}
    on.pointercancel={anchor.lift(event)}
    ...
  >
    children()
  </div>
}

// The column of controls, which can scroll by itself in a wide window.
pub view Aside(children: view()) {
  <aside style.--aside-scroll="{space.kept.aside_scroll}px">children()</aside>
}

// A slider's input. It keeps the space before its caller's on.input changes anything.
pub view Range(...input) {<input type="range" on.input={space.keep()} .../>}

pub view CardSpace(children: view(), ...div) {
  <div
    class="cards"
    style.--card-height="{space.kept.card_height}px"
    on.mount={ResizeObserver(_ => anchor.scroll_back()).observe(element)}
    ...
  >
    children()
  </div>
}

// These two stand in for a card and for an uncopied link, if it was a slider that cleared them.
pub view NoCard() {
  if space.kept.card_height > 0.0 {
    <p class="vacancy" aria-hidden="true">"How the next walk ends will be shown here."</p>
  }
}

pub view NoLink() {
  if space.kept.link_height > 0.0 {
    <div class="uncopied" style.height="{space.kept.link_height}px"></div>
  }
}

// It does nothing while a pointer is on a slider, since that would take the slider from under it.
pub fn scroll_into_view(id: Literal) {
  if not anchor.is_set() { Window.scroll_into_view(id) }
}
