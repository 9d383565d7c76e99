// Holds space open round a slider. Whatever it clears away above it leaves its height behind, and
// whatever goes from below leaves the page and the controls long enough to stay scrolled.
import browser
import page
import ../game
import ../playback
import ../windup
import ../workshop

// These are in pixels. The link is one that wasn't copied.
pub data Space {
  card_height: F64 = 0.0,
  link_height: F64 = 0.0,
  page_scroll: F64 = 0.0,
  aside_scroll: F64 = 0.0,
}

pub var kept = Space {}

// This has to come before a slider changes anything.
pub fn keep() {
  @kept = Space {
    card_height: page.rect(".cards")?.height else 0.0,
    link_height: page.rect(".uncopied")?.height else 0.0,
    page_scroll: window.scroll_y,
    aside_scroll: document.element("aside").scroll_top,
  }
}

pub fn keep_page_scroll(scroll: F64) { @kept.page_scroll = scroll }

// The space is given back when the player has turned from the sliders to something else.
task give_back_for_walk {
  run while windup.is_throwing and not playback.is_over

  @kept = Space {}
}

task give_back_for_other_controls {
  restart on game.course.title(), workshop.is_editing

  @kept = Space {}
}
