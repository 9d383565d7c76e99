// What a walk is on. Tries and ticks belong to a course, so a layout never shares them with another
// layout, or with one of the six that it happens to match.
import json { Json }
import ./houses { House }
import ./layout { Layout }
import ./stairs { Staircase }

pub type Course = house(House) | own(Layout)
pub Course is Json

pub fn Course.stairs(self) -> Staircase {
  match self {
    :house(house) => house.stairs()
    :own(layout) => layout
  }
}

// A player's layout can be any shape, so the camera backs away from the card for it, and the
// picture on the wall moves out of its rail's way. The six never change, and look right as they
// are. Fitting them too would shrink Cellar in a short window, and move Cottage's picture.
pub fn Course.needs_fitting(self) -> Bool { self is :own(_) }

pub fn Course.title(self) -> Str {
  match self {
    :house(house) => house.title
    :own(_) => "Your stairs"
  }
}

pub fn Course.blurb(self) -> Str {
  match self {
    :house(house) => house.blurb
    :own(_) => "Build a staircase of your own, and dare a friend to walk it."
  }
}
