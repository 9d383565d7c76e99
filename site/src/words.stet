// What the page says about a walk.
import ./hand { Throw }
import ./run { frames_a_second }
import ./stairs { Staircase }
import ./walk { Contact, Footfall, Verdict, Walk }

// An end that lands with its center less than this far from the riser has barely cleared the step.
const short_landing = 11.0

pub fn seconds(frame: Int) -> Text { "{(F64(frame) / F64(frames_a_second)).to_fixed(1)} s" }

// The color of the end that made a footfall.
pub fn end_color(footfall: Contact) -> Literal {
  if footfall.touch == :landing(:head) { "blue" } else { "red" }
}

pub fn headline(verdict: Verdict, stairs: Staircase) -> Text {
  match verdict {
    :home(_) => "Standing on the doormat!"
    :stall(began) => "Stalled on {stairs.name_of(began.surface)}"
    :tumble(began) => "Tumbled on {stairs.name_of(began.surface)}"
  }
}

// What the contacts show, for a walk that's over.
pub fn account(walk: Walk) -> Text {
  strides = walk.strides().with_noun("stride", "strides")
  match walk.verdict() {
    :home(finish) => {
      arrival = walk.contacts.first_where(it => it.surface.material == :doormat) else finish
      "It took {strides}, and reached the doormat at {seconds(arrival.frame)}."
    }
    :tumble(began) if began.touch == :crash(:fall) =>
      "After {strides}, it left the stairs altogether, and fell until {seconds(began.frame)}."
    :tumble(began) =>
      "After {strides}, its side hit at {seconds(began.frame)} with neither end down."
    :stall(began) if began.frame == 0 => "Neither end landed on anything lower."
    :stall(began) =>
      "The {end_color(began)} end landed at {seconds(began.frame)}, and {sequel(walk)}."
  }
}

fn sequel(walk: Walk) -> Str {
  if walk.footing.surface.material == :doormat { return "the spring didn't end up standing there" }
  if walk.contacts.last()?.touch == :standing { return "the spring stood still" }
  "neither end landed lower"
}

// A rule of thumb, which can be wrong.
pub fn advice(walk: Walk, stairs: Staircase, throw: Throw) -> Str? {
  // Every miss is given something to try.
  claim (result is none) == (walk.verdict() is :home(_))
  claim if result is some(said) {
    any word in ["longer", "stiffer", "softer", "harder", "gentler", "further", "another mix"] {
      said.contains("Try ") and said.contains(word)
    }
  }

  // It never asks for a setting beyond the end of a slider.
  claim if result is some(said) {
    (if said.contains("longer") { throw.design.length < 60 })
      and (if said.contains("stiffer") { throw.design.stiffness < 10 })
      and (if said.contains("softer") { throw.design.stiffness > 1 })
      and (if said.contains("harder") { throw.flick < 100 })
      and (if said.contains("gentler") { throw.flick > 0 })
      and (if said.contains("further") { throw.arch < 100 })
  }

  Footfall { contact, gait } = walk.last_footfall()
  from_riser = contact.x - F64(stairs.treads()[contact.surface.step].left)
  match walk.verdict() {
    :home(_) => none
    :stall(began) if began.frame == 0 => "Try arching it further, or flicking it harder."
    :tumble(began) if began.touch == :crash(:fall) =>
      "It took off. Try a gentler flick, or a softer spring."
    _ if contact.surface.step == stairs.floor_step() => "It arrived too fast. Try a softer spring."
    _ if gait == :start => "Try a longer spring, or another mix of arch and flick."
    :stall(_) => "It needs more reach. Try a longer or a stiffer spring."
    :tumble(_) if from_riser < short_landing => "It fell short and tripped. Try a longer spring."
    :tumble(_) => "It overstepped. Try a softer spring, or a gentler flick."
  }
}
