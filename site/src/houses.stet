// The staircases that there are to play, in the order that they're offered.
import json { Json }
import ./hand { Throw }
import ./spring { Design }
import ./stairs { Clutter, Rise, Staircase, Step, Tread }

pub table House | title: Str     | blurb: Str {
  first_flight  | "First flight" | "Six even steps and a wide doormat. Most springs can walk these."
  library       | "Library"      | "A book is slick, and shortens one drop to lengthen the next."
  cellar        | "Cellar"       | "Steep, narrow steps. Long strides soon run out of tread."
  cottage       | "Cottage"      | "The steps are uneven, and the deep ones take a long reach."
  bedtime       | "Bedtime"      | "Slippers soak up the wave, so bring a lively spring."
  moving_day    | "Moving day"   | "Ten steps, with everything that we own left on them."
}

pub House is Json

fn step(rise: Rise, tread: Tread, on: Clutter = :nothing) -> Step {
  Step { rise, tread, clutter: on }
}

pub fn House.stairs(self) -> Staircase {
  match self {
    :first_flight => Staircase {
      steps: List.filled(5, step(20, 24)),
      last_rise: 20,
      doormat_width: 44,
    }
    :library => Staircase {
      steps: [
        step(20, 25),
        step(20, 24, on: :book),
        step(20, 25),
        step(20, 24, on: :book),
        step(20, 24),
        step(20, 24, on: :books),
      ],
      last_rise: 20,
      doormat_width: 42,
    }
    :cellar => Staircase {
      steps: [20, 26, 28, 28, 27, 28, 26].map(rise => step(rise, 22)),
      last_rise: 24,
      doormat_width: 30,
    }
    :cottage => Staircase {
      steps: [step(20, 23), step(18, 27), step(17, 26), step(21, 27), step(15, 27), step(16, 23)],
      last_rise: 24,
      doormat_width: 42,
    }
    :bedtime => Staircase {
      steps: [
        step(20, 24),
        step(21, 25),
        step(21, 24, on: :slipper),
        step(21, 24, on: :slipper),
        step(21, 25),
        step(21, 24),
      ],
      last_rise: 20,
      doormat_width: 40,
    }
    :moving_day => Staircase {
      steps: [
        step(20, 26),
        step(24, 23),
        step(21, 26),
        step(23, 24, on: :slipper),
        step(18, 23),
        step(24, 25),
        step(18, 25, on: :slipper),
        step(22, 24, on: :books),
        step(24, 23, on: :book),
      ],
      last_rise: 22,
      doormat_width: 36,
    }
  }
}

// A throw that gets home, for a player who's stuck.
pub fn House.hint(self) -> Throw {
  design = match self {
    :first_flight => Design { length: 44, stiffness: 5 }
    :library => Design { length: 56, stiffness: 3 }
    :cellar => Design { length: 36, stiffness: 2 }
    :cottage => Design { length: 52, stiffness: 3 }
    :bedtime => Design { length: 52, stiffness: 9 }
    :moving_day => Design { length: 56, stiffness: 8 }
  }

  Throw { design, arch: 80, flick: 45 }
}
