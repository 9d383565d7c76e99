// What's kept of the last finished walk on each tab, to compare the next one with.
import ./course { Course }
import ./hand { Throw }
import ./houses { House }
import ./plane { Vector }
import ./run { Run }
import ./walk { Verdict }

pub data Shadow {
  course: Course,
  throw: Throw,
  verdict: Verdict,
  tail_path: List<Vector>,
  head_path: List<Vector>,
  rings: List<Vector>,
  cross: Vector?,
}

fn cast_by(run: Run, course: Course) -> Shadow {
  claim result.course == course and result.throw == run.throw
  claim identical(result.verdict, run.walk.verdict())
  claim identical(result.tail_path, run.frames.map(it => it.tail().center))
  claim identical(result.head_path, run.frames.map(it => it.head().center))

  // Each stride and hop has a ring, and nothing else does. The first footfall is only the start.
  claim result.rings.size == run.walk.footfalls.size - 1
  claim every i, footfall in run.walk.footfalls {
    if footfall.gait is :stride(_) | :hop {
      i > 0 and identical(result.rings[i - 1], footfall.contact.spot())
    }
  }

  claim match run.walk.verdict() {
    :home(_) => result.cross is none
    :stall(began) | :tumble(began) => result.cross is some(at) and identical(at, began.spot())
  }

  verdict = run.walk.verdict()
  Shadow {
    course,
    throw: run.throw,
    verdict,
    tail_path: run.frames.map(spring => spring.tail().center),
    head_path: run.frames.map(spring => spring.head().center),
    rings: run.walk.footfalls[1..].map(footfall => footfall.contact.spot()),
    cross: if verdict is :home(_) { none } else { verdict.contact().spot() },
  }
}

// Every layout is played on the one tab.
type Tab = house(House) | your_stairs

fn tab_of(course: Course) -> Tab {
  if course is :house(house) { :house(house) } else { :your_stairs }
}

pub type Shadows { latest: Map<Tab, Shadow> }

pub fn Shadows.new() -> Shadows {
  claim every course: Course { result.on(course) is none }

  Shadows { latest: Map() }
}

pub fn Shadows.on(self, course: Course) -> Shadow? {
  // A shadow is never shown on stairs that it wasn't walked on.
  claim if result is some(shadow) { shadow.course == course }

  shadow = try @latest.get(tab_of(course))
  if shadow.course == course { shadow } else { none }
}

// Takes a walk whose marks are leaving the picture.
pub fn Shadows.keep(edit self, run: Run, course: Course) {
  // A finished walk becomes the shadow, and an abandoned one changes nothing.
  claim if run.is_over {
    @on(course) is some(shadow) and identical(shadow, cast_by(run, course))
  } else {
    identical(self, old self)
  }

  // The other tabs keep theirs, and Your stairs has one for all of its layouts.
  claim every other: Course {
    if run.is_over and other != course {
      if other is :own(_) and course is :own(_) {
        @on(other) is none
      } else {
        identical(@on(other), old @on(other))
      }
    }
  }

  if run.is_over { @latest[tab_of(course)] = cast_by(run, course) }
}
