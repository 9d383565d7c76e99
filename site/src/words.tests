import ./houses { House }
import ./run { throw_of }
import ./walk { Touch }

const library = House.library.stairs()

// Each touch has how far across it was. They come 90 frames apart.
fn walk_of(touches: [(Touch, Int)]) -> Walk {
  surfaces = library.surfaces()
  var walk = Walk(surfaces[0], -8.0)
  for i, (touch, x) in touches {
    surface = surfaces.first_where(it => x < it.right) else panic("that's past the floor")
    walk.record(Contact { touch, surface, x: F64(x), frame: 90 * (i + 1) })
  }

  walk
}

// The throw is at the end of no slider.
fn said(touches: [(Touch, Int)]) -> (Text, Text, Text) {
  walk = walk_of(touches)
  (headline(walk.verdict(), library), account(walk), told(touches, House.library.hint()))
}

fn told(touches: [(Touch, Int)], throw: Throw) -> Text {
  advice(walk_of(touches), library, throw) else ""
}

test "a stall says which end landed last, and what came of it" {
  expect said([])
    == (
      "Stalled on the top step",
      "Neither end landed on anything lower.",
      "Try arching it further, or flicking it harder.",
    )
  expect said([(:landing(:head), 8), (:landing(:tail), 33), (:standing, 33)])
    == (
      "Stalled on the book on step 2",
      "The red end landed at 3.0 s, and the spring stood still.",
      "It needs more reach. Try a longer or a stiffer spring.",
    )
  expect said([(:landing(:head), 8), (:landing(:tail), 22)]).1
    == "The blue end landed at 1.5 s, and neither end landed lower."
  expect said([(:landing(:head), 160)])
    == (
      "Stalled on the doormat",
      "The blue end landed at 1.5 s, and the spring didn't end up standing there.",
      "It arrived too fast. Try a softer spring.",
    )
}

test "a tumble's advice goes by where the last footfall was on its step" {
  expect said([(:landing(:head), 8), (:crash(:side), 23)])
    == (
      "Tumbled on step 1",
      "After 1 stride, its side hit at 3.0 s with neither end down.",
      "It fell short and tripped. Try a longer spring.",
    )
  expect said([(:landing(:head), 20), (:crash(:side), 60)]).2
    == "It overstepped. Try a softer spring, or a gentler flick."
}

test "the advice goes by a hop as it does by a stride" {
  stride: List<(Touch, Int)> = [(:landing(:head), 20)]
  expect said(stride + [(:landing(:head), 160)]).2 == "It arrived too fast. Try a softer spring."
  expect said(stride + [(:landing(:head), 52), (:crash(:side), 70)]).2
    == "It fell short and tripped. Try a longer spring."
  expect said([(:landing(:tail), 8)]).2 == "It needs more reach. Try a longer or a stiffer spring."
  expect said([(:crash(:side), 8)]).2 == "Try a longer spring, or another mix of arch and flick."
}

test "a fall is told apart from a trip" {
  expect said([(:landing(:head), 8), (:crash(:fall), 60)])
    == (
      "Tumbled on step 3",
      "After 1 stride, it left the stairs altogether, and fell until 3.0 s.",
      "It took off. Try a gentler flick, or a softer spring.",
    )
}

// Each slider is tried at both ends, and a notch short of them.
test "a suggestion is left out just when its slider is at that end, and the rest keep their words" {
  (length, stiffness) = (each(28, 29, 59, 60), each(1, 2, 9, 10))
  (arch, flick) = (each(0, 1, 99, 100), each(0, 1, 99, 100))
  throw = throw_of(length, stiffness, arch, flick)
  mix = "Try another mix of arch and flick."

  expect told([], throw) == match (arch, flick) {
    (100, 100) => mix
    (100, _) => "Try flicking it harder."
    (_, 100) => "Try arching it further."
    else => "Try arching it further, or flicking it harder."
  }

  expect told([(:landing(:head), 8), (:crash(:fall), 60)], throw) == match (flick, stiffness) {
    (0, 1) => "It took off. {mix}"
    (0, _) => "It took off. Try a softer spring."
    (_, 1) => "It took off. Try a gentler flick."
    else => "It took off. Try a gentler flick, or a softer spring."
  }

  expect told([(:landing(:head), 160)], throw) == match stiffness {
    1 => "It arrived too fast. {mix}"
    else => "It arrived too fast. Try a softer spring."
  }

  expect told([(:crash(:side), 8)], throw) == match length {
    60 => mix
    else => "Try a longer spring, or another mix of arch and flick."
  }

  expect told([(:landing(:head), 8)], throw) == match (length, stiffness) {
    (60, 10) => "It needs more reach. {mix}"
    (60, _) => "It needs more reach. Try a stiffer spring."
    (_, 10) => "It needs more reach. Try a longer spring."
    else => "It needs more reach. Try a longer or a stiffer spring."
  }

  expect told([(:landing(:head), 8), (:crash(:side), 23)], throw) == match length {
    60 => "It fell short and tripped. {mix}"
    else => "It fell short and tripped. Try a longer spring."
  }

  expect told([(:landing(:head), 20), (:crash(:side), 60)], throw) == match (stiffness, flick) {
    (1, 0) => "It overstepped. {mix}"
    (1, _) => "It overstepped. Try a gentler flick."
    (_, 0) => "It overstepped. Try a softer spring."
    else => "It overstepped. Try a softer spring, or a gentler flick."
  }
}

test "a tumble's account goes on only if its last contact is standing on the doormat" {
  tumble: List<(Touch, Int)> = [(:landing(:head), 8), (:crash(:side), 23), (:landing(:tail), 160)]
  plain = "After 1 stride, its side hit at 3.0 s with neither end down."
  expect said(tumble + [(:standing, 160)]).1
    == "{plain} It ended up standing on the doormat, but that doesn't count after a tumble."
  expect said(tumble).1 == plain
  expect said(tumble + [(:standing, 200)]).1 == plain
}

test "getting home needs no advice" {
  expect said([(:landing(:head), 8), (:landing(:tail), 160), (:standing, 160)])
    == ("Standing on the doormat!", "It took 2 strides, and reached the doormat at 3.0 s.", "")
}

test "a spring that steps past the doormat and rocks back reached it when it first touched it" {
  touches: List<(Touch, Int)> = [(:landing(:head), 160), (:landing(:tail), 200), (:standing, 160)]
  expect said(touches).1 == "It took 2 strides, and reached the doormat at 1.5 s."
}
