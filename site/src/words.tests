import ./houses { House }
import ./walk { Touch }

const library = House.library.stairs()

// Each touch has how far across it was. They come 90 frames apart.
fn walk_of(touches: [(Touch, Int)]) -> Walk {
  surfaces = library.surfaces()
  var walk = Walk(surfaces[0], -8.0)
  for i, (touch, x) in touches {
    surface = surfaces.first_where(it => x < it.right) else panic("that's past the floor")
    walk.record(Contact { touch, surface, x: F64(x), frame: 90 * (i + 1) })
  }

  walk
}

// The throw is at the end of no slider.
fn said(touches: [(Touch, Int)]) -> (Text, Text, Text) {
  walk = walk_of(touches)
  throw = House.library.hint()
  (headline(walk.verdict(), library), account(walk), advice(walk, library, throw) else "")
}

test "a stall says which end landed last, and what came of it" {
  expect said([])
    == (
      "Stalled on the top step",
      "Neither end landed on anything lower.",
      "Try arching it further, or flicking it harder.",
    )
  expect said([(:landing(:head), 8), (:landing(:tail), 33), (:standing, 33)])
    == (
      "Stalled on the book on step 2",
      "The red end landed at 3.0 s, and the spring stood still.",
      "It needs more reach. Try a longer or a stiffer spring.",
    )
  expect said([(:landing(:head), 8), (:landing(:tail), 22)]).1
    == "The blue end landed at 1.5 s, and neither end landed lower."
  expect said([(:landing(:head), 160)])
    == (
      "Stalled on the doormat",
      "The blue end landed at 1.5 s, and the spring didn't end up standing there.",
      "It arrived too fast. Try a softer spring.",
    )
}

test "a tumble's advice goes by where the last footfall was on its step" {
  expect said([(:landing(:head), 8), (:crash(:side), 23)])
    == (
      "Tumbled on step 1",
      "After 1 stride, its side hit at 3.0 s with neither end down.",
      "It fell short and tripped. Try a longer spring.",
    )
  expect said([(:landing(:head), 20), (:crash(:side), 60)]).2
    == "It overstepped. Try a softer spring, or a gentler flick."
}

test "the advice goes by a hop as it does by a stride" {
  stride: List<(Touch, Int)> = [(:landing(:head), 20)]
  expect said(stride + [(:landing(:head), 160)]).2 == "It arrived too fast. Try a softer spring."
  expect said(stride + [(:landing(:head), 52), (:crash(:side), 70)]).2
    == "It fell short and tripped. Try a longer spring."
  expect said([(:landing(:tail), 8)]).2 == "It needs more reach. Try a longer or a stiffer spring."
  expect said([(:crash(:side), 8)]).2 == "Try a longer spring, or another mix of arch and flick."
}

test "a fall is told apart from a trip" {
  expect said([(:landing(:head), 8), (:crash(:fall), 60)])
    == (
      "Tumbled on step 3",
      "After 1 stride, it left the stairs altogether, and fell until 3.0 s.",
      "It took off. Try a gentler flick, or a softer spring.",
    )
}

test "getting home needs no advice" {
  expect said([(:landing(:head), 8), (:landing(:tail), 160), (:standing, 160)])
    == ("Standing on the doormat!", "It took 2 strides, and reached the doormat at 3.0 s.", "")
}

test "a spring that steps past the doormat and rocks back reached it when it first touched it" {
  touches: List<(Touch, Int)> = [(:landing(:head), 160), (:landing(:tail), 200), (:standing, 160)]
  expect said(touches).1 == "It took 2 strides, and reached the doormat at 1.5 s."
}
