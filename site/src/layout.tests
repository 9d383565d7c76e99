import random
import ./houses { House }

pub fn layout_of(steps: List<Step>, last_rise: Rise, doormat_width: Int) -> Layout {
  Staircase { steps, last_rise, doormat_width }
}

// First flight, with a slipper on step 2.
pub fn one_slipper() -> Layout { edited(House.first_flight.stairs(), :clutter(2, :slipper)) }

// A layout whose first `upper` steps are alike, and so are its other `lower`. The pairs are a rise
// and a tread.
pub fn two_flights(upper: Int, first: (Int, Int), lower: Int, second: (Int, Int)) -> Layout {
  steps = List.filled(upper, Step { rise: first.0, tread: first.1 })
    + List.filled(lower, Step { rise: second.0, tread: second.1 })
  layout_of(steps, second.0, 30)
}

// The shortest, the tallest, the widest, and those that bulge and sag the most.
pub fn extremes() -> List<Layout> {
  shallow = (14, 28)
  steep = (28, 22)
  [
    two_flights(1, shallow, 1, shallow),
    two_flights(1, steep, 1, steep),
    two_flights(6, steep, 6, steep),
    edited(two_flights(6, shallow, 6, shallow), :doormat(60)),
    two_flights(6, shallow, 6, steep),
    two_flights(6, steep, 6, shallow),
    two_flights(6, (14, 22), 6, (14, 22)),
  ]
}

// These are spread evenly over all the layouts.
pub fn drawn_layout(seed: u64) -> Layout {
  var rng = random.new(seed), steps = List<Step>()
  for _ in 0..2 + rng.below(11) {
    (rise, tread) = (14 + rng.below(15), 22 + rng.below(7))
    steps.push(Step { rise, tread, clutter: Clutter.all[rng.below(4)] })
  }

  layout_of(steps, 14 + rng.below(15), 30 + rng.below(31))
}

test "each of the six is a layout" { expect Layout.of(each(House.all).stairs()) is not none }

test "a step is added just below the one that it copies, and can be taken out again" {
  library = House.library.stairs()
  longer = edited(library, :add(2))
  expect longer.steps.map(it => it.clutter.name)
    == ["nothing", "book", "book", "nothing", "book", "nothing", "books"]
  expect edited(longer, :remove(3)) == library
}

test "there's no thirteenth step, and the last two stay" {
  step = Step { rise: 20, tread: 24 }
  (longest, shortest) = (layout_of(List.filled(12, step), 20, 44), layout_of([step, step], 20, 44))
  expect edited(longest, :add(12)) == longest and edited(shortest, :remove(1)) == shortest
}

test "an edit of a step that isn't there changes nothing" {
  layout = House.first_flight.stairs()
  step = each(0, 6)
  changes: List<Edit> = [
    :rise(step, 14),
    :tread(step, 28),
    :clutter(step, :book),
    :add(step),
    :remove(step),
  ]
  for change in changes { expect edited(layout, change) == layout }
}

test "edits set the same field only if they name the same thing on the same step" {
  fields: List<List<Edit>> = [
    [:rise(1, 14), :rise(1, 22)],
    [:rise(2, 14), :rise(2, 22)],
    [:tread(1, 22), :tread(1, 28)],
    [:tread(2, 22), :tread(2, 28)],
    [:clutter(1, :book), :clutter(1, :nothing)],
    [:clutter(2, :book), :clutter(2, :nothing)],
    [:last_rise(14), :last_rise(22)],
    [:doormat(30), :doormat(60)],
  ]
  (i, j) = (each(0..8), each(0..8))
  expect fields[i][0].sets_same_field(fields[j][1]) == (i == j)
}
