import ./layout { Layout, layout_of, one_slipper }
import ./run { throw_of }
import ./stairs { Step }

pub fn awkward() -> Layout {
  steps: List<Step> = [
    Step { rise: 21, tread: 23, clutter: :slipper },
    Step { rise: 14, tread: 25, clutter: :books },
    Step { rise: 19, tread: 25 },
    Step { rise: 23, tread: 23 },
  ]
  layout_of(steps, 25, 58)
}

pub fn hopeless() -> Layout {
  layout_of(List.filled(12, Step { rise: 14, tread: 28, clutter: :slipper }), 14, 30)
}

test "there are a hundred different throws, and the six hints come first" {
  expect throws.size == 100 and Set.of(throws).size == 100
  hints = [(44, 5), (56, 3), (36, 2), (52, 3), (52, 9), (56, 8)]
  expect throws[..6] == hints.map(((length, stiffness)) => throw_of(length, stiffness, 80, 45))
}

test "the others try every stiffness, and each half of every slider with each half of the rest" {
  others = throws[6..]
  expect Set.of(others.map(it => it.design.stiffness)).size == 10
  corners =
    others.map(it => (it.design.length > 44, it.design.stiffness > 5, it.arch > 75, it.flick > 50))
  expect Set.of(corners).size == 16
}

test "with a slipper on step 2, the first to get home is Bedtime's hint" {
  set_time_limit(2m)
  expect throws.first_where(it => gets_home(one_slipper(), it)) == throw_of(52, 9, 80, 45)
}

test "where no hint gets home, one of the others can" {
  set_time_limit(2m)
  expect gets_home(awkward(), throw_of(59, 9, 62, 53))
  expect throws.find_where(it => gets_home(awkward(), it)) is some(at) and at >= 6
}

test "none gets down twelve shallow steps of slippers" {
  set_time_limit(4m)
  expect not throws.any(it => gets_home(hopeless(), it))
}
