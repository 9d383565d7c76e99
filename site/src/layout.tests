import ./houses { House }

pub fn layout_of(steps: List<Step>, last_rise: Rise, doormat_width: Int) -> Layout {
  Staircase { steps, last_rise, doormat_width }
}

test "each of the six is a layout" { expect Layout.of(each(House.all).stairs()) is not none }

test "a step is added just below the one that it copies, and can be taken out again" {
  library = House.library.stairs()
  longer = edited(library, :add(2))
  expect longer.steps.map(it => it.clutter.name)
    == ["nothing", "book", "book", "nothing", "book", "nothing", "books"]
  expect edited(longer, :remove(3)) == library
}

test "there's no thirteenth step, and the last two stay" {
  step = Step { rise: 20, tread: 24 }
  (longest, shortest) = (layout_of(List.filled(12, step), 20, 44), layout_of([step, step], 20, 44))
  expect edited(longest, :add(12)) == longest and edited(shortest, :remove(1)) == shortest
}

test "an edit of a step that isn't there changes nothing" {
  layout = House.first_flight.stairs()
  step = each(0, 6)
  changes: List<Edit> = [
    :rise(step, 14),
    :tread(step, 28),
    :clutter(step, :book),
    :add(step),
    :remove(step),
  ]
  for change in changes { expect edited(layout, change) == layout }
}
