import ../houses { House }

test "a step is found at each corner of its tread, on its riser and on its paneling" {
  stairs = each(House.all).stairs()
  for tread in stairs.treads()[1..stairs.floor_step()] {
    (left, right, height) = (F64(tread.left) + 0.1, F64(tread.right) - 0.1, F64(tread.height))
    for behind in [near, far] {
      for point in [vector(left, height), vector(right, height), vector(left, height + 5.0)] {
        expect step_at(stairs, point + depth * behind) == tread.step
      }
    }

    expect step_at(stairs, vector(left + 10.0, height - 12.0)) == tread.step
  }
}

test "the top step, the floor and the wall above aren't steps to pick" {
  point = each(vector(-10.0, 0.0), vector(140.0, -120.0), vector(110.0, 0.0), vector(900.0, -120.0))
  expect step_at(House.first_flight.stairs(), point) is none
}
