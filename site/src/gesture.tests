import ./plane { vector }

// Each move is a time and a point, and the drag begins at time 0 at (5, 5). There are two pixels
// to a centimeter, and they count downward.
fn outcome_of(moves: [(Int, Int, Int)]) -> (Percent, Percent)? {
  var drag = Drag(1, vector(10.0, -10.0), 0.0, 2.0)
  for (time, x, y) in moves { drag.move(vector(F64(2 * x), F64(-2 * y)), F64(time)) }
  drag.outcome()
}

test "a drag that pauses before it ends has no flick" {
  expect outcome_of([(300, 32, 20), (800, 32, 20)]) == some((75, 0))
}

test "a flick's speed is read from its last 90 ms, and its arch from where it ends" {
  // 15 cm in 90 ms is 167 cm a second, of a full 390.
  expect outcome_of([(300, 32, 20), (950, 36, 15), (1000, 41, 8)]) == some((100, 43))
}

test "a quick swipe's flick is read from its second half" {
  expect outcome_of([(50, 23, 5), (100, 41, 5)]) == some((100, 92))
}

test "a wild drag is no more than a full arch and a full flick" {
  expect outcome_of([(500, 300, 5), (600, 900, -900)]) == some((100, 100))
}

test "a pointer that's going backward gives no flick" {
  expect outcome_of([(500, 41, 5), (600, 23, 5)]) == some((50, 0))
}

test "a click, a drag to the left and a drag that's taken back throw nothing" {
  expect outcome_of([(0, 5, 5)]) is none
  expect outcome_of([(200, -30, 5)]) is none
  expect outcome_of([(200, 35, 5), (400, 7, 5)]) is none
}

test "the arch goes by how far right a drag ends, whatever its path and its speed" (
  path: List<(u8, i8, i8)>,
  last_gap: u8,
  right: i8,
) {
  var moves = List<(Int, Int, Int)>(), time = 0
  for (gap, x, y) in path {
    time += gap
    moves.push((time, Int(x), Int(y)))
  }

  moves.push((time + last_gap, 5 + Int(right), 5))

  // A full arch is 36 cm, so 3 cm is 8% and 4 cm is 11%.
  arch = outcome_of(moves).map(it => Int(it.0))
  expect arch == if right < 4 { none } else { some(min(100, (100 * Int(right) + 18) / 36)) }
}
