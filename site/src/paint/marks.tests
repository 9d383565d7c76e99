import ../houses { House }
import ../run { finished }

test "the marks hold only what had happened by their frame, with a path for each end" {
  run = finished(House.first_flight.stairs(), House.first_flight.hint())
  second = run.walk.footfalls[2].contact
  expect left_by(run, second.frame - 1).footfalls.size == 2

  // The second stride leaves the tail on step 2, and the head on step 1.
  marks = left_by(run, second.frame)
  expect marks.footfalls.size == 3 and marks.ghosts.is_empty()
  expect marks.tail_path[second.frame].y.is_near(-40.0, 4.0)
  expect marks.head_path[second.frame].y.is_near(-20.0, 1.0)
  expect left_by(run, run.last_frame()).ghosts.size == 6
}
