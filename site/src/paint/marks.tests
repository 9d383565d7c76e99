import ../houses { House }
import ../layout { two_flights }
import ../run { finished, throw_of }

test "the marks hold only what had happened by their frame, with a path for each end" {
  run = finished(House.first_flight.stairs(), House.first_flight.hint())
  second = run.walk.footfalls[2].contact
  expect left_by(run, second.frame - 1).footfalls.size == 2

  // The second stride leaves the tail on step 2, and the head on step 1.
  marks = left_by(run, second.frame)
  expect marks.footfalls.size == 3 and marks.ghosts.is_empty()
  expect marks.tail_path[second.frame].y.is_near(-40.0, 4.0)
  expect marks.head_path[second.frame].y.is_near(-20.0, 1.0)
  expect left_by(run, run.last_frame()).ghosts.size == 6
}

test "badges hang straight below their prints, unless one would hide another" {
  run = finished(two_flights(6, (14, 28), 6, (28, 22)), throw_of(60, 8, 85, 60))
  marks = left_by(run, run.last_frame())
  expect marks.footfalls.any(it => it.gait == :hop)
  expect marks.badges(3.4).all(it => it.center.x == it.contact.x)

  // These are their sizes on a phone, upright and on its side.
  size = each(11.0, 19.0)
  badges = marks.badges(size)
  expect badges.size == marks.footfalls.size - 1 + marks.trailings.size
  for i, badge in badges {
    for other in badges[..i] {
      for side in [-0.8, 0.0, 0.8] {
        along = vector(if badge.gait == :hop { side * size } else { 0.0 }, 0.0)
        expect (badge.center + along - other.center).length() > 1.99 * size
      }
    }
  }
}
