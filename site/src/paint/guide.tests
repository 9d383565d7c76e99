import ../ground { Ground }
import ../hand
import ../houses { House }

test "the guide's ghost has its head at the chosen arch" {
  house = House.first_flight
  guide = toward(hand.arches(house.hint().design, Ground(house.stairs())), 100)
  expect guide.ghost[43].center.x.is_near(24.6, 0.01) and guide.path[0].x.is_near(-8.4, 0.01)
}
