// Checks the recorded contacts of whole walks against the witness.
import ./hand { Throw }
import ./houses { House }
import ./run { finished, lively_throw, throw_of }
import ./walk { Contact }
import ./witness { Place, Witness }

fn is_among(contact: Contact, places: [Place]) -> Bool {
  places.any(((surface, x)) => surface == contact.surface and x.is_near(contact.x, 1e-6))
}

fn expect_true_contacts(house: House, throw: Throw) {
  run = finished(house.stairs(), throw)
  witness = Witness(house.stairs())
  for contact in run.walk.contacts[1..] {
    spring = run.frames[contact.frame]
    match contact.touch {
      :landing(end) => expect is_among(contact, witness.landings(spring, end, :possibly))
      :crash(:side) => expect is_among(contact, witness.side_hits(spring, :possibly))
      :crash(:fall) => {
        expect is_among(contact, witness.supports(spring, :possibly))
        for earlier in run.frames[contact.frame - 10..contact.frame] {
          expect witness.supports(earlier, :surely).is_empty()
        }
      }
      :standing => continue
    }
  }
}

test "whatever the throw, the recorded contacts are the real ones" (house: House, throw: Throw) {
  set_time_limit(5m)
  expect_true_contacts(house, throw)
}

test "whatever the lively throw, the recorded contacts are the real ones" (
  house: House,
  seed: u64,
) {
  set_time_limit(5m)
  expect_true_contacts(house, lively_throw(seed))
}

// Each of these was once said to have left the stairs altogether.
test "an end that's tipping over the nose of a step isn't falling" {
  expect_true_contacts(:moving_day, throw_of(28, 1, 47, 69))
  expect finished(House.cellar.stairs(), throw_of(59, 4, 93, 33)).walk.verdict() is :home(_)
  expect finished(House.cottage.stairs(), throw_of(55, 8, 85, 1)).walk.verdict() is :tumble(began)
    and began.touch == :crash(:side)
}
