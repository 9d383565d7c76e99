// Checks the recorded contacts of whole walks against the witness, at every tick of the motion.
import ./hand { Throw }
import ./houses { House }
import ./layout { drawn_layout }
import ./run { advance_by_ticks, finished, lively_throw, started, throw_of }
import ./spring { Spring, ticks_a_second }
import ./walk { Contact, End, Touch }
import ./witness { Certainty, Place, Witness, is_upright_on }
import ./stairs { Staircase }

const ticks_in_a_fall = ticks_a_second / 6
const touches: List<Touch> = [:landing(:head), :landing(:tail), :crash(:side), :crash(:fall)]

type Audit {
  witness: Witness,
  // For each of `touches`, the last frame in which it was surely not going on.
  absent_at: List<Int> = [0, 0, 0, 0],
  ticks_surely_in_air: Int = 0,
  ticks_possibly_in_air: Int = 0,
  // Whether it has surely been in the air for long enough, and has yet to come down.
  is_falling: Bool = false,
}

fn Audit.places(self, touch: Touch, spring: Spring, how: Certainty) -> List<Place> {
  has_fallen = if how == :surely { @is_falling } else { @ticks_possibly_in_air >= ticks_in_a_fall }
  match touch {
    :landing(end) => @witness.landings(spring, end, how)
    :crash(:side) => @witness.side_hits(spring, how)
    :crash(:fall) if has_fallen => @witness.supports(spring, how)
    else => []
  }
}

fn Audit.count_time_in_air(edit self, spring: Spring) {
  if @witness.is_supported(spring, :surely) {
    (@ticks_surely_in_air, @ticks_possibly_in_air, @is_falling) = (0, 0, false)
    return
  }

  @ticks_possibly_in_air += 1
  if @witness.is_supported(spring, :possibly) {
    @ticks_surely_in_air = 0
  } else {
    @ticks_surely_in_air += 1
    if @ticks_surely_in_air >= ticks_in_a_fall { @is_falling = true }
  }
}

// Whatever is surely going on has been recorded since it began.
fn Audit.expect_none_missed(edit self, spring: Spring, frame: Int, contacts: [Contact]) {
  for i, touch in touches {
    places = @places(touch, spring, :surely)
    if not places.is_empty() {
      recorded = contacts.filter(it => it.touch == touch and it.frame >= @absent_at[i])
      expect not recorded.is_empty()

      // An end that lies on two surfaces of a step has landed on the lower.
      for (surface, _) in places {
        expect touch is :crash(_)
          or recorded.any(
            it => it.surface.step == surface.step and it.surface.height <= surface.height
          )
      }
    } else if @is_surely_absent(touch, spring) {
      @absent_at[i] = frame
    }
  }
}

// A doubtful graze may have ended a fall, so another is only due after a whole new time in the air.
fn Audit.is_surely_absent(self, touch: Touch, spring: Spring) -> Bool {
  if touch == :crash(:fall) { return @ticks_surely_in_air >= ticks_in_a_fall }
  @places(touch, spring, :possibly).is_empty()
}

fn is_among(contact: Contact, places: [Place]) -> Bool {
  places.any(((surface, x)) => surface == contact.surface and x.is_near(contact.x, 1e-6))
}

// The frame's contacts all happened within it, in their order, and where they're marked.
fn Audit.check_frame(edit self, ticks: [Spring], frame: Int, contacts: [Contact]) {
  var unseen = contacts.filter(it => it.frame == frame and it.touch != :standing)
  var misplaced = copy unseen
  for spring in ticks {
    while unseen.first() is some(next)
        and @places(next.touch, spring, :possibly).any(place => place.0 == next.surface) {
      unseen.remove(0)
    }

    misplaced.retain(it => not is_among(it, @places(it.touch, spring, :possibly)))
    @expect_none_missed(spring, frame, contacts)
    @count_time_in_air(spring)
  }

  expect unseen.is_empty() and misplaced.is_empty()
}

// An end that's still down when its frame ends is marked where that frame shows it.
fn expect_marked_as_shown(witness: Witness, shown: Spring, contact: Contact) {
  :landing(end) = contact.touch else return
  if witness.landings(shown, end, :possibly).size == 1
      and witness.landings(shown, end, :surely) is [(surface, x)]
      and surface == contact.surface {
    expect contact.x == x
  }
}

// A walk's last contact is standing just when it finishes as an upright pile.
fn expect_true_finish(witness: Witness, spring: Spring, contacts: [Contact]) {
  last = contacts[contacts.size - 1]
  expect contacts[..contacts.size - 1].all(it => it.touch != :standing)
  if last.touch == :standing {
    expect End.all.any(
      end => is_upright_on(spring, end, :possibly)
        and is_among(last, witness.landings(spring, end, :possibly))
    )
  } else {
    expect End.all.all(
      end => not is_upright_on(spring, end, :surely)
        or witness.landings(spring, end, :surely).is_empty()
    )
  }
}

fn expect_true_contacts(stairs: Staircase, throw: Throw) {
  var run = started(stairs, throw)
  var audit = Audit { witness: Witness(stairs) }
  while not run.is_over {
    ticks = advance_by_ticks(edit run)
    audit.check_frame(ticks, run.last_frame(), run.walk.contacts)
  }

  for contact in run.walk.contacts {
    expect_marked_as_shown(audit.witness, run.frames[contact.frame], contact)
  }

  expect_true_finish(audit.witness, run.frames[run.last_frame()], run.walk.contacts)
}

test "whatever the throw, the recorded contacts are the real ones" (house: House, throw: Throw) {
  set_time_limit(5m)
  expect_true_contacts(house.stairs(), throw)
}

test "whatever the lively throw, the recorded contacts are the real ones" (
  house: House,
  seed: u64,
) {
  set_time_limit(5m)
  expect_true_contacts(house.stairs(), lively_throw(seed))
}

// Each of these was once said to have left the stairs altogether.
test "an end that's tipping over the nose of a step isn't falling" {
  expect_true_contacts(House.moving_day.stairs(), throw_of(28, 1, 47, 69))
  expect finished(House.cellar.stairs(), throw_of(59, 4, 93, 33)).walk.verdict() is :home(_)
  expect finished(House.cottage.stairs(), throw_of(55, 8, 85, 1)).walk.verdict() is :tumble(began)
    and began.touch == :crash(:side)
}

// Contacts were once looked for only at whole frames, which missed each of these.
test "a touch that's over before the next frame still counts" {
  (house, throw) = each(
    (House.library, throw_of(59, 10, 60, 63)),
    (House.first_flight, throw_of(51, 2, 88, 69)),
    (House.bedtime, throw_of(32, 9, 81, 69)),
  )
  expect_true_contacts(house.stairs(), throw)
}

test "a fall that ends by grazing a nose is recorded there" {
  expect_true_contacts(House.cellar.stairs(), throw_of(28, 9, 92, 56))
}

test "whatever the layout, the recorded contacts are the real ones" (
  layout_seed: u64,
  throw_seed: u64,
) {
  set_time_limit(5m)
  expect_true_contacts(drawn_layout(layout_seed), lively_throw(throw_seed))
}
