// These springs are posed by hand, on either side of each limit. On these stairs, step 1 runs from
// 0 to 24 and is 20 down, and the bare floor starts at 164 and is 120 down.
import ./ground { across_at }
import ./houses { House }
import ./plane { Vector, vector }
import ./spring { Design }

// An upright pile of 28 coils, each tilted alike. The tail is at the bottom unless it's past 90°.
fn pile(bottom: Vector, degrees: F64) -> Spring {
  var spring = Spring(Design { length: 28, stiffness: 5 })
  for number in 0..28 {
    level = if degrees > 90.0 { 27 - number } else { number }
    spring.hold(number, bottom + vector(0.0, 0.5 * F64(level)), across_at(degrees))
  }

  spring
}

// Where a tilted coil's center is when its lower edge is `gap` above the floor.
fn over_floor(degrees: F64, gap: F64 = 0.0) -> Vector {
  vector(220.0, -120.0 + gap + radius * across_at(degrees).y)
}

fn airborne() -> Spring { pile(vector(220.0, -50.0), 0.0) }

// The spring with one of its coils brought down on its edge on the floor.
fn dipped(spring: Spring, number: Int, degrees: F64) -> Spring {
  var posed = spring
  posed.hold(number, over_floor(degrees), across_at(degrees))
  posed
}

// What's seen in one frame, if the spring holds each pose for some ticks.
fn seen_in(poses: [(Spring, Int)]) -> List<Touch> {
  ground = Ground(House.first_flight.stairs())
  var lookout = Lookout(ground.surfaces[0]), seen = List<Sighting>()
  for (spring, ticks) in poses {
    for _ in 0..ticks { lookout.watch(spring, ground, edit seen) }
  }

  seen.map(it => it.touch)
}

fn seen_of(spring: Spring) -> List<Touch> { seen_in([(spring, 1)]) }

test "an end has landed within about 25° of level, and 3 mm of the surface" {
  expect seen_of(pile(over_floor(25.0), 25.0)) == [Touch.landing(:tail)]
  expect seen_of(pile(over_floor(155.0), 155.0)) == [Touch.landing(:head)]
  expect seen_of(pile(over_floor(26.0), 26.0)).is_empty()
  expect seen_of(pile(over_floor(154.0), 154.0)).is_empty()
  expect seen_of(pile(over_floor(0.0, gap: 0.29), 0.0)) == [Touch.landing(:tail)]
  expect seen_of(pile(over_floor(0.0, gap: 0.31), 0.0)).is_empty()
}

test "an end whose center is past the nose hasn't landed, but it isn't in the air" {
  expect seen_of(pile(vector(23.9, -20.0), 0.0)) == [Touch.landing(:tail)]
  overhanging = pile(vector(24.1, -20.0), each(0.0, 180.0))
  expect seen_of(overhanging).is_empty()
  expect seen_in([(overhanging, 1000), (dipped(airborne(), 0, 40.0), 1)]).is_empty()
}

test "a fall takes a sixth of a second, and comes before the landing that ends it" {
  down = pile(over_floor(0.0), 0.0)
  expect seen_in([(airborne(), 639), (down, 1)]) == [Touch.landing(:tail)]
  expect seen_in([(airborne(), 640), (down, 1)]) == [Touch.crash(:fall), :landing(:tail)]
}

test "a touch of one tick starts the time in the air again" {
  graze = dipped(airborne(), 0, 40.0)
  expect seen_in([(airborne(), 600), (graze, 1), (airborne(), 600), (graze, 1)]).is_empty()
}

test "sliding down a riser is still falling" {
  against_riser = pile(vector(radius, -10.0), 0.0)
  expect seen_in([(against_riser, 640), (pile(vector(radius, -20.0), 0.0), 1)])
    == [Touch.crash(:fall), :landing(:tail)]
}

test "the side is the middle half of the coils, when they're more than 60° from level" {
  hits = List
    .filled_by(28, number => number)
    .filter(number => seen_of(dipped(airborne(), number, 61.0)) == [Touch.crash(:side)])
  expect hits == List.filled_by(14, i => 7 + i)
  expect seen_of(dipped(airborne(), 14, 59.0)).is_empty()
}

test "while either end is down, the side can brush the stairs" {
  (end, degrees) = each((End.tail, 0.0), (End.head, 180.0))
  expect seen_of(dipped(pile(over_floor(degrees), degrees), 14, 90.0)) == [Touch.landing(end)]
}

test "a frame's touches are in the order that they began, and a bounce adds none" {
  (side, down) = (dipped(airborne(), 14, 90.0), pile(over_floor(0.0), 0.0))
  expect seen_in([(side, 1), (down, 1), (airborne(), 1), (down, 1)])
    == [Touch.crash(:side), :landing(:tail)]
  expect seen_in([(down, 1), (side, 1), (down, 1)]) == [Touch.landing(:tail), :crash(:side)]
}

test "a touch that lasts into the next frame isn't seen again" {
  ground = Ground(House.first_flight.stairs())
  spring = match each(0..3) {
    0 => pile(over_floor(0.0), 0.0)
    1 => pile(over_floor(180.0), 180.0)
    else => dipped(airborne(), 14, 90.0)
  }

  var lookout = Lookout(ground.surfaces[0]), first = List<Sighting>(), second = List<Sighting>()
  lookout.watch(spring, ground, edit first)
  lookout.watch(spring, ground, edit second)
  expect first.size == 1 and second.is_empty()
}

test "a spring is standing only if an end is down and every coil is upright" {
  ground = Ground(House.first_flight.stairs())
  degrees = each(0.0, 180.0)
  upright = pile(over_floor(degrees), degrees)
  for (spring, is_standing) in [
    (upright, true),
    (dipped(upright, 14, (degrees - 26.0).abs()), false),
    (pile(over_floor(degrees, gap: 1.0), degrees), false),
  ] {
    var lookout = Lookout(ground.surfaces[0]), seen = List<Sighting>()
    lookout.watch(spring, ground, edit seen)
    expect (lookout.standing(spring) is not none) == is_standing
  }
}
