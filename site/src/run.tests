import random
import ./houses { House }
import ./layout { drawn_layout }
import ./plane { Vector }
import ./spring { Design }

pub fn started(stairs: Staircase, throw: Throw) -> Run {
  Run(stairs, throw, hand.arches(throw.design, Ground(stairs)))
}

pub fn finished(stairs: Staircase, throw: Throw) -> Run {
  var run = started(stairs, throw)
  while not run.is_over { run.advance() }
  run
}

// Adds a frame to the run, and gives the spring as it was after each of that frame's ticks.
pub fn advance_by_ticks(edit run: Run) -> List<Spring> {
  var spring = copy run.frames[run.last_frame()], ticks = List<Spring>()
  for _ in 0..ticks_a_second / frames_a_second {
    spring.advance(run.ground, run.drag())
    ticks.push(spring)
  }

  run.advance()
  expect spring == run.frames[run.last_frame()]
  ticks
}

pub fn throw_of(length: Int, stiffness: Int, arch: Int, flick: Int) -> Throw {
  Throw { design: Design { length, stiffness }, arch, flick }
}

// A generated Throw leans toward the ends of the sliders, where little happens. These are spread
// evenly over the throws that are arched far enough to leave the top step.
pub fn lively_throw(seed: u64) -> Throw {
  var rng = random.new(seed)
  throw_of(28 + rng.below(33), 1 + rng.below(10), 50 + rng.below(51), rng.below(101))
}

fn steps_marked(walk: Walk) -> List<Int> { walk.footfalls.map(it => it.contact.surface.step) }

test "each house's hint walks to the doormat, with one stride to a step" {
  set_time_limit(120s)
  house = each(House.all)
  walk = finished(house.stairs(), house.hint()).walk
  expect walk.verdict() is :home(_)
  expect steps_marked(walk) == house.stairs().treads().map(it => it.step)
  expect walk.strides() == house.stairs().floor_step()
}

test "a spring that's barely tipped stands up again, and stalls on the top step" {
  walk = finished(House.first_flight.stairs(), throw_of(44, 5, 30, 10)).walk
  expect walk.verdict() is :stall(began) and began.surface.step == 0
  expect walk.strides() == 0 and walk.contacts.last()?.touch == :standing
}

test "slippers stall a soft spring" {
  walk = finished(House.bedtime.stairs(), throw_of(52, 3, 80, 45)).walk
  expect walk.verdict() is :stall(began) and began.surface.material == :slipper
}

test "a wild flick tumbles, and the spring is on its side where the tumble is called" {
  run = finished(House.first_flight.stairs(), throw_of(44, 5, 80, 100))
  :tumble(began) = run.walk.verdict() else panic("it didn't tumble")
  expect run.frames[began.frame].coils.any(
    coil => coil.across.y.abs() > 0.85
      and (coil.center.y - F64(began.surface.height)).is_near(radius, 1.5)
      and coil.center.x.is_near(began.x, 4.0)
  )
}

test "a bold throw can take the steps two at a time, which is still walking" {
  walk = finished(House.cellar.stairs(), throw_of(34, 4, 91, 86)).walk
  expect walk.verdict() is :home(_) and steps_marked(walk) == [0, 2, 4, 6, 8]
  expect walk.strides() == 4
}

test "a spring that snaps shut and drops in a lump has tumbled" {
  run = finished(House.moving_day.stairs(), throw_of(30, 10, 99, 0))
  expect run.walk.verdict() is :tumble(began) and began.touch == :crash(:fall)
}

test "the same throw walks the same way, and a run that's over stays as it is" {
  throw = throw_of(30, 9, 95, 80)
  var run = finished(House.library.stairs(), throw)
  run.advance()
  expect run == finished(House.library.stairs(), throw)
}

test "the start is marked where the hand left the tail, even if it was dragged" {
  run = started(House.bedtime.stairs(), throw_of(28, 5, 97, 0))
  expect run.walk.footfalls[0].contact.x.is_near(-5.4, 0.5)
}

test "an end that lies across the corner of a book has landed on the book" {
  run = finished(House.library.stairs(), throw_of(48, 2, 63, 99))
  footfall = run.walk.footfalls[4].contact
  expect footfall.surface.material == :book and footfall.x > F64(footfall.surface.right)
  expect_landed(run, footfall)
}

// This once drove the coils into the step, which then fired the spring across the hall.
test "a pile that comes down hard on its head stays out of the stairs" {
  run = finished(House.moving_day.stairs(), throw_of(30, 10, 99, 0))
  surfaces = House.moving_day.stairs().surfaces()
  for spring in run.frames {
    for coil in spring.coils { expect_above(coil, surfaces) }
  }
}

// Each of these once went through the nose of a step, and was called a tumble for it.
test "an end that lands hard across the nose of a step doesn't go through it" {
  stairs = House.library.stairs()
  run = finished(stairs, each(throw_of(56, 10, 85, 38), throw_of(56, 9, 61, 95)))
  surfaces = stairs.surfaces()
  for spring in run.frames {
    for coil in spring.coils { expect not is_sunk(coil.center, surfaces) }
  }

  expect run.walk.verdict() is :home(_)
}

test "whatever the throw, the picture agrees with the rules" (house: House, throw: Throw) {
  set_time_limit(5m)
  expect_true_picture(house.stairs(), throw)
}

test "whatever the lively throw, the picture agrees with the rules" (house: House, seed: u64) {
  set_time_limit(5m)
  expect_true_picture(house.stairs(), lively_throw(seed))
}

test "whatever the layout, the picture agrees with the rules" (layout_seed: u64, throw_seed: u64) {
  set_time_limit(5m)
  expect_true_picture(drawn_layout(layout_seed), lively_throw(throw_seed))
}

test "the coils stay in order while the hand arches any spring" {
  set_time_limit(2m)
  design = Design { length: each(28..=60), stiffness: each(1..=10) }
  for pose in hand.arches(design, Ground(House.first_flight.stairs())) {
    expect_in_order(pose.coils)
  }
}

test "a moment between two frames shows each coil that share of the way along" {
  run = finished(House.first_flight.stairs(), House.first_flight.hint())
  for i, coil in run.coils_at(10.25) {
    (from, to) = (run.frames[10].coils[i], run.frames[11].coils[i])
    expect (coil.center - (from.center * 0.75 + to.center * 0.25)).length() < 1e-9
    across = from.across * 0.75 + to.across * 0.25
    expect (coil.across - across / across.length()).length() < 1e-9
  }

  last = run.frames[run.last_frame()]
  expect run.coils_at(F64(run.last_frame())).map(it => it.center) == last.coils.map(it => it.center)
}

fn expect_true_picture(stairs: Staircase, throw: Throw) {
  run = finished(stairs, throw)
  surfaces = stairs.surfaces()
  for spring in run.frames {
    expect_in_order(spring.coils)
    for coil in spring.coils { expect_above(coil, surfaces) }
  }

  // A slow replay shows the moments between the frames.
  for eighth in 0..8 * run.last_frame() { expect_in_order(run.coils_at(F64(eighth) / 8.0)) }

  // The other footfalls may fall between frames, so contacts.tests checks those tick by tick.
  expect_landed(run, run.walk.footfalls[0].contact)
  expect_lower_steps_marked(run.walk)
  if run.walk.verdict() is :home(finish) {
    last = run.frames[run.last_frame()]
    expect F64(finish.surface.left) < finish.x < F64(finish.surface.right)
    expect last.coils.all(coil => coil.center.x.is_near(finish.x, 3.0))
  }
}

// The end is where its footfall is marked, and some point along it is on the surface.
fn expect_landed(run: Run, footfall: Contact) {
  spring = run.frames[footfall.frame]
  end = if footfall.touch == :landing(:head) { spring.head() } else { spring.tail() }
  Surface { left, right, height, .. } = footfall.surface
  points = List.filled_by(101, i => end.center + end.across * (radius * F64(i - 50) / 50.0))
  expect end.center.x == footfall.x
  expect points.any(
    point => F64(left) - 0.2 < point.x < F64(right) + 0.2 and -1.1 < point.y - F64(height) < 0.4
  )
}

// Until a tumble begins, each lower step that an end comes down on has a footfall.
fn expect_lower_steps_marked(walk: Walk) {
  var lowest_step = 0
  for contact in walk.contacts {
    if contact.touch is :crash(_) { return }
    if contact.touch is :landing(_) { lowest_step = max(lowest_step, contact.surface.step) }
    expect steps_marked(walk).has(lowest_step)
  }
}

// No coil has passed through its neighbor.
fn expect_in_order(coils: [Coil]) {
  for i in 1..coils.size {
    (coil, next) = (coils[i - 1], coils[i])
    expect (next.center - coil.center).dot(coil.axis() + next.axis()) > 0.0
  }
}

// Neither edge of the coil has sunk into the stairs.
fn expect_above(coil: Coil, surfaces: [Surface]) {
  for edge in [coil.center + coil.across * radius, coil.center - coil.across * radius] {
    expect not is_sunk(edge, surfaces)
  }
}

// The point is more than a centimeter inside the stairs.
fn is_sunk(point: Vector, surfaces: [Surface]) -> Bool {
  surfaces.any(
    it => F64(it.left) + 1.0 < point.x < F64(it.right) - 1.0 and point.y < F64(it.height) - 1.0
  )
}
