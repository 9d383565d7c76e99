// One trip down the stairs. It moves the spring a frame at a time, keeps each frame for replays,
// and tells the referee of each contact.
import ./coil { Coil, radius, thickness }
import ./ground { Ground }
import ./hand { Throw }
import ./spring { Spring, start_x, ticks_a_second }
import ./stairs { Staircase, Surface }
import ./walk { Contact, End, Touch, Walk }

pub const frames_a_second = 60

const air_drag = 0.02

// A spring that has got no lower for this many frames is helped to settle, and then given up on.
const frames_until_settling = 150
const frames_until_over = 300
const settling_drag = 3.0

// A spring is at rest if no coil has strayed this far in this many frames.
const resting_distance = 0.6
const resting_frames = 30

// An end is down flat if it's within about 25 degrees of level. A coil is on its edge if it's more
// than 60 degrees from level.
const flat_cosine = 0.9
const edge_cosine = 0.5

// A spring that touches nothing for this many frames is falling, and not walking.
const falling_frames = 10

// The surface that each part of the spring is touching.
data Touches { head: Surface?, tail: Surface?, side: Surface? }

pub type Run {
  pub readonly throw: Throw,
  pub readonly frames: List<Spring>,
  pub readonly walk: Walk,
  pub readonly is_over: Bool,
  ground: Ground,
  touches: Touches,
  frames_in_air: Int = 0,
}
  claim not @frames.is_empty()
  // Every frame shows the spring that the player chose.
  claim every frame in @frames { frame.design == @throw.design }

// `poses` are the hand's arches of the throw's spring, which are slow to work out.
pub fn Run.new(stairs: Staircase, throw: Throw, poses: [Spring]) -> Run {
  require poses[throw.arch].design == throw.design

  ground = Ground(stairs)
  spring = hand.release(poses[throw.arch], throw.flick)
  top_step = ground.surface_at(start_x)
  touches = Touches { head: none, tail: top_step, side: none }

  // A full arch can drag the tail forward from where it stood.
  walk = Walk(top_step, spring.tail().center.x)
  Run { throw, frames: [spring], walk, is_over: false, ground, touches }
}

pub fn Run.last_frame(self) -> Int { @frames.size - 1 }

// The coils at a moment that may lie between two frames.
pub fn Run.coils_at(self, moment: F64) -> List<Coil> {
  claim result.size == @throw.design.length
  claim every i in 0..result.size { result[i].number == i }

  frame = moment.to_int_clamped(0, @last_frame())
  (before, after) = (@frames[frame], @frames[min(frame + 1, @last_frame())])
  share = moment - F64(frame)
  before.coils.map(coil => coil.toward(after.coils[coil.number], share))
}

// Adds a frame, unless the run is over.
pub fn Run.advance(edit self) {
  if @is_over { return }
  var spring = @frames[@last_frame()]
  drag = @drag()
  for _ in 0..ticks_a_second / frames_a_second { spring.advance(@ground, drag) }
  @frames.push(spring)
  @record_fall(spring)
  @record_contacts(spring)

  if @is_at_rest() or @idle_frames() >= frames_until_over {
    @is_over = true
    @record_standing(spring)
  }
}

fn Run.idle_frames(self) -> Int { @last_frame() - @walk.footing.frame }

fn Run.drag(self) -> F64 {
  softness =
    max(@touches.head?.material.softness else 0.0, @touches.tail?.material.softness else 0.0)
  max(softness, if @idle_frames() > frames_until_settling { settling_drag } else { air_drag })
}

fn Run.record(edit self, touch: Touch, surface: Surface, x: F64) {
  @walk.record(Contact { touch, surface, x, frame: @last_frame() })
}

// This comes before the frame's landings, so that the end of a fall isn't counted as a stride.
fn Run.record_fall(edit self, spring: Spring) {
  (surface, x) = any_touch(spring, @ground) else {
    @frames_in_air += 1
    return
  }

  if @frames_in_air >= falling_frames { @record(:crash(:fall), surface, x) }
  @frames_in_air = 0
}

// Records each touch that's new in this frame.
fn Run.record_contacts(edit self, spring: Spring) {
  head = surface_under_end(spring, :head, @ground)
  tail = surface_under_end(spring, :tail, @ground)
  if head is some(surface) and head != @touches.head {
    @record(:landing(:head), surface, spring.head().center.x)
  }

  if tail is some(surface) and tail != @touches.tail {
    @record(:landing(:tail), surface, spring.tail().center.x)
  }

  // While an end is down, a coil that brushes the stairs is just part of the stride.
  var side: Surface? = none
  if head is none and tail is none and side_touch(spring, @ground) is some((surface, x)) {
    side = surface
    if side != @touches.side { @record(:crash(:side), surface, x) }
  }

  @touches = Touches { head, tail, side }
}

fn surface_under_end(spring: Spring, end: End, ground: Ground) -> Surface? {
  (coil, up) = if end == :head { (spring.head(), -1.0) } else { (spring.tail(), 1.0) }
  if coil.axis().y * up > flat_cosine { ground.surface_under_face(coil) } else { none }
}

// Where a coil from the middle half of the spring stands on its edge on the stairs.
fn side_touch(spring: Spring, ground: Ground) -> (Surface, F64)? {
  quarter = spring.coils.size / 4
  middle = spring.coils[quarter..spring.coils.size - quarter]
  edge_touch(middle.filter(coil => coil.across.x.abs() <= edge_cosine), ground)
}

fn any_touch(spring: Spring, ground: Ground) -> (Surface, F64)? {
  if surface_under_end(spring, :head, ground) is some(it) { return (it, spring.head().center.x) }
  if surface_under_end(spring, :tail, ground) is some(it) { return (it, spring.tail().center.x) }
  if edge_touch(spring.coils, ground) is some(it) { return it }

  // An end that tips over the nose of a step has no edge down, but it isn't in the air.
  if ground.corner_under_face(spring.head(), -spring.head().axis()) is some(it) { return it }
  ground.corner_under_face(spring.tail(), spring.tail().axis())
}

// Where the first of these coils to do so has its lower edge on the stairs.
fn edge_touch(coils: [Coil], ground: Ground) -> (Surface, F64)? {
  for coil in coils {
    edge = coil.center - coil.across * radius.copysign(coil.across.y)
    if ground.surface_under(edge) is some(surface) { return (surface, edge.x) }
  }

  none
}

fn Run.is_at_rest(self) -> Bool {
  if @frames.size <= resting_frames { return false }
  now = @frames[@last_frame()]
  @frames[@last_frame() - resting_frames..].all(
    earlier => earlier.coils.all(coil => strayed(coil, now.coils[coil.number]) < resting_distance)
  )
}

fn strayed(from: Coil, to: Coil) -> F64 {
  (to.center - from.center).length() + (to.across - from.across).length() * radius
}

// The spring is standing if one end is down, and every coil faces the same way up as that one.
fn Run.record_standing(edit self, spring: Spring) {
  if @touches.tail is some(surface) and spring.coils.all(coil => coil.axis().y > flat_cosine) {
    @record(:standing, surface, spring.tail().center.x)
  }

  if @touches.head is some(surface) and spring.coils.all(coil => -coil.axis().y > flat_cosine) {
    @record(:standing, surface, spring.head().center.x)
  }
}
