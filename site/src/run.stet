// One trip down the stairs. It moves the spring a frame at a time, keeps each frame for replays,
// and tells the referee of each contact.
import ./coil { Coil, radius }
import ./ground { Ground }
import ./hand { Throw }
import ./lookout { Lookout, Sighting }
import ./spring { Spring, start_x, ticks_a_second }
import ./stairs { Staircase }
import ./walk { Contact, Walk }

pub const frames_a_second = 60

const air_drag = 0.02

// A spring that has got no lower for this many frames is helped to settle, and then given up on.
const frames_until_settling = 150
const frames_until_over = 300
const settling_drag = 3.0

// A spring is at rest if no coil has strayed this far in this many frames.
const resting_distance = 0.6
const resting_frames = 30

pub type Run {
  pub readonly throw: Throw,
  pub readonly frames: List<Spring>,
  pub readonly walk: Walk,
  pub readonly is_over: Bool,
  ground: Ground,
  lookout: Lookout,
}
  claim not @frames.is_empty()
  // Every frame shows the spring that the player chose.
  claim every frame in @frames { frame.design == @throw.design }

// `poses` are the hand's arches of the throw's spring, which are slow to work out.
pub fn Run.new(stairs: Staircase, throw: Throw, poses: [Spring]) -> Run {
  require poses[throw.arch].design == throw.design

  ground = Ground(stairs)
  spring = hand.release(poses[throw.arch], throw.flick)
  top_step = ground.surface_at(start_x)

  // A full arch can drag the tail forward from where it stood.
  walk = Walk(top_step, spring.tail().center.x)
  Run { throw, frames: [spring], walk, is_over: false, ground, lookout: Lookout(top_step) }
}

pub fn Run.last_frame(self) -> Int { @frames.size - 1 }

// The coils at a moment that may lie between two frames.
pub fn Run.coils_at(self, moment: F64) -> List<Coil> {
  claim result.size == @throw.design.length
  claim every i in 0..result.size { result[i].number == i }

  frame = moment.to_int_clamped(0, @last_frame())
  (before, after) = (@frames[frame], @frames[min(frame + 1, @last_frame())])
  share = moment - F64(frame)
  before.coils.map(coil => coil.toward(after.coils[coil.number], share))
}

// Adds a frame, unless the run is over.
pub fn Run.advance(edit self) {
  if @is_over { return }
  var spring = @frames[@last_frame()], seen = List<Sighting>()
  drag = @drag()
  for _ in 0..ticks_a_second / frames_a_second {
    spring.advance(@ground, drag)
    @lookout.watch(spring, @ground, edit seen)
  }

  @frames.push(spring)
  for sighting in seen { @record(sighting) }

  if @is_at_rest() or @idle_frames() >= frames_until_over {
    @is_over = true
    if @lookout.standing(spring) is some(standing) { @record(standing) }
  }
}

fn Run.idle_frames(self) -> Int { @last_frame() - @walk.footing.frame }

fn Run.drag(self) -> F64 {
  softness =
    max(@lookout.head?.material.softness else 0.0, @lookout.tail?.material.softness else 0.0)
  max(softness, if @idle_frames() > frames_until_settling { settling_drag } else { air_drag })
}

fn Run.record(edit self, sighting: Sighting) {
  Sighting { touch, surface, x } = sighting
  @walk.record(Contact { touch, surface, x, frame: @last_frame() })
}

fn Run.is_at_rest(self) -> Bool {
  if @frames.size <= resting_frames { return false }
  now = @frames[@last_frame()]
  @frames[@last_frame() - resting_frames..].all(
    earlier => earlier.coils.all(coil => strayed(coil, now.coils[coil.number]) < resting_distance)
  )
}

fn strayed(from: Coil, to: Coil) -> F64 {
  (to.center - from.center).length() + (to.across - from.across).length() * radius
}
