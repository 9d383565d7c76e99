// One trip down the stairs. It moves the spring a frame at a time, keeps each frame for replays,
// and tells the referee of each contact.
import ./coil { Coil, radius }
import ./ground { Ground }
import ./hand { Throw }
import ./lookout { Lookout, Sighting }
import ./spring { Spring, start_x, ticks_a_second }
import ./stairs { Staircase, Surface }
import ./walk { Contact, Walk }

pub const frames_a_second = 60

const air_drag = 0.02

// A spring that has got no lower for this many frames is helped to settle, and then given up on.
const frames_until_settling = 150
const frames_until_over = 300
const settling_drag = 3.0

// A spring is at rest if no coil has strayed this far in this many frames.
const resting_distance = 0.6
const resting_frames = 30

pub type Run {
  pub readonly throw: Throw,
  pub readonly frames: List<Spring>,
  pub readonly walk: Walk,
  pub readonly is_over: Bool,
  ground: Ground,
  lookout: Lookout,
}
  claim not @frames.is_empty()
  // Every frame shows the spring that the player chose.
  claim every frame in @frames { frame.design == @throw.design }
  // The contacts are in order of time, and the replay has a frame for each. So do the footfalls.
  claim every contact in @walk.contacts { 0 <= contact.frame < @frames.size }
  claim every later in 0..@walk.contacts.size {
    every earlier in 0..later { @walk.contacts[earlier].frame <= @walk.contacts[later].frame }
  }
  claim every later in 0..@walk.footfalls.size {
    every earlier in 0..later {
      @walk.footfalls[earlier].contact.frame <= @walk.footfalls[later].contact.frame
    }
  }
  // Every contact is with these stairs.
  claim every contact in @walk.contacts { @ground.surfaces.has(contact.surface) }
  claim every end in [@lookout.head, @lookout.tail] {
    if end is some(surface) { @ground.surfaces.has(surface) }
  }
  // A walk is over exactly when the spring has been still for half a second, or neither end has
  // landed lower for five seconds.
  claim @is_over
    == (is_still(@frames) or @frames.size - 1 - @walk.footing.frame == 5 * frames_a_second)
  claim @frames.size - 1 - @walk.footing.frame <= 5 * frames_a_second
  // Each surface can put off the end only once.
  claim @walk.footing.frame
    <= 5 * frames_a_second * count_above(@ground.surfaces, @walk.footing.surface.height)
  // Standing ends a walk, so it can't be followed by a crash or a landing.
  claim every i, contact in @walk.contacts {
    if contact.touch == :standing {
      @is_over and i == @walk.contacts.size - 1 and contact.frame == @frames.size - 1
    }
  }

// Every walk ends, since `advance` adds a frame to any that hasn't, and there's a limit to those.
pub proof fn is_bounded(run: Run) {
  claim run.last_frame() <= 5 * frames_a_second * run.ground.surfaces.size
}

spec fn count_above(surfaces: [Surface], height: Int) -> Int {
  surfaces.count(it => it.height > height)
}

proof fn lower_has_more_above(surfaces: [Surface], upper: Surface, lower: Surface) {
  require lower.height <= upper.height
  claim count_above(surfaces, lower.height)
    >= count_above(surfaces, upper.height)
      + Int(surfaces.has(upper) and lower.height < upper.height)

  if surfaces.size > 0 { lower_has_more_above(surfaces[1..], upper, lower) }
}

// The referee goes by heights, and this says what that comes to in steps.
pub proof fn goes_down_the_stairs(run: Run) {
  spec contacts = run.walk.contacts
  spec footfalls = run.walk.footfalls

  // A hop is on a later step, and no stride goes back up.
  claim every i in 1..footfalls.size {
    (from, to) = (footfalls[i - 1].contact.surface, footfalls[i].contact.surface)
    if footfalls[i].gait == :hop { from.step < to.step } else { from.step <= to.step }
  }

  // Until a tumble begins, each step that's further down than any so far gets a footfall.
  claim every i, contact in contacts {
    if reaches_later_step(contact, contacts[..i]) {
      any footfall in footfalls { footfall.contact.surface.step == contact.surface.step }
    }
  }
}

// A landing that's on a later step than every earlier one, with no crash before it.
spec fn reaches_later_step(contact: Contact, earlier: [Contact]) -> Bool {
  contact.touch is :landing(_) and every other in earlier {
    other.touch is :landing(_) and other.surface.step < contact.surface.step
  }
}

// For half a second, each coil has been within 6 mm of where it is now, counting its turning too.
spec fn is_still(frames: [Spring]) -> Bool {
  last = frames.size - 1
  first = last - frames_a_second / 2
  first >= 0 and every frame in frames[first..] {
    every i, coil in frame.coils {
      frames[last].coils.get(i) is some(now)
        and (now.center - coil.center).length() + (now.across - coil.across).length() * radius < 0.6
    }
  }
}

// `poses` are the hand's arches of the throw's spring, which are slow to work out.
pub fn Run.new(stairs: Staircase, throw: Throw, poses: [Spring]) -> Run {
  require poses[throw.arch].design == throw.design
  claim result.throw == throw and result.ground.surfaces == stairs.surfaces()

  ground = Ground(stairs)
  spring = hand.release(poses[throw.arch], throw.flick)
  top_step = ground.surface_at(start_x)

  // A full arch can drag the tail forward from where it stood.
  walk = Walk(top_step, spring.tail().center.x)
  Run { throw, frames: [spring], walk, is_over: false, ground, lookout: Lookout(top_step) }
}

pub fn Run.is_on(self, stairs: Staircase) -> Bool { @ground.surfaces == stairs.surfaces() }

pub fn Run.last_frame(self) -> Int { @frames.size - 1 }

// The coils at a moment that may lie between two frames.
pub fn Run.coils_at(self, moment: F64) -> List<Coil> {
  claim result.size == @throw.design.length
  claim every i in 0..result.size { result[i].number == i }

  frame = moment.to_int_clamped(0, @last_frame())
  (before, after) = (@frames[frame], @frames[min(frame + 1, @last_frame())])
  share = moment - F64(frame)
  before.coils.map(coil => coil.toward(after.coils[coil.number], share))
}

// Adds a frame, unless the run is over.
pub fn Run.advance(edit self) {
  claim terminates
  claim if old @is_over { identical(self, old self) } else { @frames.size == old @frames.size + 1 }

  // What has happened stays as it was, so a replay shows the walk that was judged.
  claim identical(@frames[..old @frames.size], old @frames[..])
  claim identical(@walk.contacts[..old @walk.contacts.size], old @walk.contacts[..])
  claim identical(@throw, old @throw) and identical(@ground, old @ground)

  if @is_over { return }
  var spring = @frames[@last_frame()], seen = List<Sighting>()
  drag = @drag()
  for _ in 0..ticks_a_second / frames_a_second {
    spring.advance(@ground, drag)
    @lookout.watch(spring, @ground, edit seen)
  }

  @frames.push(spring)
  frame = @frames.size - 1
  spec footing = @walk.footing
  for sighting in seen {
    // The footing stays as it was, or moves down in this frame.
    invariant identical(@walk.footing, footing)
      or (@walk.footing.frame == frame and @walk.footing.surface.height < footing.surface.height)

    @walk.record(sighting.at(frame))
  }

  // A lower footing has more surfaces above it, which pays for its five seconds.
  proof lower_has_more_above(@ground.surfaces, footing.surface, @walk.footing.surface)

  @is_over = is_at_rest(@frames) or frame - @walk.footing.frame >= frames_until_over
  if @is_over and @lookout.standing(spring) is some(standing) { @walk.record(standing.at(frame)) }
}

fn Run.drag(self) -> F64 {
  // Halfway through the five seconds, extra drag helps the spring to settle.
  spec is_settling = 2 * (@last_frame() - @walk.footing.frame) > 5 * frames_a_second
  spec ends = [@lookout.head, @lookout.tail]
  claim if is_settling { result >= 3.0 }

  // Slippers and the doormat damp the whole spring while an end is on them.
  claim every end in ends {
    if end is some(surface) and surface.material is :slipper | :doormat {
      result >= surface.material.softness > air_drag
    }
  }

  claim if not is_settling and (every end in ends { end?.material is none | some(:wood | :book) }) {
    result == air_drag
  }

  softness =
    max(@lookout.head?.material.softness else 0.0, @lookout.tail?.material.softness else 0.0)
  idle_frames = @last_frame() - @walk.footing.frame
  max(softness, if idle_frames > frames_until_settling { settling_drag } else { air_drag })
}

fn is_at_rest(frames: [Spring]) -> Bool {
  proved require every frame in frames { frame.design == frames[0].design }
  claim result == is_still(frames)

  if frames.size <= resting_frames { return false }
  now = frames[frames.size - 1]
  frames[frames.size - 1 - resting_frames..].all(
    earlier => earlier.coils.all(coil => strayed(coil, now.coils[coil.number]) < resting_distance)
  )
}

fn strayed(from: Coil, to: Coil) -> F64 {
  (to.center - from.center).length() + (to.across - from.across).length() * radius
}
