// What the player has chosen, and how far the spring has got.
import ./coil { Coil }
import ./ground { Ground }
import ./hand { Percent, Throw }
import ./houses { House }
import ./run { Run, frames_a_second }

// After a press of Let go, the hand arches the spring by this many percent a second.
const arching_speed = 130.0

pub var house = House.first_flight
pub var throw = House.first_flight.hint()

// How far over the hand has the spring, while it's arching it.
var arching: F64? = none

pub var run: Run? = none

// The moment of the run that's shown, in frames.
pub var playhead = 0.0

pub live stairs = @house.stairs()
live design = @throw.design
pub live poses = hand.arches(@design, Ground(@stairs))

pub live is_ready = @run is none and @arching is none
pub live walk = @run?.walk
pub live is_over = @run is some(run) and run.is_over

pub fn shown_frame() -> Int { @playhead.to_int_clamped(0, @run?.last_frame() else 0) }

pub fn shown_coils() -> List<Coil> {
  if @run is some(run) { return run.coils_at(@playhead) }
  @poses[(@arching else 0.0).to_int_clamped(0, 100)].coils
}

// Puts the spring back on the top step.
pub fn reset() {
  @run = none
  @arching = none
  @playhead = 0.0
}

pub fn visit(chosen: House) {
  reset()
  @house = chosen
}

pub fn choose(chosen: Throw) {
  reset()
  @throw = chosen
}

pub fn let_go() {
  reset()
  @arching = 0.0
}

// Moves the game on by the time between two pictures.
pub fn advance(seconds: F64) {
  if @arching is some(arched) {
    @arching = arched + arching_speed * seconds
    if arched >= F64(@throw.arch) { release() }
  } else if edit @run is some(run) {
    wanted = @playhead + seconds * F64(frames_a_second)
    while not run.is_over and F64(run.last_frame()) < wanted { run.advance() }
    @playhead = min(wanted, F64(run.last_frame()))
  }
}

fn release() {
  reset()
  @run = Run(@stairs, @throw, @poses)
}
