// What the hand does before a throw. It follows a drag, or carries the spring to the chosen arch.
import ./gesture { Drag }
import ./hand { Percent }
import ./plane { Vector }

// The most that the hand arches the spring in a second, in percent.
const arching_speed = 180.0

type Phase =
  // The spring stands on the top step.
  | ready
  // A pointer has hold of it.
  | held(Drag)
  // The throw is settled, and no pointer can take the spring until it's put back.
  | throwing

var phase = Phase.ready

// How far over the hand has the spring, in percent.
var arched = 0.0

pub live is_ready = @phase is :ready
pub live is_throwing = @phase is :throwing
pub live drag: Drag? = if @phase is :held(drag) { drag } else { none }

pub fn shown_arch() -> Percent { @arched.round().to_int_clamped(0, 100) }

pub fn reset() {
  @phase = :ready
  @arched = 0.0
}

pub fn grab(pointer: Int, pixel: Vector, time: F64, scale: F64) {
  if @phase is :ready { @phase = :held(Drag(pointer, pixel, time, scale)) }
}

pub fn pull(pointer: Int, pixel: Vector, time: F64) {
  if edit @phase is :held(drag) and drag.pointer == pointer { drag.move(pixel, time) }
}

// Ends this pointer's drag, and gives its arch and its flick if it made a throw.
pub fn lift(pointer: Int, pixel: Vector, time: F64) -> (Percent, Percent)? {
  if @drag?.pointer != pointer { return none }
  pull(pointer, pixel, time)
  outcome = @drag?.outcome()
  drop()
  outcome
}

// Calls off a drag, and lets the spring stand up again.
pub fn drop() {
  if @phase is :held(_) { @phase = :ready }
}

pub fn begin_throw() { @phase = :throwing }

pub fn is_about_to_let_go(arch: Percent) -> Bool { @is_throwing and @arched == F64(arch) }

// `arch` is the throw's, which the hand makes for once that's settled.
pub fn advance(seconds: F64, arch: Percent) {
  goal = match @phase {
    :ready => 0
    :held(drag) => drag.arch()
    :throwing => arch
  }

  reach = arching_speed * seconds
  @arched = F64(goal).clamp(@arched - reach, @arched + reach)
}
