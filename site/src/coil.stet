// One turn of the spring. From the side it's a rigid bar, and the wire ties it to the next one.
// Lengths are in centimeters, times are in seconds, and a coil's mass is 1.
import ./plane { Vector, vector }

pub const radius = 7.4
pub const thickness = 0.245
pub const gravity = 981.0
const inertia = 0.315 * radius * radius

// Things that touch are held apart by a very stiff spring and a damper.
pub const contact_stiffness = 600_000.0
pub const contact_damping = 200.0

// A coil's number counts from 0 at the tail. `across` is the unit vector along its bar, and `spin`
// is in radians a second, counterclockwise.
pub data Coil {
  number: Int,
  center: Vector,
  across: Vector = vector(1.0, 0.0),
  velocity: Vector = vector(0.0, 0.0),
  spin: F64 = 0.0,
  // These add up the pushes of the present tick.
  force: Vector = vector(0.0, 0.0),
  torque: F64 = 0.0,
}

// The direction in which the spring goes on toward its head.
pub fn Coil.axis(self) -> Vector { @across.perpendicular() }

// The speed of the coil's faster edge, at most.
pub fn Coil.speed(self) -> F64 { @velocity.length() + @spin.abs() * radius }

// The coil's pose, a share of the way to a later one.
pub fn Coil.toward(self, later: Coil, share: F64) -> Coil {
  across = @across.mix(later.across, share).normalize_or_zero()
  Coil { number: @number, center: @center.mix(later.center, share), across }
}

pub fn Coil.push(edit self, force: Vector, torque: F64) {
  @force += force
  @torque += torque
}

// Moves the coil as its pushes and gravity say. It loses the share `drag` of its speed in a second.
pub fn Coil.advance(edit self, seconds: F64, drag: F64) {
  kept = 1.0 - drag * seconds
  @velocity = (@velocity + (@force - vector(0.0, gravity)) * seconds) * kept
  @spin = (@spin + @torque / inertia * seconds) * kept
  @center += @velocity * seconds
  @across = (@across + @axis() * (@spin * seconds)).normalize_or_zero()
  @force = vector(0.0, 0.0)
  @torque = 0.0
}
