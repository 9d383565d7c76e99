// The forces between two neighboring coils. The wire resists stretching, shearing and bending, as
// in the discrete model of Holmes and others, "Equilibria and instabilities of a Slinky" (2014).
// The constants were tuned until it walked like the toy.
import ./coil { Coil, contact_damping, contact_stiffness, gravity, radius, thickness }
import ./plane { Vector }

// These two are multiples of the stiffness in stretching.
const shear_ratio = 44.0
const bend_ratio = radius * radius

// Each damper is given as a time, which multiplies its stiffness.
const stretch_damping = 0.0147
const shear_damping = 0.0009
const bend_damping = 0.0003

// The wire is wound tight, so it takes this much force to part two coils at all.
const pretension = 0.13 * gravity
const wire_grip = 0.21
const least_spacing = thickness / 3.0

// What the wire does to the coil nearer the tail. The other gets the opposite force.
pub data Pull { force: Vector, torque: F64, next_torque: F64 }

// How two coils lie, and how fast that's changing, in the axes halfway between theirs.
data Strain {
  across: Vector,
  stretch: F64,
  shear: F64,
  bend: F64,
  stretch_rate: F64,
  shear_rate: F64,
  bend_rate: F64,
}

fn strain(coil: Coil, next: Coil) -> Strain {
  across = (coil.across + next.across).normalize_or_zero()
  axis = across.perpendicular()
  offset = next.center - coil.center
  drift = next.velocity - coil.velocity
  spin = (coil.spin + next.spin) / 2.0
  Strain {
    across,
    stretch: offset.dot(axis),
    shear: offset.dot(across),
    bend: (next.across - coil.across).dot(axis),
    stretch_rate: drift.dot(axis) - offset.dot(across) * spin,
    shear_rate: drift.dot(across) + offset.dot(axis) * spin,
    bend_rate: next.spin - coil.spin,
  }
}

// How hard the coils press on each other at one edge, which is at `radius` or `-radius`.
fn Strain.pressure(self, edge: F64) -> F64 {
  overlap = thickness - (@stretch + edge * @bend)
  if overlap <= 0.0 { return 0.0 }
  max(0.0, contact_stiffness * overlap - contact_damping * (@stretch_rate + edge * @bend_rate))
}

pub fn pull(coil: Coil, next: Coil, stiffness: F64) -> Pull {
  it = strain(coil, next)
  (left, right) = (it.pressure(-radius), it.pressure(radius))
  most_friction = wire_grip * (left + right)
  friction = (contact_damping / 2.0 * it.shear_rate).clamp(-most_friction, most_friction)

  stretched = stiffness * (it.stretch - thickness + stretch_damping * it.stretch_rate)
  tension = stretched + pretension - left - right
  shearing = stiffness * shear_ratio * (it.shear + shear_damping * it.shear_rate) + friction
  bending =
    stiffness * bend_ratio * (it.bend + bend_damping * it.bend_rate) + (left - right) * radius

  // The two forces aren't in line, and the coils share the torque that balances them.
  balance = (tension * it.shear - shearing * it.stretch) / 2.0
  force = it.across.perpendicular() * tension + it.across * shearing
  Pull { force, torque: balance + bending, next_torque: balance - bending }
}

// A hard landing would drive coils right through each other, so this stops them short of that. It
// moves only the outer coil. `toward` is 1 if that's the one nearer the head, and otherwise -1.
pub fn keep_apart(edit inner: Coil, edit outer: Coil, toward: F64) {
  axis = (inner.axis() + outer.axis()).normalize_or_zero() * toward
  shortfall = least_spacing - (outer.center - inner.center).dot(axis)
  if shortfall <= 0.0 { return }

  outer.center += axis * shortfall
  closing = max(0.0, (inner.velocity - outer.velocity).dot(axis))
  inner.velocity -= axis * (closing / 2.0)
  outer.velocity += axis * (closing / 2.0)
}
