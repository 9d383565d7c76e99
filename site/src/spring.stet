// A spring, as a row of coils that moves under its own weight.
import json { Json }
import ./coil { Coil, contact_stiffness, gravity, radius, thickness }
import ./ground { Ground }
import ./plane { Vector, vector }
import ./wire

pub const fewest_coils = 28
pub const most_coils = 60
pub const stiffest = 10

pub type Length = Int where fewest_coils <= it <= most_coils
pub type Stiffness = Int where 1 <= it <= stiffest
pub data Design { length: Length, stiffness: Stiffness }
pub Design is Json

// The contacts are so stiff that the spring has to be moved in very short ticks.
pub const ticks_a_second = 3840
pub const tick = 1.0 / F64(ticks_a_second)

// Where a new spring's center stands, just behind the nose of the top step.
pub const start_x = -radius - 1.0

pub type Spring { pub readonly design: Design, pub readonly coils: List<Coil> }
  // The number and the order of the coils never change.
  claim @coils.size == @design.length
  claim every i in 0..@coils.size { @coils[i].number == i }

// A spring that stands on its tail on the top step.
pub fn Spring.new(design: Design) -> Spring {
  claim result.design == design

  coils = List.filled_by(design.length, number => Coil {
    number,
    center: vector(start_x, resting_height(number, design.length)),
  })

  Spring { design, coils }
}

// A pile sags a little under its own weight, and would bounce if it began without that sag.
fn resting_height(number: Int, length: Length) -> F64 {
  load = F64(number + 1) * (F64(length) - F64(number) / 2.0) * gravity
  F64(number) * thickness - load / (2.0 * contact_stiffness)
}

pub fn Spring.tail(self) -> Coil { @coils[0] }
pub fn Spring.head(self) -> Coil { @coils[@coils.size - 1] }

// Each notch makes the wire a sixth stiffer than the one below.
fn wire_stiffness(stiffness: Stiffness) -> F64 { 2400.0 * (7.0 / 6.0).powi(stiffness - 5) }

// Moves the spring on by one tick. `drag` is the share of its speed that it loses in a second.
pub fn Spring.advance(edit self, ground: Ground, drag: F64) {
  claim @design == old @design

  stiffness = wire_stiffness(@design.stiffness)
  last = @coils.size - 1
  for i in 0..last {
    pull = wire.pull(@coils[i], @coils[i + 1], stiffness)
    @coils[i].push(pull.force, pull.torque)
    @coils[i + 1].push(-pull.force, pull.next_torque)
  }

  ground.repel_face(edit @coils[0], @coils[0].axis())
  ground.repel_face(edit @coils[last], -@coils[last].axis())
  for edit coil in @coils {
    ground.repel_edge(edit coil, coil.across * radius)
    ground.repel_edge(edit coil, coil.across * -radius)
    coil.advance(tick, drag)
  }

  @keep_coils_apart()
}

// This works outward from the lower end, or it would push the coils of a pile into the stairs.
fn Spring.keep_coils_apart(edit self) {
  claim @design == old @design

  last = @coils.size - 1
  if @tail().center.y <= @head().center.y {
    for i in 0..last { wire.keep_apart(edit @coils[i], edit @coils[i + 1], 1.0) }
  } else {
    for i in reverse 0..last { wire.keep_apart(edit @coils[i + 1], edit @coils[i], -1.0) }
  }
}

// Puts one coil where a hand wants it, and stops it there.
pub fn Spring.hold(edit self, number: Int, center: Vector, across: Vector) {
  claim @design == old @design

  @coils[number] = Coil { number, center, across }
}

// Sets each coil moving along the spring's own axis, at the speed that `speed_of` gives it.
pub fn Spring.launch(edit self, speed_of: fn(Coil) -> F64) {
  claim @design == old @design

  for edit coil in @coils {
    coil.velocity = coil.axis() * speed_of(coil)
    coil.spin = 0.0
  }
}
