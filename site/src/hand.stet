// The hand that arches the top of the spring over, and flicks it.
import json { Json }
import math { pi }
import ./ground { Ground }
import ./plane { Vector, vector }
import ./spring { Design, Spring, start_x }

pub type Percent = Int where 0 <= it <= 100

// Everything that the player chooses. The same throw on the same stairs always walks the same way.
pub data Throw { design: Design, arch: Percent, flick: Percent }
pub Throw is Json

// A full arch carries the head this far forward, and turns it by this angle.
const full_reach = 33.0
const full_turn = 1.09 * pi
const rise_of_arch = 17.5

// The head's speed after a full flick, in centimeters a second.
pub const full_flick = 390.0

// The hand steadies the spring as it goes, so that each pose is nearly at rest.
const ticks_a_percent = 40
const steadying_drag = 14.0

// Where the hand holds the head's center, for an arch from 0 to 1.
fn path(design: Design, arch: F64) -> Vector {
  top = Spring(design).head().center.y
  angle = arch * pi
  vector(
    start_x + full_reach * (1.0 - angle.cos()) / 2.0,
    top * (1.0 - 1.25 * arch * arch) + rise_of_arch * angle.sin(),
  )
}

// The spring's pose at each percent of an arch, from standing upright to fully over.
pub fn arches(design: Design, ground: Ground) -> List<Spring> {
  claim result.size == 101
  claim every pose in result { pose.design == design }

  var spring = Spring(design)
  var poses: List<Spring> = [spring]
  for percent in 0..100 {
    (from, to) = (path(design, F64(percent) / 100.0), path(design, F64(percent + 1) / 100.0))
    for i in 1..=ticks_a_percent {
      share = F64(i) / F64(ticks_a_percent)
      turn = (F64(percent) + share) / 100.0 * full_turn
      spring.advance(ground, steadying_drag)
      spring.hold(design.length - 1, from.mix(to, share), vector(turn.cos(), -turn.sin()))
    }

    poses.push(spring)
  }

  poses
}

// Lets go of an arched spring. The further over a coil has turned, the more of the flick it gets.
pub fn release(take spring: Spring, flick: Percent) -> Spring {
  claim result.design == spring.design

  head_turn = max(0.1, 1.0 - spring.head().across.x)
  speed = full_flick * F64(flick) / 100.0
  var flicked = spring
  flicked.launch(coil => speed * min(1.0, (1.0 - coil.across.x) / head_turn))
  flicked
}
