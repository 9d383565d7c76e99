// A layout can be tall enough to put the spring under a button, or bulge out under the verdict's
// card. This backs a wide view away, toward the bottom left, until nothing hides a step.
import page { Rect }
import ./camera { Camera }
import ./paint/marks { badge_drop, badge_rim, least_badge_radius }
import ./plane { Vector, vector }
import ./stairs { Staircase, floor_of }

// The view shrinks by this many percent at a time, and to no less than half its size.
const shrinking_step = 2
const least_percent = 50

// What has to stay in sight, in centimeters. These are two corners of the box that the spring
// arches in, and the height of a spring that's standing on a step.
const arch_low = vector(-18.0, 0.0)
const arch_high = vector(26.0, 30.0)
const pile_height = 16.0

// `covers` are the parts of the picture that something else lies over, in pixels.
pub fn back_away(wide: Camera, covers: [Rect], stairs: Staircase) -> Camera {
  treads = stairs.treads()
  floor = vector(0.0, F64(floor_of(treads).height))
  var wider = wide
  for percent in reverse least_percent..=100 by shrinking_step {
    wider = shrunk(wide, F64(percent) / 100.0, floor)
    arch = box_in(wider, arch_low, arch_high)
    piles = treads[1..].map(
      it => box_in(
        wider,
        vector(F64(it.left), F64(it.height)),
        vector(F64(it.right), F64(it.height) + pile_height),
      )
    )
    if arch.y >= 0.0 and not ([arch] + piles).any(box => covers.any(it => it.overlaps(box))) {
      break
    }
  }

  wider
}

// The floor stays far enough from the bottom of the picture for a badge to hang below it.
fn shrunk(wide: Camera, share: F64, floor: Vector) -> Camera {
  scale = wide.scale * share
  badge_reach = badge_drop.ceil() * scale + (least_badge_radius * badge_rim).ceil()
  (was, size) = (wide.to_pixels(floor), wide.size)
  pixel = vector(was.x * share, size.y - max((size.y - was.y) * share, badge_reach))
  center = floor + vector(size.x / 2.0 - pixel.x, pixel.y - size.y / 2.0) / scale
  Camera { center, scale, size }
}

// The pixels between two corners in the hall.
fn box_in(camera: Camera, low: Vector, high: Vector) -> Rect {
  (corner, size) = (camera.to_pixels(vector(low.x, high.y)), (high - low) * camera.scale)
  Rect { x: corner.x, y: corner.y, width: size.x, height: size.y }
}
