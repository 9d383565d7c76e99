// Which part of the hall is in the picture.
import page { Rect }
import ./coil { Coil }
import ./plane { Vector, vector }
import ./stairs { Staircase }

// `size` is the picture's, in pixels. `scale` is in pixels to a centimeter.
pub data Camera { center: Vector, scale: F64, size: Vector }

// Close enough to see the coils, with more room ahead of the subject than behind it.
pub fn close_on(subject: Vector, size: Vector) -> Camera {
  scale = min(size.x / 125.0, size.y / 120.0)
  Camera { center: subject + vector(0.17 * size.x, -0.13 * size.y) / scale, scale, size }
}

// Far enough back to see everything from the top step to the doormat, and the spring too.
pub fn whole(stairs: Staircase, coils: [Coil], size: Vector) -> Camera {
  floor = stairs.treads()[stairs.floor_step()]
  low = vector(-60.0, F64(floor.height) - 20.0)
  furthest = coils.map(coil => coil.center.x).max() else 0.0
  high = vector(max(F64(floor.left + stairs.doormat_width), furthest) + 30.0, 42.0)
  scale = min(size.x / (high.x - low.x), size.y / (high.y - low.y))
  Camera { center: low.mix(high, 0.5), scale, size }
}

// A layout can be tall enough to put the spring under a button, or bulge out under the verdict's
// card. This backs a wide view away, toward the bottom left, until the `covers` hide no step.
pub fn Camera.clear_of(self, covers: [Rect], stairs: Staircase) -> Camera {
  treads = stairs.treads()
  floor = vector(0.0, F64(treads[stairs.floor_step()].height))
  var wider = self
  for percent in reverse 50..=100 by 2 {
    wider = @shrunk(F64(percent) / 100.0, floor)
    arch = wider.box(vector(-18.0, 0.0), vector(26.0, 30.0))
    piles = treads[1..].map(
      it => wider.box(
        vector(F64(it.left), F64(it.height)),
        vector(F64(it.right), F64(it.height) + 16.0),
      )
    )
    if arch.y >= 0.0 and not ([arch] + piles).any(box => covers.any(it => it.overlaps(box))) {
      break
    }
  }

  wider
}

// It leaves room below the floor for a badge, which is 13 cm down and 10 pixels to its edge.
fn Camera.shrunk(self, share: F64, floor: Vector) -> Camera {
  scale = @scale * share
  was = @to_pixels(floor)
  pixel = vector(was.x * share, @size.y - max((@size.y - was.y) * share, 13.0 * scale + 10.0))
  center = floor + vector(@size.x / 2.0 - pixel.x, pixel.y - @size.y / 2.0) / scale
  Camera { ..self, center, scale }
}

// The pixels between two corners in the hall.
fn Camera.box(self, low: Vector, high: Vector) -> Rect {
  (corner, size) = (@to_pixels(vector(low.x, high.y)), (high - low) * @scale)
  Rect { x: corner.x, y: corner.y, width: size.x, height: size.y }
}

// Eases toward the goal, and lands on it exactly, so that a still picture needn't be redrawn.
pub fn Camera.toward(self, goal: Camera, seconds: F64) -> Camera {
  is_there = (goal.center - @center).length() < 0.05 and goal.scale.is_near(@scale, 0.002)
  if is_there or goal.size != @size { return goal }
  share = 1.0 - (-4.0 * seconds).exp()
  Camera {
    ..goal,
    center: @center.mix(goal.center, share),
    scale: @scale + (goal.scale - @scale) * share,
  }
}

pub fn Camera.to_pixels(self, point: Vector) -> Vector {
  @size / 2.0 + vector(point.x - @center.x, @center.y - point.y) * @scale
}

pub fn Camera.to_hall(self, pixel: Vector) -> Vector {
  @center + vector(pixel.x - @size.x / 2.0, @size.y / 2.0 - pixel.y) / @scale
}
