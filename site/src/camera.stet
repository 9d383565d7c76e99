// Which part of the hall is in the picture.
import ./coil { Coil }
import ./plane { Vector, vector }
import ./stairs { Staircase, floor_of }

// `size` is the picture's, in pixels. `scale` is in pixels to a centimeter.
pub data Camera { center: Vector, scale: F64, size: Vector }

// Close enough to see the coils, with more room ahead of the subject than behind it.
pub fn close_on(subject: Vector, size: Vector) -> Camera {
  scale = min(size.x / 125.0, size.y / 120.0)
  Camera { center: subject + vector(0.17 * size.x, -0.13 * size.y) / scale, scale, size }
}

// Far enough back to see everything from the top step to the doormat, and the spring too.
pub fn whole(stairs: Staircase, coils: [Coil], size: Vector) -> Camera {
  floor = floor_of(stairs.treads())
  low = vector(-60.0, F64(floor.height) - 20.0)
  furthest = coils.map(coil => coil.center.x).max() else 0.0
  high = vector(max(F64(floor.left + stairs.doormat_width), furthest) + 30.0, 42.0)
  scale = min(size.x / (high.x - low.x), size.y / (high.y - low.y))
  Camera { center: low.mix(high, 0.5), scale, size }
}

// Eases toward the goal, and lands on it exactly, so that a still picture needn't be redrawn.
pub fn Camera.toward(self, goal: Camera, seconds: F64) -> Camera {
  is_there = (goal.center - @center).length() < 0.05 and goal.scale.is_near(@scale, 0.002)
  if is_there or goal.size != @size { return goal }
  share = 1.0 - (-4.0 * seconds).exp()
  Camera {
    ..goal,
    center: @center.mix(goal.center, share),
    scale: @scale + (goal.scale - @scale) * share,
  }
}

pub fn Camera.to_pixels(self, point: Vector) -> Vector {
  @size / 2.0 + vector(point.x - @center.x, @center.y - point.y) * @scale
}

pub fn Camera.to_hall(self, pixel: Vector) -> Vector {
  @center + vector(pixel.x - @size.x / 2.0, @size.y / 2.0 - pixel.y) / @scale
}
