// Which step is painted at a point, and the highlight on the one that's picked.
import ./brush { Pen, depth, face, panel }
import ./staircase { far, near }
import ../plane { Vector, vector }
import ../stairs { Staircase, floor_of, most_rise }

const highlight = "#ffd23e"

// A step takes in its tread, the riser above it and the paneling below. The top step and the floor
// can't be picked.
pub fn step_at(stairs: Staircase, point: Vector) -> Int? {
  tread = try stairs.treads().first_where(it => {
    behind = ((point.y - F64(it.height)) / depth.y).clamp(near, far)
    point.x < F64(it.right) + depth.x * behind
  })

  is_near = point.y <= F64(tread.height + most_rise) + depth.y * far
  if is_near and 0 < tread.step < stairs.floor_step() { tread.step } else { none }
}

pub fn paint(pen: Pen, stairs: Staircase, step: Int) {
  treads = stairs.treads()
  (above, tread, floor) = (treads[step - 1], treads[step], floor_of(treads))
  (left, right, height) = (F64(tread.left), F64(tread.right), F64(tread.height))
  foot = vector(left, F64(floor.height)) + depth * near
  panel(pen, "{highlight}70", foot, right - left, height - F64(floor.height))
  face(pen, "{highlight}a0", vector(left, F64(above.height)), vector(left, height), near, far)
  face(pen, highlight, vector(left, height), vector(right, height), near, far)
}
