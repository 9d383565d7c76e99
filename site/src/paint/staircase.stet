// The woodwork: the steps, the paneling below them and the banister behind.
import ./brush { Pen, depth, disc, face, line, panel, polygon }
import ../plane { Vector, vector }
import ../stairs { Surface }

// How far the stairs reach in front of the spring's path, and behind it.
pub const near = -15.0
pub const far = 22.0

// Further than any camera sees.
pub const beyond = 900.0

const board_thickness = 2.4
const rail_height = 62.0
const cream = "#fbf5e8"

pub fn paint(pen: Pen, treads: [Surface], paneling: Str) {
  paint_banister(pen, treads[..treads.size - 1])
  for i, tread in reverse treads {
    left = if i == 0 { -beyond } else { F64(tread.left) }
    right = if i == treads.size - 1 { beyond } else { F64(tread.right) }
    paint_step(pen, left, right, F64(tread.height), paneling)
    if treads.get(i + 1) is some(below) { paint_riser(pen, nose(tread), F64(below.height)) }
  }
}

fn nose(tread: Surface) -> Vector { vector(F64(tread.right), F64(tread.height)) }

fn paint_step(pen: Pen, left: F64, right: F64, height: F64, paneling: Str) {
  (back, front) = (vector(left, height), vector(right, height))
  face(pen, "#dcab6e", back, front, near, far)
  for seam in [-6.0, 3.0, 12.0] {
    line(pen, "#c9965a", 0.14, [back + depth * seam, front + depth * seam])
  }

  // The paneling overlaps the next step's a little, so that no seam shows between them.
  corner = back + depth * near
  panel(pen, paneling, corner - vector(1.5, beyond), right - left + 1.5, beyond)
  panel(pen, "#00000022", corner - vector(0.0, board_thickness + 0.9), right - left, 1.0)
  panel(pen, "#a9713c", corner - vector(0.0, board_thickness), right - left, board_thickness)
  line(pen, "#f0cb96", 0.25, [corner, front + depth * near])
}

fn paint_riser(pen: Pen, nose: Vector, foot: F64) {
  face(pen, "#e2d6bf", nose, vector(nose.x, foot), near, far)
  face(pen, "#8f5c2e", nose, nose - vector(0.0, board_thickness), near, far)
}

fn paint_banister(pen: Pen, treads: [Surface]) {
  (top, bottom) = (treads[0], treads[treads.size - 1])
  behind = depth * (far - 2.0)
  rail_start = nose(top) + vector(-6.0, rail_height) + behind
  rail_end = nose(bottom) + vector(-6.0, rail_height) + behind
  for tread in treads {
    foot = nose(tread) + vector(-6.0, 0.0) + behind
    share = (foot.x - rail_start.x) / (rail_end.x - rail_start.x)
    paint_baluster(pen, foot, rail_start.mix(rail_end, share).y)
  }

  for i in 1..12 {
    foot = rail_start - vector(24.0 * F64(i), rail_height)
    paint_baluster(pen, foot, rail_start.y)
  }

  line(pen, "#7d4c26", 3.4, [rail_start - vector(beyond, 0.0), rail_start, rail_end])
  line(pen, "#a9713c", 1.0, [
    rail_start + vector(-beyond, 0.8),
    rail_start + vector(0.4, 0.8),
    rail_end + vector(0.4, 0.8),
  ])
  disc(pen, "#7d4c26", rail_end, 3.6)
  disc(pen, "#a9713c", rail_end + vector(0.8, 1.0), 1.6)
}

// The balusters are faint, so that they don't compete with the spring in front of them.
fn paint_baluster(pen: Pen, foot: Vector, top: F64) {
  polygon(pen, "#fffdf7c8", [
    foot + vector(-1.1, 0.0),
    foot + vector(1.1, 0.0),
    vector(foot.x + 0.6, top),
    vector(foot.x - 0.6, top),
  ])
  panel(pen, cream, foot - vector(1.3, 0.5), 2.6, 3.0, rounding: 0.5)
}
