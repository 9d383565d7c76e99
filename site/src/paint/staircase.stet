// The woodwork: the steps, the paneling below them and the banister behind.
import ./brush { Pen, depth, disc, face, line, panel, polygon }
import ../plane { Vector, vector }
import ../stairs { Surface, above_floor }

// How far the stairs reach in front of the spring's path, and behind it.
pub const near = -15.0
pub const far = 22.0

// Further than any camera sees.
pub const beyond = 4000.0

const board_thickness = 2.4
const rail_height = 62.0

// The rail bends if it would otherwise be this much too high or too low over some step.
const rail_leeway = 12.0

const cream = "#fbf5e8"

// `left_edge` is how far to the left the picture goes.
pub fn paint(pen: Pen, treads: [Surface], paneling: Str, left_edge: F64) {
  paint_banister(pen, treads, left_edge)
  for i, tread in reverse treads {
    left = if i == 0 { -beyond } else { F64(tread.left) }
    right = if i == treads.size - 1 { beyond } else { F64(tread.right) }
    paint_step(pen, left, right, F64(tread.height), paneling)
    if treads.get(i + 1) is some(below) { paint_riser(pen, nose(tread), F64(below.height)) }
  }
}

fn nose(tread: Surface) -> Vector { vector(F64(tread.right), F64(tread.height)) }

fn paint_step(pen: Pen, left: F64, right: F64, height: F64, paneling: Str) {
  (back, front) = (vector(left, height), vector(right, height))
  face(pen, "#dcab6e", back, front, near, far)
  for seam in [-6.0, 3.0, 12.0] {
    line(pen, "#c9965a", 0.14, [back + depth * seam, front + depth * seam])
  }

  // The paneling overlaps the next step's a little, so that no seam shows between them.
  corner = back + depth * near
  panel(pen, paneling, corner - vector(1.5, beyond), right - left + 1.5, beyond)
  panel(pen, "#00000022", corner - vector(0.0, board_thickness + 0.9), right - left, 1.0)
  panel(pen, "#a9713c", corner - vector(0.0, board_thickness), right - left, board_thickness)
  line(pen, "#f0cb96", 0.25, [corner, front + depth * near])
}

fn paint_riser(pen: Pen, nose: Vector, foot: F64) {
  face(pen, "#e2d6bf", nose, vector(nose.x, foot), near, far)
  face(pen, "#8f5c2e", nose, nose - vector(0.0, board_thickness), near, far)
}

fn baluster_foot(tread: Surface) -> Vector { nose(tread) + vector(-6.0, 0.0) + depth * (far - 2.0) }

// The handrail's two ends, and any bends between them.
pub fn rail_over(treads: [Surface]) -> List<Vector> {
  straighten(above_floor(treads).map(it => baluster_foot(it) + vector(0.0, rail_height)))
}

// Leaves out the points that a straight line passes near enough.
fn straighten(points: [Vector]) -> List<Vector> {
  ends = [points[0], points[points.size - 1]]
  gaps = points.map(point => (height_along(ends, point.x) - point.y).abs())
  widest = gaps.max() else panic("a rail has ends")
  if widest <= rail_leeway { return ends }
  bend = gaps.find(widest) else panic("the widest is one of them")
  straighten(points[..bend + 1]) + straighten(points[bend..])[1..]
}

// Past either end of the rail, this goes on in a straight line.
pub fn height_along(rail: [Vector], x: F64) -> F64 {
  stretch = rail[1..rail.size - 1].count(bend => bend.x < x)
  (from, to) = (rail[stretch], rail[stretch + 1])
  from.mix(to, (x - from.x) / (to.x - from.x)).y
}

fn paint_banister(pen: Pen, treads: [Surface], left_edge: F64) {
  rail = rail_over(treads)
  (rail_start, rail_end) = (rail[0], rail[rail.size - 1])
  for tread in above_floor(treads) {
    foot = baluster_foot(tread)
    paint_baluster(pen, foot, height_along(rail, foot.x))
  }

  var foot = baluster_foot(treads[0])
  while foot.x > left_edge {
    foot.x -= 24.0
    paint_baluster(pen, foot, rail_start.y)
  }

  whole_rail = [rail_start - vector(beyond, 0.0)] + rail
  line(pen, "#7d4c26", 3.4, whole_rail)
  line(pen, "#a9713c", 1.0, whole_rail.map(point => point + vector(0.4, 0.8)))
  disc(pen, "#7d4c26", rail_end, 3.6)
  disc(pen, "#a9713c", rail_end + vector(0.8, 1.0), 1.6)
}

// The balusters are faint, so that they don't compete with the spring in front of them.
fn paint_baluster(pen: Pen, foot: Vector, top: F64) {
  polygon(pen, "#fffdf7c8", [
    foot + vector(-1.1, 0.0),
    foot + vector(1.1, 0.0),
    vector(foot.x + 0.6, top),
    vector(foot.x - 0.6, top),
  ])
  panel(pen, cream, foot - vector(1.3, 0.5), 2.6, 3.0, rounding: 0.5)
}
