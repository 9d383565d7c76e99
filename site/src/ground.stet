// How the stairs push on a coil, and which of their surfaces a coil is touching.
import ./coil { Coil, contact_damping, contact_stiffness, radius }
import ./plane { Vector, vector }
import ./stairs { Staircase, Surface, descends }

// A coil this close to a surface is touching it.
const touching_gap = 0.3

// A point that's deeper than this below a surface got there from the side.
const deepest_dent = 1.0

// A surface that's being touched, and how far across the touch is.
pub data Spot { surface: Surface, x: F64 }

pub type Ground {
  pub readonly surfaces: List<Surface>,
  // For each centimeter from the left, the position of the surface that's there.
  columns: List<Size>,
}
  claim descends(@surfaces)

pub fn Ground.new(stairs: Staircase) -> Ground {
  surfaces = stairs.surfaces()
  var columns = List<Size>()
  for i, surface in surfaces { columns.grow_by(surface.right - surface.left, i) }
  Ground { surfaces, columns }
}

// The top step and the floor go on forever.
fn Ground.position_at(self, x: F64) -> Size {
  @columns[(x - F64(@surfaces[0].left)).to_int_clamped(0, @columns.size - 1)]
}

pub fn Ground.surface_at(self, x: F64) -> Surface { @surfaces[@position_at(x)] }

// Pushes the coil's edge at `arm` from its center out of the stairs, by the shortest way.
pub fn Ground.repel_edge(self, edit coil: Coil, arm: Vector) {
  point = coil.center + arm
  at = @position_at(point.x)
  var surface = @surfaces[at]
  depth = F64(surface.height) - point.y
  if depth <= 0.0 { return }

  // An edge that's pushed out of a riser may also be in the surface at its foot.
  (to_left, to_right) = (point.x - F64(surface.left), F64(surface.right) - point.x)
  if to_right < depth and @is_lower(at + 1, surface) {
    press(edit coil, arm, vector(1.0, 0.0), to_right, surface.material.grip)
    surface = @surfaces[at + 1]
  } else if to_left < depth and @is_lower(at - 1, surface) {
    press(edit coil, arm, vector(-1.0, 0.0), to_left, surface.material.grip)
    surface = @surfaces[at - 1]
  }

  dent = F64(surface.height) - point.y
  if dent > 0.0 {
    press(edit coil, arm, vector(0.0, 1.0), dent, surface.material.grip)
  }
}

fn Ground.is_lower(self, at: Int, than: Surface) -> Bool {
  @surfaces.get(at) is some(surface) and surface.height < than.height
}

// Pushes an end coil off any corner that it's lying across. `inward` points into the spring.
pub fn Ground.repel_face(self, edit coil: Coil, inward: Vector) {
  if inward.y <= 0.0 { return }
  for at in @position_at(coil.center.x - radius)..@position_at(coil.center.x + radius) {
    (upper, corner) = @corner_after(at)
    if depth_in_face(coil, inward, upper, corner) is some(depth) and depth > 0.0 {
      press(edit coil, corner - coil.center, inward, depth, upper.material.grip)
    }
  }
}

// How far a corner of `upper` has come through an end coil, if the coil lies across it.
fn depth_in_face(coil: Coil, inward: Vector, upper: Surface, corner: Vector) -> F64? {
  arm = corner - coil.center
  if arm.dot(coil.across).abs() >= radius { return none }

  depth = arm.dot(inward)
  if depth < deepest_dent { return depth }

  // A coil that's further in has landed hard if it reaches from the top of `upper` to past the
  // corner. Otherwise it's only near the corner, standing on its edge or beside the riser.
  outward = if corner.x == F64(upper.right) { 1.0 } else { -1.0 }
  reach = coil.across * radius.copysign(coil.across.x * outward)
  (back, front) = (coil.center - reach - corner, coil.center + reach - corner)
  is_on_top = back.x * outward < 0.0 and back.y > -deepest_dent
  if is_on_top and front.x * outward > -deepest_dent { depth } else { none }
}

// The corner between a surface and the next, and the higher of the two.
fn Ground.corner_after(self, at: Int) -> (Surface, Vector) {
  (left, right) = (@surfaces[at], @surfaces[at + 1])
  upper = if left.height > right.height { left } else { right }
  (upper, vector(F64(left.right), F64(upper.height)))
}

fn press(edit coil: Coil, arm: Vector, way_out: Vector, depth: F64, grip: F64) {
  velocity = coil.velocity + arm.perpendicular() * coil.spin
  pressure = max(0.0, contact_stiffness * depth - contact_damping * velocity.dot(way_out))
  along = way_out.perpendicular()
  friction = (-contact_damping * velocity.dot(along)).clamp(-grip * pressure, grip * pressure)
  force = way_out * pressure + along * friction
  coil.push(force, arm.cross(force))
}

// The lowest surface that a nearly level coil lies on, of those on the step below its center.
pub fn Ground.surface_under_face(self, coil: Coil) -> Surface? {
  step = @surface_at(coil.center.x).step
  reach = radius * coil.across.x.abs()
  nearby = @surfaces[@position_at(coil.center.x - reach)..@position_at(coil.center.x + reach) + 1]
  nearby.filter(it => it.step == step and lies_on(coil, it)).min_by(it => it.height)
}

fn lies_on(coil: Coil, surface: Surface) -> Bool {
  reach = radius * coil.across.x.abs()
  slope = coil.across.y / coil.across.x
  from = max(-reach, F64(surface.left) - coil.center.x)
  to = min(reach, F64(surface.right) - coil.center.x)
  is_touching(coil.center.y + min(from * slope, to * slope), surface)
}

// The corner that an end coil is lying across.
pub fn Ground.corner_under_face(self, coil: Coil, inward: Vector) -> Spot? {
  if inward.y <= 0.0 { return none }
  for at in @position_at(coil.center.x - radius)..@position_at(coil.center.x + radius) {
    (upper, corner) = @corner_after(at)
    if depth_in_face(coil, inward, upper, corner) is some(depth) and depth > -touching_gap {
      return Spot { surface: upper, x: corner.x }
    }
  }

  none
}

// The surface that a point is touching from above.
pub fn Ground.surface_under(self, point: Vector) -> Surface? {
  surface = @surface_at(point.x)
  if is_touching(point.y, surface) { surface } else { none }
}

fn is_touching(y: F64, surface: Surface) -> Bool {
  -deepest_dent < y - F64(surface.height) < touching_gap
}
