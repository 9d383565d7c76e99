// A second opinion on what the spring is touching. It's written from the README's words, and shares
// no geometry with ground.stet or with the code that finds the contacts.
import math { pi }
import ./coil { Coil, radius }
import ./plane { Vector, vector }
import ./spring { Spring }
import ./stairs { Staircase, Surface }
import ./walk { End }

// What's surely so has to be recorded, and what's recorded has to be possibly so. `gap` is in
// centimeters, and the others are in degrees from level.
pub table Certainty | gap: F64 | flat: F64 | on_edge: F64 {
  surely            | 0.29     | 25.0      | 60.1
  possibly          | 0.31     | 26.0      | 59.9
}

// A surface that's touched, and how far across the touch is marked.
pub type Place = (Surface, F64)

pub type Witness { surfaces: List<Surface> }

pub fn Witness.new(stairs: Staircase) -> Witness { Witness { surfaces: stairs.surfaces() } }

// The top step and the floor go on forever.
fn Witness.span(self, surface: Surface) -> (F64, F64) {
  (
    if surface == @surfaces.first() { -1e6 } else { F64(surface.left) },
    if surface == @surfaces.last() { 1e6 } else { F64(surface.right) },
  )
}

fn Witness.surface_below(self, x: F64) -> Surface {
  @surfaces[@surfaces.find_where(it => x < F64(it.right)) else @surfaces.size - 1]
}

// An end's coil, and the direction in which the rest of the spring lies from it.
fn face(spring: Spring, end: End) -> (Coil, Vector) {
  if end == :head {
    (spring.head(), -spring.head().axis())
  } else {
    (spring.tail(), spring.tail().axis())
  }
}

fn degrees_from_up(direction: Vector) -> F64 { direction.x.abs().atan2(direction.y) * 180.0 / pi }

fn edges(coil: Coil) -> (Vector, Vector) {
  (one, other) = (coil.center - coil.across * radius, coil.center + coil.across * radius)
  if one.x < other.x { (one, other) } else { (other, one) }
}

// The stairs give a little, but anything that's a centimeter in came from the side.
fn is_close(clearance: F64, how: Certainty) -> Bool { -how.gap - 0.7 < clearance < how.gap }

// An end has landed when it touches a surface within about 25° of level, with its center over the
// same step.
pub fn Witness.landings(self, spring: Spring, end: End, how: Certainty) -> List<Place> {
  (coil, inward) = face(spring, end)
  if degrees_from_up(inward) > how.flat { return [] }

  (from, to) = edges(coil)
  step = @surface_below(coil.center.x).step
  var places = List<Place>()
  for surface in @surfaces {
    if surface.step != step { continue }
    (left, right) = @span(surface)
    if to.x < left or right < from.x { continue }
    (start, stop) = (max(left, from.x), min(right, to.x))
    lowest = min(height_along(from, to, start), height_along(from, to, stop))
    if is_close(lowest - F64(surface.height), how) { places.push((surface, coil.center.x)) }
  }

  places
}

fn height_along(from: Vector, to: Vector, x: F64) -> F64 {
  from.y + (to.y - from.y) * (x - from.x) / (to.x - from.x)
}

// The side is any coil of the middle half that's more than 60° from level, with neither end down.
pub fn Witness.side_hits(self, spring: Spring, how: Certainty) -> List<Place> {
  doubt: Certainty = if how == :surely { :possibly } else { :surely }
  if End.all.any(end => not @landings(spring, end, doubt).is_empty()) { return [] }

  length = spring.coils.size
  on_edge = spring.coils.filter(
    coil => min(coil.number, length - 1 - coil.number) >= length / 4
      and (degrees_from_up(coil.axis()) - 90.0).abs() < 90.0 - how.on_edge
  )
  @under_edges(on_edge, how)
}

// Everything that the spring is resting on. With nothing, it's in the air.
pub fn Witness.supports(self, spring: Spring, how: Certainty) -> List<Place> {
  var places = @under_edges(spring.coils, how)
  for end in End.all {
    places += @landings(spring, end, how)
    places += @corners_under(spring, end, how)
  }

  places
}

pub fn Witness.is_supported(self, spring: Spring, how: Certainty) -> Bool {
  End.all.any(end => not @landings(spring, end, how).is_empty())
    or not @supports(spring, how).is_empty()
}

pub fn is_upright_on(spring: Spring, end: End, how: Certainty) -> Bool {
  upward = if end == :head { -1.0 } else { 1.0 }
  spring.coils.all(coil => degrees_from_up(coil.axis() * upward) <= how.flat)
}

fn Witness.under_edges(self, coils: [Coil], how: Certainty) -> List<Place> {
  var places = List<Place>()
  for coil in coils {
    (left, right) = edges(coil)
    edge = if left.y < right.y { left } else { right }
    surface = @surface_below(edge.x)
    if is_close(edge.y - F64(surface.height), how) { places.push((surface, edge.x)) }
  }

  places
}

// An end can lie across the nose of a step, or the corner of a book, with both edges in the air.
fn Witness.corners_under(self, spring: Spring, end: End, how: Certainty) -> List<Place> {
  (coil, inward) = face(spring, end)
  var places = List<Place>()
  for i in 1..@surfaces.size {
    upper = @surfaces[if @surfaces[i].height < @surfaces[i - 1].height { i - 1 } else { i }]
    corner = vector(F64(@surfaces[i].left), F64(upper.height))
    offset = coil.center - corner
    if inward.y > 0.0
        and offset.cross(inward).abs() < radius
        and is_close(offset.dot(inward), how) {
      places.push((upper, corner.x))
    }
  }

  places
}
