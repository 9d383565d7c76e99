// The lookout. It watches the moving spring, and says when a part of it meets the stairs.
import ./coil { Coil, radius }
import ./ground { Ground }
import ./spring { Spring }
import ./stairs { Surface }
import ./walk { End, Touch }

// An end is down flat if it's within about 25 degrees of level. A coil is on its edge if it's more
// than 60 degrees from level.
const flat_cosine = 0.9
const edge_cosine = 0.5

// A spring that touches nothing for this many frames is falling, and not walking.
const falling_frames = 10

// A contact that hasn't been given its frame yet.
pub data Sighting { touch: Touch, surface: Surface, x: F64 }

// It remembers the surface that each part of the spring was last seen touching.
pub type Lookout {
  pub readonly head: Surface? = none,
  pub readonly tail: Surface?,
  side: Surface? = none,
  frames_in_air: Int = 0,
}

// The spring starts with its tail on the top step.
pub fn Lookout.new(top_step: Surface) -> Lookout { Lookout { tail: top_step } }

// Adds each touch that's new to `seen`.
pub fn Lookout.watch(edit self, spring: Spring, ground: Ground, edit seen: List<Sighting>) {
  // This comes before the landings, so that the end of a fall isn't counted as a stride.
  if any_touch(spring, ground) is some((surface, x)) {
    if @frames_in_air >= falling_frames { seen.push(Sighting { touch: :crash(:fall), surface, x }) }
    @frames_in_air = 0
  } else {
    @frames_in_air += 1
  }

  head = surface_under_end(spring, :head, ground)
  if head is some(surface) and head != @head {
    seen.push(Sighting { touch: :landing(:head), surface, x: spring.head().center.x })
  }

  tail = surface_under_end(spring, :tail, ground)
  if tail is some(surface) and tail != @tail {
    seen.push(Sighting { touch: :landing(:tail), surface, x: spring.tail().center.x })
  }

  // While an end is down, a coil that brushes the stairs is just part of the stride.
  var side: Surface? = none
  if head is none and tail is none and side_touch(spring, ground) is some((surface, x)) {
    side = surface
    if side != @side { seen.push(Sighting { touch: :crash(:side), surface, x }) }
  }

  (@head, @tail, @side) = (head, tail, side)
}

// The spring is standing if one end is down, and every coil faces the same way up as that one.
pub fn Lookout.standing(self, spring: Spring) -> Sighting? {
  if @tail is some(surface) and spring.coils.all(coil => coil.axis().y > flat_cosine) {
    return Sighting { touch: :standing, surface, x: spring.tail().center.x }
  }

  if @head is some(surface) and spring.coils.all(coil => -coil.axis().y > flat_cosine) {
    return Sighting { touch: :standing, surface, x: spring.head().center.x }
  }

  none
}

fn surface_under_end(spring: Spring, end: End, ground: Ground) -> Surface? {
  (coil, up) = if end == :head { (spring.head(), -1.0) } else { (spring.tail(), 1.0) }
  if coil.axis().y * up > flat_cosine { ground.surface_under_face(coil) } else { none }
}

// Where a coil from the middle half of the spring stands on its edge on the stairs.
fn side_touch(spring: Spring, ground: Ground) -> (Surface, F64)? {
  quarter = spring.coils.size / 4
  middle = spring.coils[quarter..spring.coils.size - quarter]
  edge_touch(middle.filter(coil => coil.across.x.abs() <= edge_cosine), ground)
}

fn any_touch(spring: Spring, ground: Ground) -> (Surface, F64)? {
  if surface_under_end(spring, :head, ground) is some(it) { return (it, spring.head().center.x) }
  if surface_under_end(spring, :tail, ground) is some(it) { return (it, spring.tail().center.x) }
  if edge_touch(spring.coils, ground) is some(it) { return it }

  // An end that tips over the nose of a step has no edge down, but it isn't in the air.
  if ground.corner_under_face(spring.head(), -spring.head().axis()) is some(it) { return it }
  ground.corner_under_face(spring.tail(), spring.tail().axis())
}

// Where the first of these coils to do so has its lower edge on the stairs.
fn edge_touch(coils: [Coil], ground: Ground) -> (Surface, F64)? {
  for coil in coils {
    edge = coil.center - coil.across * radius.copysign(coil.across.y)
    if ground.surface_under(edge) is some(surface) { return (surface, edge.x) }
  }

  none
}
