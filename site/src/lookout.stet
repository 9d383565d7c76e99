// The lookout. It watches the moving spring, and says when a part of it meets the stairs.
import ./coil { Coil, radius }
import ./ground { Ground, Spot }
import ./spring { Spring, ticks_a_second }
import ./stairs { Surface }
import ./walk { Contact, End, Touch }

// An end is down flat if it's within about 25 degrees of level. A coil is on its edge if it's more
// than 60 degrees from level.
const flat_cosine = 0.9
const edge_cosine = 0.5

// A spring that rests on nothing for this long is falling, and not walking.
const falling_ticks = ticks_a_second / 6

// A contact that hasn't been given its frame yet.
pub data Sighting { touch: Touch, surface: Surface, x: F64 }

pub fn Sighting.at(self, frame: Int) -> Contact {
  Contact { touch: @touch, surface: @surface, x: @x, frame }
}

// It remembers the surface that each part of the spring was last seen touching.
pub type Lookout {
  pub readonly head: Surface? = none,
  pub readonly tail: Surface?,
  side: Surface? = none,
  ticks_in_air: Int = 0,
}

// The spring starts with its tail on the top step.
pub fn Lookout.new(top_step: Surface) -> Lookout { Lookout { tail: top_step } }

// Adds each touch that's new to `seen`, which holds the present frame's. A bounce can be over
// within a frame, so this has to be called after every tick.
pub fn Lookout.watch(edit self, spring: Spring, ground: Ground, edit seen: List<Sighting>) {
  proved require every sighting in seen { is_on_the_move(sighting, ground) }
  claim every sighting in seen { is_on_the_move(sighting, ground) }

  head = landing(spring, :head, ground)
  tail = landing(spring, :tail, ground)
  end_down = if head is none { tail } else { head }

  // While an end is down, a coil that brushes the stairs is just part of the stride.
  side = if end_down is none { side_touch(spring, ground) } else { none }

  // This comes before the landings, so that the end of a fall isn't counted as a stride.
  support = if end_down is none { other_support(spring, ground) } else { end_down }
  if @ticks_in_air >= falling_ticks { note(edit seen, :crash(:fall), support, none) }
  note(edit seen, :landing(:head), head, @head)
  note(edit seen, :landing(:tail), tail, @tail)
  note(edit seen, :crash(:side), side, @side)

  (@head, @tail, @side) = (head?.surface, tail?.surface, side?.surface)
  @ticks_in_air = if support is none { @ticks_in_air + 1 } else { 0 }
}

spec fn is_on_the_move(sighting: Sighting, ground: Ground) -> Bool {
  sighting.touch != :standing and ground.surfaces.has(sighting.surface)
}

// A touch follows its part until the frame ends, so that it's marked where that frame shows it.
fn note(edit seen: List<Sighting>, touch: Touch, spot: Spot?, was_on: Surface?) {
  Spot { surface, x } = spot else return
  if seen.find_where(it => it.touch == touch and it.surface == surface) is some(i) {
    seen[i].x = x
  } else if was_on != surface {
    seen.push(Sighting { touch, surface, x })
  }
}

// The spring is standing if one end is down, and every coil faces the same way up as that one.
pub fn Lookout.standing(self, spring: Spring) -> Sighting? {
  if @tail is some(surface) and spring.coils.all(coil => coil.axis().y > flat_cosine) {
    return Sighting { touch: :standing, surface, x: spring.tail().center.x }
  }

  if @head is some(surface) and spring.coils.all(coil => -coil.axis().y > flat_cosine) {
    return Sighting { touch: :standing, surface, x: spring.head().center.x }
  }

  none
}

fn landing(spring: Spring, end: End, ground: Ground) -> Spot? {
  (coil, up) = if end == :head { (spring.head(), -1.0) } else { (spring.tail(), 1.0) }
  if coil.axis().y * up <= flat_cosine { return none }
  Spot { surface: try ground.surface_under_face(coil), x: coil.center.x }
}

// Where a coil from the middle half of the spring stands on its edge on the stairs.
fn side_touch(spring: Spring, ground: Ground) -> Spot? {
  quarter = spring.coils.size / 4
  for coil in spring.coils[quarter..spring.coils.size - quarter] {
    if coil.across.x.abs() <= edge_cosine and edge_touch(coil, ground) is some(spot) { return spot }
  }

  none
}

// Where a spring that has neither end down flat is resting on the stairs.
fn other_support(spring: Spring, ground: Ground) -> Spot? {
  for coil in spring.coils {
    if edge_touch(coil, ground) is some(spot) { return spot }
  }

  // An end that tips over the nose of a step has no edge down, but it isn't in the air.
  if ground.corner_under_face(spring.head(), -spring.head().axis()) is some(spot) { return spot }
  ground.corner_under_face(spring.tail(), spring.tail().axis())
}

// Where the coil has its lower edge on the stairs.
fn edge_touch(coil: Coil, ground: Ground) -> Spot? {
  edge = coil.center - coil.across * radius.copysign(coil.across.y)
  Spot { surface: try ground.surface_under(edge), x: edge.x }
}
