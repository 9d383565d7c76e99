import math { pi }
import random
import ./houses { House }
import ./spring { Design, Spring, ticks_a_second }

// How deep the deepest point of a coil lies in the stairs, anywhere between its two edges.
fn deepest_point(coil: Coil, surfaces: [Surface]) -> F64 {
  var deepest = 0.0
  for step in -20..=20 {
    point = coil.center + coil.across * (radius * F64(step) / 20.0)
    for it in surfaces {
      from_sides = min(point.x - F64(it.left), F64(it.right) - point.x)
      deepest = max(deepest, min(from_sides, F64(it.height) - point.y))
    }
  }

  deepest
}

// Any nose of a step, or corner of a book, a slipper or the doormat.
fn some_corner(surfaces: [Surface], edit rng: random.Rng) -> Vector {
  at = rng.below(surfaces.size - 1)
  vector(F64(surfaces[at].right), F64(max(surfaces[at].height, surfaces[at + 1].height)))
}

// The direction of a coil's bar, when it's tilted by so many degrees.
pub fn across_at(degrees: F64) -> Vector {
  vector((degrees * pi / 180.0).cos(), (degrees * pi / 180.0).sin())
}

// A throw lands this hard on a corner too rarely for generated throws to find it.
test "however a pile comes down on a corner, its end stays out of the stairs" (
  house: House,
  design: Design,
  seed: u64,
) {
  set_time_limit(2m)
  var rng = random.new(seed)
  ground = Ground(house.stairs())
  bottom = some_corner(ground.surfaces, edit rng) + vector(12.0 * rng.float() - 6.0, 8.0)
  is_on_head = rng.below(2) == 0
  up = across_at(70.0 + 40.0 * rng.float())
  axis = if is_on_head { -up } else { up }
  var spring = Spring(design)
  for number in 0..design.length {
    level = if is_on_head { design.length - 1 - number } else { number }
    spring.hold(number, bottom + up * (0.25 * F64(level)), -axis.perpendicular())
  }

  // The fastest is as if it had fallen a meter.
  speed = 450.0 * rng.float()
  if spring.coils.any(coil => deepest_point(coil, ground.surfaces) > 0.0) { return }
  spring.launch(_ => if is_on_head { speed } else { -speed })
  for tick in 0..ticks_a_second / 4 {
    spring.advance(ground, 0.0)
    end = if is_on_head { spring.head() } else { spring.tail() }
    if tick % 16 == 0 { expect deepest_point(end, ground.surfaces) < 2.0 }
  }
}

// A corner that pushed from further off would fire the spring across the hall.
test "a corner doesn't push an end that's more than a centimeter clear of it" (
  house: House,
  seed: u64,
) {
  var rng = random.new(seed)
  ground = Ground(house.stairs())
  for _ in 0..200 {
    offset = vector(rng.float() - 0.5, rng.float() - 0.5) * (2.0 * radius)
    center = some_corner(ground.surfaces, edit rng) + offset
    var coil = Coil { number: 0, center, across: across_at(360.0 * rng.float()) }
    if deepest_point(coil, ground.surfaces) > 0.0 { continue }
    ground.repel_face(edit coil, coil.axis())
    expect coil.force.length() <= 1.0 * contact_stiffness
  }
}
