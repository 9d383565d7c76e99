import ./stairs { Staircase }

fn bare_floor() -> Ground {
  Ground(Staircase { steps: [], last_rise: 28, doormat_width: 10 })
}

fn run_for(edit spring: Spring, seconds: Int, drag: F64) {
  ground = bare_floor()
  for _ in 0..seconds * ticks_a_second { spring.advance(ground, drag) }
}

test "a spring that's left alone stays standing" {
  design = Design { length: each(fewest_coils, most_coils), stiffness: each(1, stiffest) }
  var spring = Spring(design)
  run_for(edit spring, 1, 0.0)
  for coil in spring.coils {
    expect coil.center.x.is_near(start_x, 0.05) and coil.speed() < 1.0
  }

  expect spring.head().center.y.is_near(Spring(design).head().center.y, 0.05)
}

test "a hanging spring stretches by Hooke's law" {
  var spring = Spring(Design { length: 28, stiffness: 10 })
  ground = bare_floor()
  for i in 0..3 * ticks_a_second {
    lifted = min(100.0, 7.0 + F64(i) * tick * 100.0)
    spring.hold(27, vector(start_x, lifted), vector(1.0, 0.0))
    spring.advance(ground, 10.0)
  }

  // The 27 gaps carry 1 to 27 coils, which is 378 in all, less 0.13 each for the tight winding.
  expected = 27.0 * thickness + (378.0 - 27.0 * 0.13) * gravity / 5187.0
  expect (spring.head().center.y - spring.tail().center.y).is_near(expected, 0.5)
}

// This once threw the spring into the air, as the edge was pushed up through the whole step.
test "an edge that's jammed into the foot of a riser is eased out of both sides" {
  var coil = Coil { number: 0, center: vector(radius - 0.01, -26.01) }
  bare_floor().repel_edge(edit coil, vector(-radius, 0.0))
  expect coil.force.x.is_near(6000.0, 1.0) and coil.force.y.is_near(6000.0, 1.0)
}
