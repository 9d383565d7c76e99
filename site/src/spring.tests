import ./stairs { Staircase }

fn bare_floor() -> Ground {
  Ground(Staircase { steps: [], last_rise: 30, doormat_width: 10 })
}

fn run_for(edit spring: Spring, seconds: Int, drag: F64) {
  ground = bare_floor()
  for _ in 0..seconds * ticks_a_second { spring.advance(ground, drag) }
}

test "a spring that's left alone stays standing" {
  design = Design { length: each(fewest_coils, most_coils), stiffness: each(1, stiffest) }
  var spring = Spring(design)
  run_for(edit spring, 1, 0.0)
  for coil in spring.coils {
    expect coil.center.x.is_near(start_x, 0.05) and coil.speed() < 1.0
  }

  expect spring.head().center.y.is_near(F64(design.length - 1) * thickness, 1.5)
}

test "a hanging spring stretches by Hooke's law" {
  var spring = Spring(Design { length: 24, stiffness: 10 })
  ground = bare_floor()
  for i in 0..3 * ticks_a_second {
    lifted = min(100.0, 7.0 + F64(i) * tick * 100.0)
    spring.hold(23, vector(start_x, lifted), vector(1.0, 0.0))
    spring.advance(ground, 10.0)
  }

  // The 23 gaps carry 1 to 23 coils, which is 276 in all, less 0.4 each for the tight winding.
  expected = 23.0 * thickness + (276.0 - 23.0 * 0.4) * gravity / 5400.0
  expect (spring.head().center.y - spring.tail().center.y).is_near(expected, 0.5)
}
