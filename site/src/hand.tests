import ./stairs { Staircase }

const design = Design { length: 40, stiffness: 5 }

fn poses() -> List<Spring> {
  arches(design, Ground(Staircase { steps: [], last_rise: 20, doormat_width: 40 }))
}

test "the hand carries the head over the nose of the step, and the tail stays put" {
  arched = poses()
  expect arched[0] == Spring(design)
  for percent in 1..=100 {
    expect arched[percent].head().center.x > arched[percent - 1].head().center.x
    expect arched[percent].tail().center.y.abs() < 0.5
  }

  // The head began 8.4 behind the nose, and is carried 33 forward.
  expect arched[100].head().center.x.is_near(24.6, 0.01)
  expect arched[100].head().axis().y < -0.9
}

test "a flick sends the head on along the spring, and leaves the tail alone" {
  flicked = release(poses()[80], 50)
  expect flicked.head().velocity.dot(flicked.head().axis()).is_near(195.0, 0.01)
  expect flicked.tail().speed() < 1.0
  expect release(poses()[80], 0).coils.all(coil => coil.speed() == 0.0)
}
