import ./plane { vector }
import ./spring { Design }

// A spring of 41 coils, with the gaps from `from` up to `to` pulled open.
fn opened(from: Int, to: Int) -> Spring {
  var spring = Spring(Design { length: 41, stiffness: 5 })
  for number in 0..41 {
    height = 0.25 * F64(number) + 2.0 * F64(number.clamp(from, to) - from)
    spring.hold(number, vector(0.0, height), vector(1.0, 0.0))
  }

  spring
}

test "the chart has a bar over the open coils, and none for a closed pile" {
  frames = List.filled(3, opened(30, 40)) + List.filled(3, opened(0, 0)) + [opened(4, 16)]
  expect outline(frames) == "M0 0h3V25H0zM6 60h3V90H6z"
}
