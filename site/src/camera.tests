import ./houses { House }

test "a pixel leads back to the point that's drawn there" {
  camera = Camera { center: vector(10.0, -20.0), scale: 4.0, size: vector(800.0, 600.0) }
  expect camera.to_pixels(vector(20.0, -15.0)) == vector(440.0, 280.0)
  expect camera.to_hall(vector(440.0, 280.0)) == vector(20.0, -15.0)
}

test "the wide view has the top step and all of the doormat in it" {
  stairs = each(House.all).stairs()
  size = each(vector(900.0, 500.0), vector(360.0, 420.0))
  floor = stairs.treads()[stairs.floor_step()]
  for point in [
    vector(-20.0, 30.0),
    vector(F64(floor.left + stairs.doormat_width), F64(floor.height)),
  ] {
    pixel = whole(stairs, [], size).to_pixels(point)
    expect 0.0 < pixel.x < size.x and 0.0 < pixel.y < size.y
  }
}

test "the wide view takes in a spring that has rolled far across the floor" {
  rolled = Coil { number: 0, center: vector(300.0, -113.0) }
  wide = whole(House.first_flight.stairs(), [rolled], vector(400.0, 400.0))
  expect wide.to_pixels(vector(310.0, -113.0)).x < 400.0
}

test "a moving camera comes to a stop on its goal" {
  size = vector(900.0, 500.0)
  goal = whole(House.cellar.stairs(), [], size)
  var camera = close_on(vector(0.0, 0.0), size)
  for _ in 0..180 { camera = camera.toward(goal, 1.0 / 60.0) }
  expect camera == goal
}
