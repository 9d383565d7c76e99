import ./layout { one_slipper }
import ./run { finished, started, throw_of }

// The names of the surfaces that the points lie on.
fn places(points: [Vector], course: Course) -> List<Text> {
  stairs = course.stairs()
  points.map(point => {
    surface = stairs.surfaces()
      .first_where(it => F64(it.height) == point.y and F64(it.left) <= point.x <= F64(it.right))
    stairs.name_of(surface else panic("{point.x}, {point.y} is on no surface"))
  })
}

const first_flight = Course.house(:first_flight)

test "there's a ring for each stride and hop, and a cross where a miss began" {
  set_time_limit(2m)
  (course, throw, rings, cross): (Course, Throw, List<Text>, Text?) = match each(0..6) {
    0 => (
      first_flight,
      throw_of(44, 5, 80, 45),
      ["step 1", "step 2", "step 3", "step 4", "step 5", "the doormat"],
      none,
    )
    1 => (first_flight, throw_of(59, 9, 80, 51), ["step 1", "step 2", "step 3"], "step 4")
    2 => (first_flight, throw_of(44, 5, 20, 45), [], "the top step")
    3 => (
      :house(:library),
      throw_of(60, 4, 53, 71),
      ["step 1", "the book on step 2", "step 3", "step 5", "the books on step 6", "the doormat"],
      none,
    )
    4 => (
      :own(one_slipper()),
      throw_of(44, 5, 80, 45),
      ["step 1", "the slipper on step 2", "step 3"],
      "step 3",
    )
    // An end trails onto step 2.
    else => (
      :house(:bedtime),
      throw_of(60, 3, 74, 93),
      ["step 1", "the slipper on step 3", "the slipper on step 4"],
      "the slipper on step 4",
    )
  }

  shadow = cast_by(finished(course.stairs(), throw), course)
  expect places(shadow.rings, course) == rings
  expect shadow.cross.map(it => places([it], course)[0]) == cross
}

test "each tab keeps its last finished walk, and Your stairs shows it only on its own layout" {
  set_time_limit(2m)
  (copy_of_first, with_slipper) =
    (Course.own(House.first_flight.stairs()), Course.own(one_slipper()))
  courses = [first_flight, Course.house(:cellar), copy_of_first, with_slipper]
  var shadows = Shadows()
  for (course, arch, is_finished, arches) in [
    (first_flight, 10, false, [0, 0, 0, 0]),
    (first_flight, 11, true, [11, 0, 0, 0]),
    (copy_of_first, 12, true, [11, 0, 12, 0]),
    (with_slipper, 13, false, [11, 0, 12, 0]),
    (with_slipper, 14, true, [11, 0, 0, 14]),
    (first_flight, 15, true, [15, 0, 0, 14]),
  ] {
    (stairs, throw) = (course.stairs(), throw_of(28, 5, arch, 0))
    shadows.keep(if is_finished { finished(stairs, throw) } else { started(stairs, throw) }, course)
    expect courses.map(it => shadows.on(it)?.throw.arch else 0) == arches
  }
}
