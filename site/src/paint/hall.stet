// The hall around the stairs. Nothing here touches the spring.
import ./brush { Pen, depth, disc, line, oval, panel, polygon }
import ./clutter
import ./picking
import ./staircase { beyond, far, height_along, near, rail_over }
import ../camera { Camera }
import ../course { Course }
import ../plane { Vector, vector }
import ../stairs { Surface, above_floor, floor_of }

table Decor | wall: Str | stripe: Str | paneling: Str | door: Str {
  sunny     | "#f6e7c6" | "#f1deb6"   | "#35595c"     | "#c4523f"
  sage      | "#dde6cf" | "#d3dec2"   | "#5a3a33"     | "#2f6f73"
  stone     | "#d9dadd" | "#cfd1d6"   | "#3b414d"     | "#7d4c26"
  rose      | "#f7dfd3" | "#f2d3c5"   | "#4f6144"     | "#d99a2b"
  dusk      | "#d8d6ee" | "#cdcae7"   | "#373563"     | "#b8577c"
  sky       | "#d8e9ee" | "#cce1e8"   | "#6a4630"     | "#33619e"
  mint      | "#dcefe4" | "#cfe7da"   | "#573a56"     | "#d9772f"
}

table decor_of(course: Course) -> Decor {
  :house(:first_flight) => :sunny
  :house(:library)      => :sage
  :house(:cellar)       => :stone
  :house(:cottage)      => :rose
  :house(:bedtime)      => :dusk
  :house(:moving_day)   => :sky
  :own(_)               => :mint
}

const usual_picture_place = vector(88.0, 0.0)
const picture_size = vector(30.0, 23.0)
const door_size = vector(66.0, 134.0)

// The bare wall that's left round the picture.
const picture_margin = 6.0

pub fn paint(pen: Pen, camera: Camera, course: Course, picked: Int?) {
  decor = decor_of(course)
  stairs = course.stairs()
  treads = stairs.treads()
  skirting = skirting_below(treads)
  picture_at = if course.needs_fitting() { picture_place(treads) } else { usual_picture_place }
  (left_edge, right_edge) = (camera.to_hall(vector(0.0, 0.0)).x, camera.to_hall(camera.size).x)

  paint_wall(pen, decor, skirting.y, left_edge, right_edge)
  paint_picture(pen, picture_at, decor)
  paint_door(pen, door_place(treads), decor)
  staircase.paint(pen, treads, decor.paneling, left_edge)
  paint_moldings(pen, treads)
  if picked is some(step) { picking.paint(pen, stairs, step) }
  paint_plant(pen, skirting + vector(100.0, -2.0))
  paint_cat(pen, vector(-47.0, 0.0) + depth * 10.0)
  clutter.paint(pen, stairs.surfaces(), treads)
}

// Where the stairs, the floor and the wall all meet.
fn skirting_below(treads: [Surface]) -> Vector {
  floor = floor_of(treads)
  vector(F64(floor.left), F64(floor.height)) + depth * far
}

fn door_place(treads: [Surface]) -> Vector { skirting_below(treads) + vector(8.0, 0.0) }

// The picture moves along until the rail passes below it. If the door is there, as it is at the
// foot of a short staircase, the picture hangs beyond that, over the plant.
fn picture_place(treads: [Surface]) -> Vector {
  (rail, door) = (rail_over(treads), door_place(treads))
  var place = usual_picture_place
  while height_along(rail, place.x) > place.y - picture_margin { place.x += 1.0 }

  is_clear = place.x + picture_size.x + picture_margin <= door.x
    or place.y - picture_margin >= door.y + door_size.y
  if is_clear { place } else { door + vector(door_size.x + 11.0, 68.0) }
}

fn paint_wall(pen: Pen, decor: Decor, floor: F64, left_edge: F64, right_edge: F64) {
  panel(pen, decor.wall, vector(-beyond, -beyond), 2.0 * beyond, 2.0 * beyond)
  var stripe = (max(left_edge, -beyond) / 16.0).floor() * 16.0
  while stripe < min(right_edge, beyond) {
    panel(pen, decor.stripe, vector(stripe, -beyond), 6.0, 2.0 * beyond)
    stripe += 16.0
  }

  panel(pen, "#fbf5e8", vector(0.0, floor - 1.0), beyond, 9.0)
  panel(pen, "#00000014", vector(0.0, floor + 6.0), beyond, 0.5)
}

// A small landscape in a frame.
fn paint_picture(pen: Pen, at: Vector, decor: Decor) {
  panel(pen, "#00000018", at + vector(-0.8, -1.0), picture_size.x, picture_size.y)
  panel(pen, "#b98a4a", at, picture_size.x, picture_size.y, rounding: 0.6)
  panel(pen, "#fbf5e8", at + vector(1.5, 1.5), 27.0, 20.0)
  panel(pen, "#bcdde6", at + vector(4.0, 4.0), 22.0, 15.0)
  disc(pen, "#f3c65e", at + vector(20.5, 14.5), 2.3)
  hills = [
    vector(4.0, 4.0), vector(4.0, 9.0), vector(10.0, 14.0), vector(16.0, 8.0), vector(20.0, 10.5),
    vector(26.0, 6.5), vector(26.0, 4.0),
  ]
  polygon(pen, decor.paneling, hills.map(corner => at + corner))
}

fn paint_door(pen: Pen, at: Vector, decor: Decor) {
  panel(pen, "#fbf5e8", at, door_size.x, door_size.y, rounding: 1.0)
  panel(pen, decor.door, at + vector(4.0, 0.0), 58.0, 130.0)
  for x in [11.0, 36.0] {
    panel(pen, "#00000020", at + vector(x, 10.0), 19.0, 38.0, rounding: 1.0)
    panel(pen, "#00000030", at + vector(x, 72.0), 19.0, 48.0, rounding: 1.0)
    panel(pen, "#fdf3cf", at + vector(x + 1.2, 73.2), 16.6, 45.6, rounding: 0.6)
  }

  panel(pen, "#e9c067", at + vector(24.0, 57.0), 18.0, 5.0, rounding: 1.0)
  disc(pen, "#e9c067", at + vector(56.0, 60.0), 2.3)
}

// A sunken panel under each step, from the floor up.
fn paint_moldings(pen: Pen, treads: [Surface]) {
  floor = F64(floor_of(treads).height)
  for tread in above_floor(treads) {
    height = F64(tread.height) - floor - 14.0
    corner = vector(F64(tread.left) + 3.5, floor + 5.0) + depth * near
    panel(pen, "#00000020", corner, F64(tread.right - tread.left) - 7.0, height, rounding: 1.0)
  }

  panel(
    pen,
    "#00000040",
    vector(-beyond, floor - beyond) + depth * near,
    2.0 * beyond,
    beyond - 2.4,
  )
}

fn paint_plant(pen: Pen, foot: Vector) {
  for i in -3..=3 {
    lean = F64(i) * 0.3
    reach = vector(-lean.sin(), lean.cos()) * (17.0 - F64(i.abs()))
    green = if i % 2 == 0 { "#4d8a55" } else { "#3b7247" }
    oval(pen, green, foot + vector(0.0, 13.0) + reach, 2.6, reach.length(), tilt: lean)
  }

  polygon(
    pen,
    "#c06a45",
    [vector(-6.0, 0.0), vector(6.0, 0.0), vector(8.0, 15.0), vector(-8.0, 15.0)].map(
      corner => foot + corner
    ),
  )
  panel(pen, "#d17f57", foot + vector(-9.0, 13.0), 18.0, 4.0, rounding: 1.0)
}

// It sleeps through everything.
fn paint_cat(pen: Pen, foot: Vector) {
  (fur, shade) = ("#4a4650", "#37343d")
  head = foot + vector(8.0, 4.4)
  oval(pen, fur, foot + vector(-1.0, 4.8), 10.5, 5.6)
  line(
    pen,
    shade,
    2.4,
    [vector(-10.5, 3.0), vector(-9.6, 0.6), vector(-7.0, -0.3), vector(1.0, -0.3)].map(
      point => foot + point
    ),
  )
  for side in [-1.0, 1.0] {
    polygon(
      pen,
      shade,
      [vector(0.8, 3.4), vector(3.8, 6.4), vector(4.2, 1.2)].map(
        corner => head + vector(corner.x * side, corner.y)
      ),
    )
  }

  oval(pen, shade, head, 4.7, 4.0)
  for side in [-1.0, 1.0] {
    line(
      pen,
      "#f3e2b8",
      0.3,
      [vector(1.0, 0.4), vector(1.9, -0.1), vector(2.8, 0.4)].map(
        point => head + vector(point.x * side, point.y)
      ),
    )
  }

  oval(pen, "#e9a0a8", head - vector(0.0, 1.2), 0.55, 0.4)
}
