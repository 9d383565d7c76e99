import ./houses { House }
import ./stairs { Material }

// The steps are 20 high, and whatever is above a step lies on it.
fn ledge(height: Int, material: Material = :wood) -> Surface {
  Surface { left: 0, right: 24, height, material, step: (-height).ceil_div(20) }
}

// The contacts' frames count from 1, so a frame says which of them a footfall or a verdict names.
fn walk_of(touches: [(Touch, Surface)]) -> Walk {
  var walk = Walk(ledge(0), -8.0)
  for i, (touch, surface) in touches {
    walk.record(Contact { touch, surface, x: 8.0, frame: i + 1 })
  }

  walk
}

fn head(height: Int, material: Material = :wood) -> (Touch, Surface) {
  (:landing(:head), ledge(height, material: material))
}

fn tail(height: Int, material: Material = :wood) -> (Touch, Surface) {
  (:landing(:tail), ledge(height, material: material))
}

fn stride_frames(touches: [(Touch, Surface)]) -> List<Int> {
  walk_of(touches).footfalls.filter(it => it.gait is :stride(_)).map(it => it.contact.frame)
}

// The frame and the gait of each footfall after the start.
fn gaits(touches: [(Touch, Surface)]) -> List<(Int, Gait)> {
  walk_of(touches).footfalls[1..].map(it => (it.contact.frame, it.gait))
}

fn call_of(touches: [(Touch, Surface)]) -> Text {
  match walk_of(touches).verdict() {
    :home(contact) => "home at {contact.frame}"
    :stall(contact) => "stall at {contact.frame}"
    :tumble(contact) => "tumble at {contact.frame}"
  }
}

test "a stride is the opposite end landing lower" {
  expect stride_frames([head(-20), tail(-40), head(-41)]) == [1, 2, 3]
}

test "a bounce, a level landing and a landing higher up aren't strides" {
  expect stride_frames([head(-20), head(-20), tail(-20), tail(-17), tail(-40)]) == [1, 5]
}

test "a hop to a lower step on the same end isn't a stride" {
  expect stride_frames([head(-20), head(-40), tail(-60)]) == [1, 3]
}

test "hops are footfalls, and the strides' numbers pass over them" {
  expect gaits([tail(-20), head(-40), head(-60), head(-100), tail(-120)])
    == [(1, :hop), (2, :stride(1)), (3, :hop), (4, :hop), (5, :stride(2))]
}

test "an end that bounces, or settles lower on the same step, has made one footfall" {
  expect gaits([head(-17), head(-17), head(-20)]) == [(1, :stride(1))]
  expect gaits([head(-20), head(-38, material: :doormat), head(-40)])
    == [(1, :stride(1)), (2, :hop)]
}

test "an end that trails onto a skipped step is marked once, and is neither a stride nor a hop" {
  expect gaits([head(-20), tail(-60), head(-40), head(-80)])
    == [(1, :stride(1)), (2, :stride(2)), (4, :stride(3))]
  bouncing = walk_of([head(-20), tail(-60), head(-20), head(-37), head(-40), head(-60)])
  expect bouncing.trailings.map(it => it.frame) == [4]
  expect walk_of([tail(-60), (:crash(:side), ledge(-60)), head(-40)]).trailings.is_empty()
}

test "once an end slips off a book, the other has to land below the step" {
  expect stride_frames([head(-17, material: :book), head(-20), tail(-20)]) == [1]
}

test "nothing counts after a tumble" {
  expect stride_frames([head(-20), (:crash(:side), ledge(-20)), tail(-40)]) == [1]
  expect gaits([head(-20), (:crash(:fall), ledge(-40)), head(-40)]) == [(1, :stride(1))]
}

// The claims go by heights, and this goes by the steps of real staircases.
test "until a tumble, each lower step that an end lands on has a footfall" (
  house: House,
  landings: List<(End, u8)>,
) {
  surfaces = house.stairs().surfaces()
  var walk = Walk(surfaces[0], -8.0), lowest_step = 0
  for i, (end, pick) in landings {
    surface = surfaces[Int(pick) % surfaces.size]
    walk.record(Contact { touch: :landing(end), surface, x: 8.0, frame: i + 1 })
    lowest_step = max(lowest_step, surface.step)
    expect walk.last_footfall().contact.surface.step == lowest_step
  }
}

test "standing on the doormat is the only way home" {
  doormat = ledge(-38, material: :doormat)
  arrival = [head(-20), tail(-38, material: :doormat)]
  expect call_of(arrival + [(:standing, doormat)]) == "home at 3"
  expect call_of(arrival) == "stall at 2"
  expect call_of(arrival + [head(-38, material: :doormat)]) == "stall at 2"
  expect call_of(arrival + [head(-40), (:standing, ledge(-40))]) == "stall at 3"
}

test "a spring that never leaves the top step stalls there" {
  expect call_of([]) == "stall at 0"
  expect call_of([(:standing, ledge(0))]) == "stall at 0"
}

test "a stall begins where the spring first got that low, however it bounces afterward" {
  expect call_of([head(-20), head(-20), tail(-20), tail(-17)]) == "stall at 1"
}

test "a tumble begins at the first fall, even if it ends upright on the doormat" {
  falls: List<(Touch, Surface)> = [
    head(-20), (:crash(:fall), ledge(-20)), (:crash(:side), ledge(-40)),
  ]
  expect call_of(falls + [(:standing, ledge(-58, material: :doormat))]) == "tumble at 2"
}
