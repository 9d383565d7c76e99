// Reads the flag's label back from the canvas, and checks that a player can see all of it.
import test_tabs { BoundingBox, BrowserTab, css, wait }
import ./camera { Camera }
import ./hand { Throw }
import ./helpers { let_go, open_game, set_sliders, stage_size }
import ./houses { House }
import ./plane { Vector, vector }
import ./run { Run, finished, throw_of }

with test_tabs

fn is_flag(tab: BrowserTab, x: F64, y: F64) -> Bool {
  color = tab.color_at(css("canvas"), x, y)
  (color.r, color.g, color.b) is (138, 90, 0) | (142, 36, 112)
}

// Every few pixels within `reach` of `middle`, as far as the canvas goes.
fn samples(middle: F64, reach: Int, every_few: Int, end: F64) -> List<F64> {
  List
    .filled_by(2 * reach / every_few, i => middle + F64(i * every_few - reach))
    .filter(it => 0.0 <= it < end)
}

// The part of the label that's on the canvas. It's found by looking along the side of the pole.
fn painted_label(tab: BrowserTab, foot: Vector) -> BoundingBox {
  size = stage_size(tab)
  ys = samples(foot.y, 210, 3, size.y)
    .filter(y => (y - foot.y).abs() > 8.0 and is_flag(tab, foot.x + 3.0, y))
  (top, bottom) = (ys.first() else panic("there's no label"), ys[ys.size - 1])
  xs = samples(foot.x, 200, 5, size.x).filter(x => is_flag(tab, x, top + 1.0))
  canvas = tab.bounding_box(css("canvas"))
  BoundingBox {
    x: canvas.x + xs[0],
    y: canvas.y + top,
    width: xs[xs.size - 1] - xs[0],
    height: bottom - top,
  }
}

fn expect_flag_in_sight(tab: BrowserTab, view_of: Camera, run: Run) {
  began = run.walk.verdict().contact()
  foot = view_of.to_pixels(vector(began.x, F64(began.surface.height)))
  expect is_flag(tab, foot.x, foot.y)

  // A label is 26 by at least 180, of which the samples and the round corners lose a little.
  label = painted_label(tab, foot)
  expect label.height > 20.0 and label.width > 160.0
  for cover in tab.bounding_boxes(css(".verdict, .zoom")) { expect not cover.overlaps(label) }
}

fn miss(tab: BrowserTab, house: House, throw: Throw) -> Run {
  tab.click(house.title)
  set_sliders(tab, throw.design.length, throw.design.stiffness, throw.arch, throw.flick)
  _ = let_go(tab)
  wait(3s)
  finished(house.stairs(), throw)
}

fn wide_view(tab: BrowserTab, house: House, run: Run) -> Camera {
  camera.whole(house.stairs(), run.coils_at(F64(run.last_frame())), stage_size(tab))
}

test "the flag isn't cut off by the top of the picture, or hidden by the verdict or a button" {
  set_time_limit(2m)
  (house, throw, width, height) = each(
    (House.moving_day, throw_of(44, 5, 20, 45), 800, 360),
    (House.moving_day, throw_of(44, 5, 20, 45), 360, 700),
    (House.first_flight, throw_of(44, 5, 80, 100), 1024, 768),
  )
  tab = open_game()
  tab.resize(width, height)
  run = miss(tab, house, throw)
  expect_flag_in_sight(tab, wide_view(tab, house, run), run)
}
