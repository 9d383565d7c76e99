// Reads the flag's label back from the canvas, and checks that a player can see all of it.
import page { Rect }
import test_tabs { BoundingBox, BrowserTab, css, wait }
import ./camera { Camera }
import ./clearance
import ./helpers {
  badge_drop, let_go, open_game, open_your_stairs, play_throw, save_layout, stage_size, wide_view,
}
import ./houses { House }
import ./layout { two_flights }
import ./plane { Vector, vector }
import ./run { Run, finished, throw_of }

with test_tabs

fn is_flag(tab: BrowserTab, x: F64, y: F64) -> Bool {
  color = tab.color_at(css("canvas"), x, y)
  (color.r, color.g, color.b) is (138, 90, 0) | (142, 36, 112)
}

// Every few pixels within `reach` of `middle`, as far as the canvas goes.
fn samples(middle: F64, reach: Int, every_few: Int, end: F64) -> List<F64> {
  List
    .filled_by(2 * reach / every_few, i => middle + F64(i * every_few - reach))
    .filter(it => 0.0 <= it < end)
}

// The part of the label that's on the canvas. It's found by looking along the side of the pole.
fn painted_label(tab: BrowserTab, foot: Vector) -> BoundingBox {
  size = stage_size(tab)
  ys = samples(foot.y, 210, 3, size.y)
    .filter(y => (y - foot.y).abs() > 8.0 and is_flag(tab, foot.x + 3.0, y))
  (top, bottom) = (ys.first() else panic("there's no label"), ys[ys.size - 1])
  xs = samples(foot.x, 200, 5, size.x).filter(x => is_flag(tab, x, top + 1.0))
  canvas = tab.bounding_box(css("canvas"))
  BoundingBox {
    x: canvas.x + xs[0],
    y: canvas.y + top,
    width: xs[xs.size - 1] - xs[0],
    height: bottom - top,
  }
}

fn expect_flag_in_sight(tab: BrowserTab, view_of: Camera, run: Run) {
  began = run.walk.verdict().contact()
  foot = view_of.to_pixels(vector(began.x, F64(began.surface.height)))
  expect is_flag(tab, foot.x, foot.y)

  // A label is 26 by at least 180, of which the samples and the round corners lose a little.
  label = painted_label(tab, foot)
  expect label.height > 20.0 and label.width > 160.0
  for cover in tab.bounding_boxes(css(".verdict, .zoom")) {
    expect not cover.overlaps(label) and not cover.overlaps(dot_at(tab, foot))
  }

  // Nor does the label hide a footfall's badge.
  for footfall in run.walk.footfalls[1..] {
    badge = vector(footfall.contact.x, F64(footfall.contact.surface.height) - badge_drop)
    expect not label.overlaps(dot_at(tab, view_of.to_pixels(badge)))
  }
}

fn dot_at(tab: BrowserTab, pixel: Vector) -> BoundingBox {
  canvas = tab.bounding_box(css("canvas"))
  BoundingBox {
    x: canvas.x + pixel.x - 5.0,
    y: canvas.y + pixel.y - 5.0,
    width: 10.0,
    height: 10.0,
  }
}

test "the flag isn't cut off by the top of the picture, or hidden by the verdict or a button" {
  set_time_limit(2m)
  (house, throw, width, height) = each(
    (House.moving_day, throw_of(44, 5, 20, 45), 800, 360),
    (House.moving_day, throw_of(44, 5, 20, 45), 360, 700),
    (House.first_flight, throw_of(44, 5, 80, 100), 1024, 768),
  )
  tab = open_game()
  tab.resize(width, height)
  _ = play_throw(tab, throw, on: house)
  wait(3s)
  run = finished(house.stairs(), throw)
  expect_flag_in_sight(tab, wide_view(tab, house.stairs(), run: run), run)
}

const windows: List<(Int, Int)> = [
  (360, 700), (800, 360), (900, 600), (900, 700), (1024, 768), (1130, 650), (1366, 650),
  (1280, 800),
]

fn close_view(tab: BrowserTab, run: Run) -> Camera {
  coils = run.frames[run.walk.verdict().contact().frame].coils
  middle = vector(coils.sum(it => it.center.x), coils.sum(it => it.center.y)) / F64(coils.size)
  camera.close_on(middle, stage_size(tab))
}

// They're on the top step, near it, halfway down and at the bottom.
test "wherever a miss begins, its flag is in sight in any window, far off and close up" {
  set_time_limit(4m)
  (house, throw) = each(
    (House.cellar, throw_of(44, 5, 20, 45)),
    (House.first_flight, throw_of(44, 5, 80, 100)),
    (House.library, throw_of(46, 6, 72, 40)),
    (House.bedtime, throw_of(58, 3, 72, 56)),
    (House.library, throw_of(36, 5, 89, 60)),
  )
  tab = open_game()
  _ = play_throw(tab, throw, on: house)
  wait(3s)
  run = finished(house.stairs(), throw)
  for is_close in [false, true] {
    if is_close {
      tab.click("Show where it began")
      wait(6s)
    }

    for (width, height) in windows {
      tab.resize(width, height)
      wait(200ms)
      view_of = if is_close {
        close_view(tab, run)
      } else {
        wide_view(tab, house.stairs(), run: run)
      }

      expect_flag_in_sight(tab, view_of, run)
    }
  }
}

// After two earlier misses, the card has the hint's link as well as the doormat's sentence. These
// tumbles begin just below it, and the last has a headline of two lines.
test "the tallest card doesn't hide the flag" {
  set_time_limit(4m)
  (house, throw) = each(
    (House.first_flight, throw_of(59, 9, 80, 51)),
    (House.moving_day, throw_of(52, 6, 74, 62)),
    (House.moving_day, throw_of(54, 7, 92, 89)),
  )
  tab = open_game()
  tab.click(house.title)
  tab.type("Arch", "20")
  for _ in 0..2 { _ = let_go(tab) }
  _ = play_throw(tab, throw, on: house)
  wait(3s)
  run = finished(house.stairs(), throw)
  expect tab.has_text(css(".account"), "It ended up standing on the doormat")
  expect tab.is_visible("Set up a throw that works")
  for (width, height) in windows {
    tab.resize(width, height)
    wait(200ms)
    expect_flag_in_sight(tab, wide_view(tab, house.stairs(), run: run), run)
  }
}

// The first bulges out under the card, and the second is so tall that it starts under the button.
test "on Your stairs, the picture backs away to keep the flag in sight" {
  set_time_limit(4m)
  (layout, throw) = each(
    (two_flights(6, (14, 28), 6, (28, 22)), throw_of(60, 8, 85, 60)),
    (two_flights(6, (28, 22), 6, (28, 22)), throw_of(44, 5, 20, 45)),
  )
  tab = open_your_stairs()
  save_layout(tab, layout)
  _ = play_throw(tab, throw)
  run = finished(layout, throw)
  for (width, height) in [(360, 700), (800, 360), (1130, 650)] {
    tab.resize(width, height)
    wait(3s)
    canvas = tab.bounding_box(css("canvas"))
    covers = tab.bounding_boxes(css(".verdict, .zoom")).map(it => Rect {
      x: it.x - canvas.x,
      y: it.y - canvas.y,
      width: it.width,
      height: it.height,
    })

    wide = wide_view(tab, layout, run: run)
    expect_flag_in_sight(tab, clearance.back_away(wide, covers, layout), run)
  }
}

test "the tip on the spring is whole, and clear of the button, on the tallest layout" {
  set_time_limit(2m)
  tab = open_your_stairs()
  save_layout(tab, two_flights(6, (28, 22), 6, (28, 22)))
  for (width, height) in [(360, 700), (1280, 800)] {
    tab.resize(width, height)
    wait(3s)
    (tip, canvas) = (tab.bounding_box(css(".tip")), tab.bounding_box(css("canvas")))
    expect tip.x >= canvas.x
      and tip.y >= canvas.y
      and not tip.overlaps(tab.bounding_box(css(".zoom")))
  }
}
