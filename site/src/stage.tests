import test_tabs { BrowserTab, css, wait }
import ./helpers {
  badge_drop, blue, color_in_hall, let_go, open_game, play_throw, red, top_step_view, wide_view,
}
import ./houses { House }
import ./run { finished, throw_of }
import ./walk { Footfall }

with test_tabs

// The near side of a level coil is drawn this far below its center.
const bow = 1.8

fn is_blue(color: (Int, Int, Int)) -> Bool { color.2 > color.0 + 50 and color.2 > color.1 }
fn is_red(color: (Int, Int, Int)) -> Bool { color.0 > 2 * color.1 and color.0 > 2 * color.2 }

test "the standing spring is as tall as its length makes it, with its blue end up" {
  tab = open_game()
  close = top_step_view(tab)

  // 60 coils stand 13 cm high, and 28 stand 6.3.
  for (length, top) in [(60, 13.0), (28, 6.3)] {
    tab.type("Length", "{length}")
    wait(200ms)
    expect is_blue(color_in_hall(tab, close, vector(-10.0, top - bow - 0.3)))
    expect is_blue(color_in_hall(tab, close, vector(-12.0, 11.0))) == (length == 60)
    expect is_red(color_in_hall(tab, close, vector(-10.0, 0.3 - bow)))
  }
}

test "books and slippers are painted on the steps where the spring meets them" {
  tab = open_game()
  tab.click("Moving day")
  wait(3s)
  wide = wide_view(tab, House.moving_day.stairs())

  // Step 4 runs from 75 across and is 88 down, and step 9 runs from 195 and is 195 down.
  expect color_in_hall(tab, wide, vector(82.0, -86.0)) == (253, 238, 230)
  expect color_in_hall(tab, wide, vector(197.8, -196.0)) == (63, 122, 69)
}

test "winding back moves the spring in the picture, and takes away the later footfalls" {
  set_time_limit(2m)
  tab = open_game()
  _ = let_go(tab)
  wait(3s)
  run = finished(House.first_flight.stairs(), House.first_flight.hint())
  wide = wide_view(tab, House.first_flight.stairs())
  top_of_pile = run.frames[run.last_frame()].head().center - vector(0.0, bow + 0.3)
  fifth_badge = vector(run.walk.footfalls[5].contact.x + 2.5, -100.0 - badge_drop)
  expect is_blue(color_in_hall(tab, wide, top_of_pile))
  expect color_in_hall(tab, wide, fifth_badge) == blue

  tab.type("Moment", "60")
  wait(200ms)
  expect not is_blue(color_in_hall(tab, wide, top_of_pile))
  expect color_in_hall(tab, wide, fifth_badge) != blue
}

// What's painted below a footfall. A stride's badge is solid, and a hop's is long and hollow.
fn badge_below(tab: BrowserTab, wide: Camera, footfall: Footfall) -> Text {
  center = vector(footfall.contact.x, F64(footfall.contact.surface.height) - badge_drop)
  size = max(3.4, 8.0 / wide.scale)
  [inner, middle, outer] = [0.75, 1.4, 1.73].map(
    share => color_in_hall(tab, wide, center - vector(size * share, 0.0))
  ) else panic("there are three")

  if inner == blue { return "blue stride" }
  if inner == red { return "red stride" }
  if middle.1 < 200 { return "none" }
  if is_blue(outer) { "blue hop" } else if is_red(outer) { "red hop" } else { "none" }
}

test "a hop has a badge of its own, which appears at its moment, on a phone too" {
  set_time_limit(2m)
  tab = open_game()
  tab.resize(each(1280, 360), 800)
  throw = throw_of(60, 4, 53, 71)
  _ = play_throw(tab, throw, on: :library)
  wait(3s)
  footfalls = finished(House.library.stairs(), throw).walk.footfalls[1..]
  wide = wide_view(tab, House.library.stairs())
  badges = ["blue stride", "red stride", "red hop", "blue stride", "red stride", "red hop"]
  for footfall in footfalls {
    expect tab.count(css(".tick[x1='{footfall.contact.frame}']")) == 1
  }

  // These frames are at 6.9 s, 2.5 s and 3.0 s.
  for (frame, shown) in [(414, 6), (150, 2), (180, 3)] {
    tab.type("Moment", "{frame}")
    wait(200ms)
    expect footfalls.map(it => badge_below(tab, wide, it))
      == List<Text>.filled_by(6, i => if i < shown { badges[i] } else { "none" })
  }
}

test "an end that trails onto a step that the other skipped leaves its mark there, at its moment" {
  set_time_limit(2m)
  tab = open_game()
  throw = throw_of(60, 3, 74, 93)
  _ = play_throw(tab, throw, on: :bedtime)
  wait(3s)
  expect tab.texts(css(".footfalls .stride")) == ["1", "2", "3"]

  // The red end strides to step 3, and then the blue end comes down on step 2, which is 41 down.
  contacts = finished(House.bedtime.stairs(), throw).walk.contacts
  landing = contacts.first_where(it => it.surface.step == 2) else panic("it missed step 2")
  expect landing.touch == :landing(:head) and landing.frame == 153
  wide = wide_view(tab, House.bedtime.stairs())
  for (frame, is_marked) in [(400, true), (152, false), (153, true)] {
    tab.type("Moment", "{frame}")
    wait(200ms)
    expect is_blue(color_in_hall(tab, wide, vector(landing.x, -41.0 - badge_drop))) == is_marked
  }
}
