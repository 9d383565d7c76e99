import test_tabs { BrowserTab, css, open_blank_tab, wait }
import ./helpers { let_go, open_game, sliders, top_step_view, verdict, wide_view }
import ./houses { House }
import ./plane { Vector, vector }

with test_tabs

const untouched: List<Text> = ["44 coils", "5 of 10", "80%", "45%"]

type Pointer = mouse | finger

// The pixel of the canvas where a drag from the top of the standing spring has made an arch. Each
// percent of that is 0.36 cm to the right.
fn pixel(tab: BrowserTab, arch: F64) -> Vector {
  top_step_view(tab).to_pixels(vector(-8.4 + 0.36 * arch, 10.0))
}

fn move_to(tab: BrowserTab, arch: F64, pointer: Pointer = :mouse) {
  at = pixel(tab, arch)
  match pointer {
    :mouse => tab.point_at(css(".overlay"), at.x, at.y)
    :finger => tab.finger_move(css(".overlay"), at.x, at.y)
  }
}

fn take_hold(tab: BrowserTab, pointer: Pointer = :mouse) {
  at = pixel(tab, 0.0)
  if pointer == :finger { return tab.finger_down(css(".overlay"), at.x, at.y) }
  move_to(tab, 0.0)
  tab.pointer_down()
}

// Takes the spring to an arch, and rests there.
fn drag_over(tab: BrowserTab, arch: F64) {
  take_hold(tab)
  move_to(tab, arch)
  wait(1s)
}

// Goes from one arch to another at an even speed.
fn swipe(tab: BrowserTab, from: F64, to: F64, time: Duration, pointer: Pointer = :mouse) {
  for i in 1..=4 {
    wait(time / 4)
    move_to(tab, from + (to - from) * F64(i) / 4.0, pointer: pointer)
  }
}

// Gives the arch and the flick that are then on the sliders.
fn lift(tab: BrowserTab, pointer: Pointer = :mouse) -> (Int, Int) {
  if pointer == :finger { tab.finger_up() } else { tab.pointer_up() }
  [arch, flick] =
    ["Arch", "Flick"].filter_map(name => tab.value(name).to_int()) else panic("they aren't numbers")
  (arch, flick)
}

test "arching the top over and flicking it throws the spring, and sets the sliders" {
  set_time_limit(2m)
  tab = open_game()
  tab.type("Arch", "20")
  tab.type("Flick", "0")
  drag_over(tab, 80.0 - 15.8 / 0.36)

  // 15.8 cm in the last 90 ms is 45% of a full flick.
  move_to(tab, 80.0)
  expect tab.is_visible("Arch 80%")
  tab.pointer_up()
  expect sliders(tab)[2..] == ["80%", "45%"]
  expect verdict(tab) == "Standing on the doormat!"
}

test "a small arch that's let go without a flick stalls on the top step" {
  tab = open_game()
  drag_over(tab, 30.0)
  tab.pointer_up()
  expect sliders(tab)[2..] == ["30%", "0%"]
  expect verdict(tab) == "Stalled on the top step"
}

test "a drag that's taken back, or ended by Escape, throws nothing" {
  tab = open_game()
  drag_over(tab, 55.0)
  if each(true, false) { move_to(tab, 0.0) } else { tab.press("escape") }
  tab.pointer_up()
  wait(1s)
  expect tab.is_visible("Drag the top over, and flick") and sliders(tab) == untouched
}

test "a second finger doesn't take over, and a touch that's canceled throws nothing" {
  tab = open_blank_tab()
  tab.add_touch_screen()
  tab.visit("/")
  wait(200ms)
  (start, half) = (pixel(tab, 0.0), pixel(tab, 50.0))
  take_hold(tab, pointer: :finger)
  tab.finger_down(css(".overlay"), start.x - 20.0, start.y, finger: 2)
  move_to(tab, 50.0, pointer: :finger)
  tab.finger_move(css(".overlay"), half.x + 90.0, half.y, finger: 2)
  tab.finger_up(finger: 2)
  expect tab.is_visible("Arch 50%")
  tab.cancel_touch()
  expect tab.is_visible("Drag the top over, and flick") and sliders(tab) == untouched
}

test "a press that doesn't move throws nothing, while the camera draws back" {
  tab = open_game()
  tab.click("Cellar")
  tab.hover(css(".handle"))
  tab.pointer_down()
  wait(1s)
  tab.pointer_up()
  wait(200ms)
  expect sliders(tab) == untouched and tab.is_disabled("Back to the top")
}

type Zoom = new_staircase | try_again | key_in_mid_drag

// Each of these goes between the close view of the top step and the whole of the stairs.
fn begin_zoom(tab: BrowserTab, zoom: Zoom) {
  match zoom {
    :new_staircase => tab.click("Cellar")
    :try_again => {
      tab.type("Arch", "20")
      _ = let_go(tab)
      wait(3s)
      tab.click("Try again")
    }
    :key_in_mid_drag => {}
  }
}

test "whatever the camera does, only the pointer's own movement makes the throw" {
  set_time_limit(2m)
  (zoom, delay, pull) = (each(Zoom.all), each(100ms, 500ms), each(40.0, 70.0))
  tab = open_game()
  begin_zoom(tab, zoom)
  wait(delay)
  (handle, stage) = (tab.bounding_box(css(".handle")), tab.bounding_box(css(".overlay")))
  x = handle.x + handle.width / 2.0 - stage.x
  y = handle.y + handle.height / 2.0 - stage.y
  tab.point_at(css(".overlay"), x, y)
  tab.pointer_down()
  if zoom == :key_in_mid_drag { tab.press("w") }
  wait(200ms)
  tab.point_at(css(".overlay"), x + pull, y)
  shown = tab.texts(css(".tip"))
  wait(1s)
  tab.pointer_up()
  [_, _, arch, flick] = sliders(tab) else panic("there are four sliders")
  expect shown == ["Arch {arch}"] and flick == "0%"

  // A full arch is 36 cm, at some scale that the camera has passed through.
  percent = arch.strip_suffix("%")?.to_float() else panic("it isn't a percent")
  closest = top_step_view(tab).scale
  widest = wide_view(tab, House.cellar.stairs()).scale
  expect (pull / closest / 0.36).round() <= percent <= (pull / widest / 0.36).round()
}

test "a swipe throws the arch that the tip shows, and a quicker one has a harder flick" {
  set_time_limit(4m)
  (pause, pointer) = (each(300ms, 0ms), each(Pointer.all))
  tab = open_game()
  var flicks = List<Int>()
  for time in [600ms, 300ms, 160ms, 80ms] {
    tab.type("Arch", "20")
    wait(1s)
    take_hold(tab, pointer: pointer)
    wait(pause)
    swipe(tab, 0.0, 80.0, time, pointer: pointer)
    expect tab.is_visible("Arch 80%")
    (arch, flick) = lift(tab, pointer: pointer)
    expect arch == 80 and flick > (flicks.last() else 0)
    flicks.push(flick)
  }

  _ = verdict(tab)
  tab.click("Your tries (1)")
  expect tab.texts(css("tbody td:nth-child(4)")) == ["80"]
}

test "a flick that carries on to the right adds to the arch, up to 100" {
  set_time_limit(2m)
  (held_at, let_go_at, thrown) = each((75.0, 75.0, 75), (60.0, 90.0, 90), (60.0, 180.0, 100))
  tab = open_game()
  drag_over(tab, held_at)
  swipe(tab, held_at, let_go_at, 80ms)
  expect tab.is_visible("Arch {thrown}%")
  (arch, flick) = lift(tab)
  expect arch == thrown and (flick > 0) == (let_go_at > held_at)
}

test "letting go at an arch of 5 makes no walk and no try" {
  tab = open_game()
  take_hold(tab)
  swipe(tab, 0.0, 5.0, 80ms)
  expect tab.is_visible("Arch 5%")
  tab.pointer_up()
  wait(2s)
  expect sliders(tab) == untouched and tab.is_disabled("Back to the top")
  expect tab.is_visible("Your tries (0)")
}
