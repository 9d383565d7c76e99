import json
import test_tabs { BrowserTab, becomes_true, css, open_blank_tab, open_tab, wait }
import ./camera { Camera }
import ./draft { Draft }
import ./hand { Throw }
import ./houses { House }
import ./layout { Layout }
import ./plane { Vector, vector }
import ./run { Run }
import ./stairs { Staircase }

// A low frame rate makes a whole walk quick to play.
pub fn open_game() -> BrowserTab {
  tab = open_tab("/")
  tab.set_frame_rate(10)
  wait(200ms)
  tab
}

pub fn open_touch_screen(width: Int, height: Int) -> BrowserTab {
  tab = open_blank_tab()
  tab.add_touch_screen()
  tab.resize(width, height)
  tab.visit("/")
  tab.set_frame_rate(10)
  wait(200ms)
  tab
}

pub fn open_your_stairs() -> BrowserTab {
  tab = open_game()
  tab.click("Your stairs")
  tab
}

pub fn edit_your_stairs(tab: BrowserTab) {
  tab.click("Your stairs")
  tab.click("Edit stairs")
}

pub fn open_editor() -> BrowserTab {
  tab = open_game()
  edit_your_stairs(tab)
  tab
}

// Each step and then the bottom, as the open editor shows them.
pub fn layout_shown(tab: BrowserTab) -> List<Text> {
  var shown = List<Text>()
  for number in 1..=tab.count(css("[name=step]")) {
    tab.click("Step {number}")
    clutter = tab.texts(css("label:has([name=clutter]:checked)"))[0]
    lengths = "{tab.value("Rise")} {tab.value("Tread")}"
    shown.push(if clutter == "Nothing" { lengths } else { "{lengths} {clutter}" })
  }

  shown + ["{tab.value("Last rise")} {tab.value("Doormat")}"]
}

pub const first_layout: List<Text> = ["20 24", "20 24", "20 24", "20 24", "20 24", "20 44"]

// Saves a layout as another window would.
pub fn save_layout(tab: BrowserTab, layout: Layout) {
  tab.store(:local, "your_stairs", json.encode(Draft { layout }))
  wait(200ms)
}

pub fn ticked(tab: BrowserTab) -> List<Text> { tab.texts(css("[role=tab]:has(.done)")) }

pub fn set_sliders(tab: BrowserTab, throw: Throw) {
  tab.type("Length", "{throw.design.length}")
  tab.type("Stiffness", "{throw.design.stiffness}")
  tab.type("Arch", "{throw.arch}")
  tab.type("Flick", "{throw.flick}")
}

// The pixel of a slider where its thumb is at a setting.
pub fn thumb_at(tab: BrowserTab, name: Str, setting: Int) -> Vector {
  [least, most] = ["min", "max"].filter_map(end => tab.attribute(name, end)?.to_float())
    else panic("it isn't a slider")
  box = tab.bounding_box(name)
  vector(8.0 + (box.width - 16.0) * (F64(setting) - least) / (most - least), box.height / 2.0)
}

pub fn touch_thumb(tab: BrowserTab, name: Str, finger: Int = 1) {
  at = thumb_at(tab, name, tab.value(name).to_int() else panic("it isn't a number"))
  tab.finger_down(name, at.x, at.y, finger: finger)
}

pub fn move_thumb(tab: BrowserTab, name: Str, setting: Int, finger: Int = 1) {
  at = thumb_at(tab, name, setting)
  tab.finger_move(name, at.x, at.y, finger: finger)
}

pub fn sliders(tab: BrowserTab) -> List<Text> { tab.texts(css(".controls .slider b")) }

// Waits for the walk to end, and gives the headline.
pub fn verdict(tab: BrowserTab) -> Text {
  expect becomes_true(25s, () => tab.count(css(".verdict")) == 1)
  tab.texts(css(".verdict h2"))[0]
}

pub fn let_go(tab: BrowserTab) -> Text {
  tab.click("Let go")
  verdict(tab)
}

// Plays a throw until its card shows, and gives the headline. With `on`, it goes to that tab first.
pub fn play_throw(tab: BrowserTab, throw: Throw, on: House? = none) -> Text {
  if on is some(house) { tab.click(house.title) }
  set_sliders(tab, throw)
  let_go(tab)
}

pub fn stage_size(tab: BrowserTab) -> Vector {
  box = tab.bounding_box(css("canvas"))
  vector(box.width.round(), box.height.round())
}

// Where the camera comes to rest on the whole staircase. It takes in the end of a `run` too.
pub fn wide_view(tab: BrowserTab, stairs: Staircase, run: Run? = none) -> Camera {
  coils = if run is some(it) { it.coils_at(F64(it.last_frame())) } else { [] }
  camera.whole(stairs, coils, stage_size(tab))
}

// Where the camera comes to rest close up, before a throw.
pub fn top_step_view(tab: BrowserTab) -> Camera {
  camera.close_on(vector(-6.0, 4.0), stage_size(tab))
}

// How far a badge hangs below its footfall, and the color of each end's marks. These are the tests'
// own numbers, so that a slip in the painting can't change them too.
pub const badge_drop = 12.6
pub const red = (216, 67, 47)
pub const blue = (47, 111, 222)

// The color that's painted at a point of the hall.
pub fn color_in_hall(tab: BrowserTab, camera: Camera, point: Vector) -> (Int, Int, Int) {
  pixel = camera.to_pixels(point)
  color = tab.color_at(css("canvas"), pixel.x, pixel.y)
  (color.r, color.g, color.b)
}
