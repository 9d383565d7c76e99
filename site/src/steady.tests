// Checks that a slider stays where it is on the screen while it's used.
import test_tabs { BoundingBox, BrowserTab, becomes_true, css, wait }
import ./helpers { edit_your_stairs, let_go, move_thumb, open_touch_screen, touch_thumb, verdict }
import ./sharing { Copier, Refusing }

with test_tabs

fn expect_at(tab: BrowserTab, name: Str, place: BoundingBox) {
  wait(200ms)
  now = tab.bounding_box(name)
  drift = [now.x - place.x, now.y - place.y, now.width - place.width].filter(it => it.abs() > 2.0)
  expect drift == []
}

// Scrolls until the slider's bottom is this far down the window, or as near as the page allows.
fn scroll_slider_to(tab: BrowserTab, name: Str, bottom: F64) {
  tab.hover(name)
  box = tab.bounding_box(name)
  tab.scroll_by(name, 0.0, box.y + box.height - bottom)
  wait(200ms)
}

fn expect_still_under_finger(tab: BrowserTab, name: Str, setting: Int) {
  place = tab.bounding_box(name)
  touch_thumb(tab, name)
  expect_at(tab, name, place)
  move_thumb(tab, name, setting)
  expect_at(tab, name, place)
  expect tab.value(name) == "{setting}" and tab.count(css(".verdict, .footfalls li")) == 0
  tab.finger_up()
  expect_at(tab, name, place)
}

test "on a phone or a tablet, a slider clears the card and stays under the finger" {
  set_time_limit(4m)
  (width, height) = each((375, 667), (390, 800), (768, 1024))
  name = each("Arch", "Doormat")
  tab = open_touch_screen(width, height)
  if name == "Doormat" { edit_your_stairs(tab) }
  tab.type("Arch", "20")
  expect let_go(tab) == "Stalled on the top step"
  scroll_slider_to(tab, name, F64(height))
  expect_still_under_finger(tab, name, 60)
}

// Each has its own layout or its own way of scrolling. In the last, only the controls scroll.
const windows: List<(Int, Int)> = [(375, 667), (667, 375), (800, 1400), (1280, 560)]

// The slider is either just in sight, or as high as it can be without going behind the picture.
type Scrolled = least | most

fn scroll(tab: BrowserTab, name: Str, scrolled: Scrolled, window_height: Int) {
  if scrolled == :least { return scroll_slider_to(tab, name, F64(window_height)) }
  (picture, slider) = (tab.bounding_box(css("canvas")), tab.bounding_box(name))
  is_pinned = tab.is_visible("Done") and picture.x + picture.width > slider.x
  scroll_slider_to(tab, name, (if is_pinned { picture.height } else { 0.0 }) + 40.0)
}

// A win leaves the most to take away: the card, the footfalls and a tick. Then an edit takes the
// last walk's line too.
test "however the page is scrolled, no slider moves as it clears a win" {
  set_time_limit(4m)
  ((width, height), scrolled) = (each(windows), each(Scrolled.all))
  (is_editing, name, setting) =
    each((false, "Flick", 20), (true, "Flick", 20), (true, "Doormat", 60))
  tab = open_touch_screen(width, height)
  tab.visit("/#stairs=20.24-20.24-20.44")
  if is_editing { tab.click("Edit stairs") }
  expect let_go(tab) == "Standing on the doormat!"
  scroll(tab, name, scrolled, height)
  expect_still_under_finger(tab, name, setting)

  // The next slider is used from the keyboard.
  other = if is_editing { "Last rise" } else { "Length" }
  scroll(tab, other, scrolled, height)
  tab.focus(other)
  place = tab.bounding_box(other)
  tab.press("right")
  expect_at(tab, other, place)
}

test "a slider doesn't move as it takes away a link that wasn't copied, or goes back to its layout"
    with Copier = Refusing {} {
  set_time_limit(2m)
  (width, height) = each(windows)
  tab = open_touch_screen(width, height)
  edit_your_stairs(tab)
  tab.click("Copy link")
  expect tab.count(css("input[readonly]")) == 1
  scroll(tab, "Rise", :least, height)
  expect_still_under_finger(tab, "Rise", 28)
  for button in ["Done", "Edit stairs"] { tab.click(button) }
  scroll(tab, "Rise", :least, height)
  expect_still_under_finger(tab, "Rise", 20)
}

test "a slider doesn't move as it takes away the news of a search" {
  set_time_limit(4m)
  tab = open_touch_screen(375, 667)
  tab.click("Your stairs")
  tab.type("Arch", "20")
  for _ in 0..3 { _ = let_go(tab) }
  tab.click("Find a throw that works")
  expect becomes_true(10s, () => tab.count(css(".search-card .news")) == 1)
  scroll(tab, "Stiffness", :least, 667)
  expect_still_under_finger(tab, "Stiffness", 9)
  expect tab.count(css(".search-card")) == 0
}

test "a card that arrives doesn't move a slider that a finger is resting on" {
  set_time_limit(4m)
  ((width, height), is_editing) = (each(windows[..3]), each(false, true))
  tab = open_touch_screen(width, height)
  tab.click("Your stairs")
  if is_editing { tab.click("Edit stairs") }
  tab.type("Arch", "20")
  scroll(tab, "Stiffness", :least, height)
  tab.press("l")
  place = tab.bounding_box("Stiffness")
  touch_thumb(tab, "Stiffness")
  expect tab.count(css(".verdict")) == 0 and verdict(tab) == "Stalled on the top step"
  expect_at(tab, "Stiffness", place)
  tab.finger_up()
  expect_at(tab, "Stiffness", place)
}

test "the card's space is given back for a new walk, another tab or the editor" {
  set_time_limit(2m)
  tab = open_touch_screen(375, 667)
  tab.click("Your stairs")
  tab.type("Arch", "20")
  _ = let_go(tab)
  card = tab.bounding_box(css(".cards"))
  tab.type("Arch", "21")
  expect tab.bounding_box(css(".cards")).height == card.height and tab.is_visible(css(".vacancy"))
  tab.click(each("Let go", "Library", "Edit stairs"))
  wait(200ms)
  expect tab.count(css(".vacancy, .verdict")) == 0
  (picture, strip) = (tab.bounding_box(css("canvas")), tab.bounding_box(css(".replay")))
  expect tab.is_visible("Done") or strip.y - picture.y - picture.height < 20.0
}

test "only a slider leaves an empty frame, which outlasts other sliders and Show last walk" {
  set_time_limit(2m)
  frame = "How the next walk ends will be shown here."
  tab = open_touch_screen(375, 667)
  tab.type("Arch", "20")
  _ = let_go(tab)
  tab.click("Try again")
  expect not tab.is_visible(frame) and tab.bounding_box(css(".cards")).height == 0.0

  _ = let_go(tab)
  tab.type("Arch", "21")
  expect tab.is_visible(frame)
  tab.type("Flick", "30")
  tab.click("Show last walk")
  expect tab.is_visible(frame)
}
