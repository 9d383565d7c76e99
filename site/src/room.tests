// Checks that a slider stays where it is on the screen while it's used.
import test_tabs { BoundingBox, BrowserTab, css, wait }
import ./helpers { let_go, move_thumb, open_touch_screen, touch_thumb }

with test_tabs

fn expect_at(tab: BrowserTab, name: Str, place: BoundingBox) {
  wait(200ms)
  now = tab.bounding_box(name)
  drift = [now.x - place.x, now.y - place.y, now.width - place.width].filter(it => it.abs() > 2.0)
  expect drift == []
}

// Scrolls until the slider's bottom is this far down the window, or as near as the page allows.
fn scroll_slider_to(tab: BrowserTab, name: Str, bottom: F64) {
  tab.hover(name)
  box = tab.bounding_box(name)
  tab.scroll_by(name, 0.0, box.y + box.height - bottom)
  wait(200ms)
}

fn expect_still_under_finger(tab: BrowserTab, name: Str, setting: Int) {
  place = tab.bounding_box(name)
  touch_thumb(tab, name)
  expect_at(tab, name, place)
  move_thumb(tab, name, setting)
  expect_at(tab, name, place)
  expect tab.value(name) == "{setting}" and tab.count(css(".verdict, .footfalls li")) == 0
  tab.finger_up()
  expect_at(tab, name, place)
}

test "on a phone or a tablet, a slider clears the card and stays under the finger" {
  set_time_limit(4m)
  (width, height) = each((375, 667), (390, 800), (768, 1024))
  name = each("Arch", "Doormat")
  tab = open_touch_screen(width, height)
  if name == "Doormat" {
    for button in ["Your stairs", "Edit stairs"] { tab.click(button) }
  }

  tab.type("Arch", "20")
  expect let_go(tab) == "Stalled on the top step"
  scroll_slider_to(tab, name, F64(height))
  expect_still_under_finger(tab, name, 60)
}
