// Which of a player's moves in the editor make one edit, as Undo shows.
import test_tabs { BrowserTab, css }
import ./helpers { move_thumb, open_touch_screen, thumb_at, touch_thumb }

with test_tabs

fn open_phone_editor() -> BrowserTab {
  tab = open_touch_screen(375, 667)
  tab.click("Your stairs")
  tab.click("Edit stairs")
  tab
}

// The picked step's rise and tread, the last rise and the doormat.
fn lengths(tab: BrowserTab) -> Text {
  tab.texts(css(".editor .slider b")).join(" ").replace(" cm", "")
}

// The lengths now, and after each Undo until there are no more.
fn history(tab: BrowserTab) -> List<Text> {
  var shown: List<Text> = [lengths(tab)]
  while tab.is_enabled("Undo") {
    tab.click("Undo")
    shown.push(lengths(tab))
  }

  shown
}

test "an interrupted drag is one finished edit, and the next drag is another" {
  set_time_limit(2m)
  (name, setting, after) = each(("Doormat", 60, "28 24 20 60"), ("Rise", 14, "14 24 20 44"))
  tab = open_phone_editor()
  touch_thumb(tab, "Rise")
  move_thumb(tab, "Rise", 28)
  tab.cancel_touch()
  touch_thumb(tab, name)
  move_thumb(tab, name, setting)
  tab.finger_up()
  expect history(tab) == [after, "28 24 20 44", "20 24 20 44"]
}

test "a second finger on another slider keeps the first one's edit" {
  set_time_limit(2m)
  tab = open_phone_editor()
  touch_thumb(tab, "Rise")
  move_thumb(tab, "Rise", 28)
  end = thumb_at(tab, "Tread", 28)
  tab.finger_down("Tread", end.x, end.y, finger: 2)
  for finger in each([1, 2], [2, 1]) { tab.finger_up(finger: finger) }
  expect history(tab) == ["28 28 20 44", "28 24 20 44", "20 24 20 44"]
}
