import test_tabs { css, open_blank_tab, open_tab, wait }
import ./helpers {
  edit_your_stairs, first_layout, layout_shown, let_go, open_editor, open_game, ticked,
}

with test_tabs

const slipper_link = "/#stairs=20.24-20.24.slipper-20.24-20.24-20.24-20.44"
const slipper_layout: List<Text> = ["20 24", "20 24 A slipper", "20 24", "20 24", "20 24", "20 44"]
const refusal = "That link isn't a staircase."

test "a link takes the layout alone to another browser, as one edit that isn't made again" {
  set_time_limit(2m)
  mine = open_editor()
  mine.click("Step 2")
  mine.click("A slipper")
  _ = let_go(mine)
  mine.click("Copy link")
  copied = mine.copied() else panic("nothing was copied")
  expect copied.starts_with("http") and copied.ends_with(slipper_link)
  expect mine.is_visible("Link copied.") and mine.is_visible("Your tries (1)")
  mine.close()

  theirs = open_tab("/", browser: "friend")
  edit_your_stairs(theirs)
  for _ in 5..12 { theirs.click("Add a step") }
  theirs.close()

  tab = open_tab(slipper_link, browser: "friend")
  expect tab.texts(css("[aria-selected=true]")) == ["Your stairs"] and tab.address() == "/"
  tab.click("Edit stairs")
  expect layout_shown(tab) == slipper_layout
  expect tab.is_visible("Your tries (0)") and ticked(tab).is_empty()

  tab.type("Doormat", "50")
  tab.reload()
  edit_your_stairs(tab)
  expect tab.value("Doormat") == "50"
  for _ in 0..2 { tab.click("Undo") }
  expect tab.count(css("[name=step]")) == 12
}

test "a link that's pasted into an open page abandons its walk, and works a second time" {
  set_time_limit(2m)
  tab = open_game()
  tab.click("Let go")
  wait(1s)
  for _ in 0..2 {
    tab.visit(slipper_link)
    expect tab.is_disabled("Back to the top")
    tab.click("Edit stairs")
    expect layout_shown(tab) == slipper_layout
    tab.click("Undo")
    expect layout_shown(tab) == first_layout and tab.is_disabled("Undo")
    tab.click("Done")
  }
}

test "a link to the layout that's showing is no edit, but it does put the spring back on top" {
  set_time_limit(2m)
  first_link = "/#stairs=20.24-20.24-20.24-20.24-20.24-20.44"
  tab = open_tab(first_link)
  tab.set_frame_rate(10)
  expect tab.texts(css("[aria-selected=true]")) == ["Your stairs"] and tab.is_disabled("Undo")
  expect let_go(tab) == "Standing on the doormat!"
  tab.visit(first_link)
  expect tab.count(css(".verdict")) == 0
  expect tab.texts(css(".last-walk p"))
    == ["Last walk: 44 coils, stiffness 5, arch 80%, flick 45%. Standing on the doormat!"]
  expect ticked(tab) == ["Your stairs"] and tab.is_visible("Your tries (1)")
  expect tab.is_disabled("Undo")
}

test "a link that isn't a staircase says so, and changes nothing" {
  set_time_limit(2m)
  first = open_editor()
  first.type("Doormat", "50")
  saved = first.stored(:local, "your_stairs")
  first.close()

  tab = open_tab(each(slipper_link.replace("=20", "=13"), "/#stairs=nonsense", "/#%E0%A4%A"))
  expect tab.is_visible(refusal) and tab.texts(css("[aria-selected=true]")) == ["First flight"]
  expect saved is not none and tab.stored(:local, "your_stairs") == saved
  tab.reload()
  expect not tab.is_visible(refusal)
}

pub data Refusing {}

pub Refusing is Copier {
  fn write(self, _text: Str) -> Copier.write { :refused }
}

test "a link that the browser won't copy is shown, until the layout changes"
    with Copier = Refusing {} {
  tab = open_editor()
  tab.click("Step 2")
  tab.click("A slipper")
  tab.click("Copy link")
  field = css("input[readonly]")
  expect tab.value(field).ends_with(slipper_link) and not tab.is_visible("Link copied.")
  tab.click("Books")
  expect tab.count(field) == 0
  tab.click("Undo")
  expect tab.count(field) == 0
}

test "on a phone, a link brings the tab of Your stairs into sight" {
  tab = open_blank_tab()
  tab.resize(360, 700)
  tab.visit(slipper_link)
  wait(1s)
  box = tab.bounding_box("Your stairs")
  expect box.x >= 0.0 and box.x + box.width <= 360.0
}
