import json
import test_tabs { BrowserTab, css, role, wait }
import ./draft { Draft }
import ./helpers {
  color_in_hall, edit_your_stairs, first_layout, layout_shown, let_go, open_editor, open_game,
  open_your_stairs, play_throw, ticked, verdict, wide_view,
}
import ./houses { House }
import ./layout { edited }
import ./plane { vector }
import ./run { throw_of }

with test_tabs

fn results(tab: BrowserTab) -> List<Text> {
  tab.click(css("aside > footer button:first-child"))
  listed = tab.texts(css("tbody td:nth-child(7)"))
  tab.click("Close")
  listed
}

test "only Your stairs has an editor, and it starts as First flight with nothing to undo" {
  tab = open_editor()
  expect layout_shown(tab) == first_layout and tab.is_disabled("Undo")
  expect tab.is_visible("Done")
  tab.click("Library")
  expect not tab.is_visible("Done") and not tab.is_visible("Edit stairs")
  expect tab.is_visible("Close up")
}

test "tries and the tick go when the layout changes, and return with it, even after a reload" {
  set_time_limit(2m)
  tab = open_your_stairs()
  _ = let_go(tab)
  tab.click("Edit stairs")
  tab.click("Step 3")
  expect tab.count(css(".verdict")) == 1 and ticked(tab) == ["Your stairs"]
  tab.type("Tread", "28")
  expect tab.count(css(".verdict, .footfalls li")) == 0
  expect ticked(tab).is_empty() and tab.is_visible("Your tries (0)")
  expect let_go(tab) == "Stalled on step 3" and tab.count(css(".footfalls .stride")) == 3

  tab.reload()
  tab.click("Your stairs")
  tab.click("Undo")
  tab.click("Edit stairs")
  tab.click("Step 3")
  expect tab.value("Tread") == "24" and ticked(tab) == ["Your stairs"] and results(tab) == ["Home"]
  tab.type("Tread", "28")
  expect ticked(tab).is_empty() and results(tab) == ["Stalled on step 3"]
}

test "steps can be added up to twelve and removed down to two, and both can be walked" {
  set_time_limit(2m)
  tab = open_editor()
  for _ in 5..12 { tab.click("Add a step") }
  expect tab.is_disabled("Add a step") and tab.count(css("[name=step]")) == 12
  _ = let_go(tab)
  expect tab.texts(css(".account")) == ["It took 13 strides, and reached the doormat at 11.9 s."]

  for _ in 2..12 { tab.click("Remove step") }
  expect tab.is_disabled("Remove step") and tab.is_enabled("Add a step")
  _ = let_go(tab)
  expect tab.texts(css(".account")) == ["It took 3 strides, and reached the doormat at 2.2 s."]
}

test "a copy of Library walks as it does, and editing the copy leaves Library alone" {
  set_time_limit(2m)
  tab = open_editor()
  tab.click("Start from")
  tab.click(role(:menuitem, "Library"))
  expect play_throw(tab, throw_of(60, 4, 53, 71)) == "Standing on the doormat!"
  footfalls = tab.texts(css(".footfalls li"))
  expect tab.texts(css(".footfalls b")) == ["1", "2", "hop", "3", "4", "hop"]
  expect tab.texts(css(".footfalls .place"))
    == ["Step 1", "The book on step 2", "Step 3", "Step 5", "The books on step 6", "The doormat"]

  tab.click("Step 2")
  tab.click("Add a step")
  expect tab.is_checked("Step 3")
  expect layout_shown(tab) == [
    "20 25", "20 24 A book", "20 24 A book", "20 25", "20 24 A book", "20 24", "20 24 Books",
    "20 42",
  ]

  tab.click("Library")
  expect tab.is_visible("Your tries (0)")
  _ = let_go(tab)
  expect tab.texts(css(".footfalls li")) == footfalls
}

test "each control edits its own part, and Undo takes the edits back one at a time" {
  set_time_limit(2m)
  tab = open_editor()
  tab.click("Step 2")
  tab.type("Rise", "14")
  tab.type("Tread", "22")
  tab.click("Books")
  tab.click("Step 1")
  tab.click("Remove step")
  tab.type("Last rise", "28")
  tab.type("Doormat", "60")
  expect layout_shown(tab) == ["14 22 Books", "20 24", "20 24", "20 24", "28 60"]
  for _ in 0..4 { tab.click("Undo") }
  expect layout_shown(tab) == ["20 24", "14 22", "20 24", "20 24", "20 24", "20 44"]
  for _ in 0..2 { tab.click("Undo") }
  expect layout_shown(tab) == first_layout and tab.is_disabled("Undo")
}

test "the keyboard picks a step and edits it, and each press is one edit" {
  tab = open_editor()
  tab.focus("Step 1")
  for key in ["right", "right", "tab", "left", "left"] { tab.press(key) }
  expect tab.is_checked("Step 3") and tab.value("Rise") == "18"
  tab.click("Undo")
  expect layout_shown(tab)[2] == "19 24"
}

test "a click or a key picks a step, and the picture highlights it and follows its edits" {
  set_time_limit(2m)
  tab = open_editor()
  tab.resize(each(1280, 360), 700)
  wait(3s)
  stairs = House.first_flight.stairs()
  wide = wide_view(tab, stairs)
  middles = List.filled_by(5, i => vector(12.0 + 24.0 * F64(i), -19.6 - 20.0 * F64(i)))
  yellow = (255, 210, 62)
  for i in reverse 0..5 {
    pixel = wide.to_pixels(middles[i])
    tab.point_at(css("canvas"), pixel.x, pixel.y)
    tab.pointer_down()
    tab.pointer_up()
    wait(200ms)
    expect tab.is_checked("Step {i + 1}")
    expect middles.filter(it => color_in_hall(tab, wide, it) == yellow) == [middles[i]]
  }

  // W would go close up, but the editor keeps all of the staircase in the picture.
  tab.press_in("Step 1", "right")
  tab.press("w")
  tab.type("Rise", "28")
  wait(3s)
  taller = wide_view(tab, edited(stairs, :rise(2, 28)))
  expect color_in_hall(tab, taller, vector(36.0, -47.6)) == yellow
  tab.click("Done")
  wait(3s)
  expect color_in_hall(tab, taller, vector(36.0, -47.6)) != yellow
}

test "two windows share the layout and Undo, and an edit in one abandons the other's walk" {
  set_time_limit(2m)
  (first, second) = (open_editor(), open_editor())
  first.click("Let go")
  wait(2s)
  expect first.count(css(".footfalls li")) > 0
  second.click("Step 4")
  second.click("A book")
  wait(10s)
  for tab in [first, second] {
    expect layout_shown(tab)[3] == "20 24 A book" and tab.is_visible("Your tries (0)")
    expect tab.is_disabled("Back to the top")
  }

  first.click("Undo")
  wait(200ms)
  for tab in [first, second] {
    expect layout_shown(tab) == first_layout and tab.is_visible("Your tries (0)")
  }
}

test "an added step is picked, and Undo leaves the picked number alone" {
  tab = open_editor()
  tab.click("Step 5")
  for (button, heading) in [
    ("Remove step", "Step 4 of 4"),
    ("Undo", "Step 4 of 5"),
    ("Add a step", "Step 5 of 6"),
    ("Undo", "Step 5 of 5"),
  ] {
    tab.click(button)
    expect tab.texts(css(".editor legend"))[0] == heading
  }

  expect tab.is_disabled("Undo")
}

test "when another window removes the picked step, the last one is picked" {
  (first, second) = (open_editor(), open_editor())
  first.click("Step 5")
  second.click("Remove step")
  wait(200ms)
  expect first.is_checked("Step 4")
}

test "a saved layout that breaks a limit isn't used" {
  set_time_limit(2m)
  var draft = Draft()
  draft.apply(:doormat(50))
  step = `{"rise":20,"tread":24,"clutter":"nothing"},`
  (from, to) = each(
    (`"rise":20`, `"rise":13`),
    (`"tread":24`, `"tread":29`),
    (`"doormat_width":50`, `"doormat_width":61`),
    (`"doormat_width":44`, `"doormat_width":29`),
    (step.repeat(4), ""),
    (step.repeat(4), step.repeat(12)),
  )
  tab = open_game()
  tab.store(:local, "your_stairs", json.encode(draft).replace(from, to))
  tab.reload()
  edit_your_stairs(tab)
  expect layout_shown(tab) == first_layout and tab.is_disabled("Undo")
}

test "the whole picture stays in sight beside each control, on a phone too" {
  set_time_limit(2m)
  (width, height) = each((360, 700), (800, 360), (900, 600), (1280, 650))
  tab = open_your_stairs()
  tab.resize(width, height)
  tab.click("Edit stairs")
  for control in ["Done", "Step 5", "Rise", "Add a step", "Doormat"] {
    if control != "Done" { tab.focus(control) }
    wait(200ms)
    (picture, box) = (tab.bounding_box(css("canvas")), tab.bounding_box(control))
    for it in [picture, box] { expect it.y >= 0.0 and it.y + it.height <= F64(height) + 1.0 }
    expect not picture.overlaps(box) and not tab.overflows_horizontally(css("html"))
  }
}

test "on a phone, a card arrives in sight, and doesn't move the picture by scrolling behind it" {
  set_time_limit(2m)
  tab = open_editor()
  tab.resize(360, 700)
  tab.type("Arch", "20")
  tab.focus("How to play")
  tab.press("l")
  _ = verdict(tab)
  wait(1s)
  expect not tab.bounding_box(css(".verdict")).overlaps(tab.bounding_box(css("canvas")))

  tab.focus("Your tries (1)")
  wait(3s)
  expect tab.bounding_box(css(".verdict")).overlaps(tab.bounding_box(css("canvas")))
  wide = wide_view(tab, House.first_flight.stairs())
  expect color_in_hall(tab, wide, vector(12.0, -19.6)) == (255, 210, 62)
}

test "pressing things at random in the editor breaks nothing" {
  set_time_limit(2m)
  open_editor().run_random_steps(60)
}
