// Which of a player's moves in the editor make one edit, as Undo shows.
import random
import test_tabs { BrowserTab, css, wait }
import ./helpers {
  edit_your_stairs, layout_shown, move_thumb, open_editor, open_touch_screen, thumb_at, touch_thumb,
}

with test_tabs

// The picked step's rise and tread, the last rise and the doormat.
fn lengths(tab: BrowserTab) -> Text {
  tab.texts(css(".editor .slider b")).join(" ").replace(" cm", "")
}

// The lengths now, and after each Undo until there are no more.
fn history(tab: BrowserTab) -> List<Text> {
  var shown: List<Text> = [lengths(tab)]
  while tab.is_enabled("Undo") {
    tab.click("Undo")
    shown.push(lengths(tab))
  }

  shown
}

// The places are shares of the slider's width. Gives the width that it showed at each.
fn drag_doormat(tab: BrowserTab, places: [F64]) -> List<Text> {
  box = tab.bounding_box("Doormat")
  var widths = List<Text>()
  for i, place in places {
    tab.point_at("Doormat", box.width * place, box.height / 2.0)
    if i == 0 { tab.pointer_down() }
    wait(200ms)
    widths.push(tab.texts(css(".editor .slider b"))[3])
  }

  tab.pointer_up()
  widths
}

test "one drag of a slider is one edit, and the layout follows it on the way" {
  tab = open_editor()
  expect drag_doormat(tab, [0.47, 0.01, 0.5, 0.99]) == ["44 cm", "30 cm", "45 cm", "60 cm"]
  expect drag_doormat(tab, [0.99, 0.5, 0.99]) == ["60 cm", "45 cm", "60 cm"]
  expect drag_doormat(tab, [0.99, 0.5, 0.01]) == ["60 cm", "45 cm", "30 cm"]
  expect history(tab) == ["20 24 20 30", "20 24 20 60", "20 24 20 44"]
}

test "one drag by a finger is one edit too" {
  set_time_limit(2m)
  tab = open_touch_screen(360, 700)
  edit_your_stairs(tab)
  tab.finger_down("Rise", 80.0, 14.0)
  for x in [60.0, 40.0, 20.0, 2.0] { tab.finger_move("Rise", x, 14.0) }
  tab.finger_up()
  expect tab.value("Rise") == "14" and history(tab) == ["14 24 20 44", "20 24 20 44"]
}

// A browser sends no change for a drag that ends where it began.
test "a drag that another window interrupted isn't taken back by the next drag" {
  set_time_limit(2m)
  (first, second) = (open_editor(), open_editor())
  box = first.bounding_box("Rise")
  first.point_at("Rise", box.width * 0.44, box.height / 2.0)
  first.pointer_down()
  first.point_at("Rise", box.width * 0.99, box.height / 2.0)
  second.click("A book")
  wait(200ms)
  first.point_at("Rise", box.width * 0.44, box.height / 2.0)
  first.pointer_up()
  expect first.value("Rise") == "20"
  _ = drag_doormat(first, [0.47, 0.99])
  shown = layout_shown(first)
  expect shown[0] == "20 24 A book" and shown[5] == "20 60"
}

test "an interrupted drag is one finished edit, and the next drag is another" {
  set_time_limit(2m)
  (name, setting, after) = each(("Doormat", 60, "28 24 20 60"), ("Rise", 14, "14 24 20 44"))
  tab = open_touch_screen(375, 667)
  edit_your_stairs(tab)
  touch_thumb(tab, "Rise")
  move_thumb(tab, "Rise", 28)
  tab.cancel_touch()
  touch_thumb(tab, name)
  move_thumb(tab, name, setting)
  tab.finger_up()
  expect history(tab) == [after, "28 24 20 44", "20 24 20 44"]
}

test "a second finger on another slider keeps the first one's edit" {
  set_time_limit(2m)
  tab = open_touch_screen(375, 667)
  edit_your_stairs(tab)
  touch_thumb(tab, "Rise")
  move_thumb(tab, "Rise", 28)
  end = thumb_at(tab, "Tread", 28)
  tab.finger_down("Tread", end.x, end.y, finger: 2)
  for finger in each([1, 2], [2, 1]) { tab.finger_up(finger: finger) }
  expect history(tab) == ["28 28 20 44", "28 24 20 44", "20 24 20 44"]
}

const names: List<Text> = ["Rise", "Tread", "Last rise", "Doormat"]
const first_lengths: List<Int> = [20, 24, 20, 44]

// Each slider is dragged among three settings, so that a drag often ends where it began.
const settings: List<List<Int>> = [[14, 20, 28], [22, 24, 28], [14, 20, 28], [30, 44, 60]]

data Dragged { number: Int, slider: Int, setting: Int }

// What `history` should give, if each of these is one edit of its own slider and no other.
fn history_after(drags: [Dragged]) -> List<Text> {
  var now = copy first_lengths
  var shown: List<Text> = [now.map(it => "{it}").join(" ")]
  for drag in drags {
    if now[drag.slider] == drag.setting { continue }
    now[drag.slider] = drag.setting
    shown.insert(0, now.map(it => "{it}").join(" "))
  }

  shown
}

test "however fingers come, move, lift and are interrupted, each drag is one edit of its slider" {
  set_time_limit(4m)
  var dice = random.new(each(1, 2, 3, 4))
  tab = open_touch_screen(768, 1024)
  edit_your_stairs(tab)

  // Each slider has a finger of its own. While that's down, this has the number of its drag.
  var held: List<Int?> = [none, none, none, none]
  var drags = List<Dragged>()
  for turn in 0..40 {
    slider = dice.below(4)
    (name, finger) = (names[slider], slider + 1)
    match (held[slider], dice.below(8)) {
      (none, _) => {
        touch_thumb(tab, name, finger: finger)
        held[slider] = turn
      }
      (_, 0) => {
        tab.cancel_touch()
        held.fill(none)
      }
      (_, 1 | 2) => {
        tab.finger_up(finger: finger)
        held[slider] = none
      }
      (some(number), _) => {
        setting = settings[slider].filter(it => "{it}" != tab.value(name))[dice.below(2)]
        move_thumb(tab, name, setting, finger: finger)
        drags.retain(it => it.number != number)
        drags.push(Dragged { number, slider, setting })
      }
    }

    expect lengths(tab) == history_after(drags)[0]
  }

  if held.any(it => it is not none) { tab.cancel_touch() }
  expect history(tab) == history_after(drags)
}

// Holds a key down on the doormat's slider until it's that wide. It has to move at each repeat.
fn hold_until(tab: BrowserTab, key: Str, width: Int) {
  from = tab.value("Doormat").to_int() else panic("it isn't a number")
  for moves in 1..=(width - from).abs() {
    if moves == 1 { tab.key_down(key) } else { tab.key_repeat(key) }
    expect lengths(tab).ends_with(" {if width > from { from + moves } else { from - moves }}")
  }
}

test "two held keys are two edits, so Undo still reaches the layout from before a link" {
  set_time_limit(2m)
  tab = open_editor()
  tab.type("Rise", "28")
  tab.visit("/#stairs=20.24-18.26.slipper-20.30")
  tab.focus("Doormat")
  for (key, width) in [("right", 60), ("left", 30)] {
    hold_until(tab, key, width)
    tab.key_up(key)
  }

  expect history(tab) == ["20 24 20 30", "20 24 20 60", "20 24 20 30", "28 24 20 44", "20 24 20 44"]
}

test "three presses of a key are three edits" {
  tab = open_editor()
  for _ in 0..3 { tab.press_in("Doormat", "right") }
  expect history(tab) == ["20 24 20 47", "20 24 20 46", "20 24 20 45", "20 24 20 44"]
}

// The picked step and the bottom, with what's on the step.
fn all_shown(tab: BrowserTab) -> Text {
  "{lengths(tab)} {tab.texts(css("label:has([name=clutter]:checked)"))[0]}"
}

test "another window's edit is kept, and cuts a held key's edit in two" {
  set_time_limit(2m)
  (first, second) = (open_editor(), open_editor())
  first.focus("Doormat")
  hold_until(first, "right", 46)
  second.click("A book")
  wait(200ms)
  for _ in 0..2 { first.key_repeat("right") }
  first.key_up("right")
  expect all_shown(first) == "20 24 20 48 A book"
  for earlier in ["20 24 20 46 A book", "20 24 20 46 Nothing", "20 24 20 44 Nothing"] {
    first.click("Undo")
    expect all_shown(first) == earlier
  }

  expect first.is_disabled("Undo")
}

// Between them, these go through a range and back, from the first layout.
const key_pairs: List<(Text, Text)> = [("right", "left"), ("up", "down"), ("pageup", "pagedown")]

// It goes by the editor's fields, so it covers one that's added later. Picking a step is no edit.
test "on any of the editor's fields, a key is one edit however long it's held" {
  set_time_limit(4m)
  (onward, back) = each(key_pairs)
  tab = open_editor()
  for group in 1..=tab.count(css(".editor fieldset")) {
    row = ".editor fieldset:nth-of-type({group}) > :nth-child"
    for child in 1..=tab.count(css("{row}(n)")) {
      field = css("{row}({child}) :is([type=range], :checked:not([name=step]))")
      if tab.count(field) == 0 { continue }
      tab.focus(field)
      var shown: List<Text> = [all_shown(tab)]
      for (key, repeats) in [(onward, 2), (back, 1)] {
        tab.key_down(key)
        for _ in 0..repeats { tab.key_repeat(key) }
        tab.key_up(key)
        if all_shown(tab) != shown[0] { shown.insert(0, all_shown(tab)) }
      }

      // The page keys do nothing to a row of choices.
      expect shown.size == 3 or onward == "pageup" and tab.attribute(field, "type") == "radio"
      for earlier in shown[1..] {
        tab.click("Undo")
        expect all_shown(tab) == earlier
      }

      expect tab.is_disabled("Undo")
    }
  }
}

type Meanwhile = shift | other_arrow | focus_leaves | editor_closes

test "a held key's edit ends when another arrow takes over or the focus leaves, and not for Shift" {
  set_time_limit(2m)
  meanwhile = each(Meanwhile.all)
  tab = open_editor()
  tab.focus("Doormat")
  hold_until(tab, "right", 47)
  match meanwhile {
    :shift => tab.press("shift")
    :other_arrow => {
      tab.key_down("up")
      tab.key_up("right")
    }
    :focus_leaves => tab.focus("Done")
    :editor_closes => for button in ["Done", "Edit stairs"] { tab.click(button) }
  }

  tab.focus("Doormat")
  while tab.value("Doormat") != "50" {
    tab.key_repeat(if meanwhile == :other_arrow { "up" } else { "right" })
  }

  expect history(tab)
    == if meanwhile == :shift {
      ["20 24 20 50", "20 24 20 44"]
    } else {
      ["20 24 20 50", "20 24 20 47", "20 24 20 44"]
    }
}
