// Which walk is the shadow, as its line tells.
import test_tabs { BrowserTab, css, wait }
import ./helpers {
  let_go, open_editor, open_game, open_your_stairs, play_throw, set_sliders, ticked, verdict,
}
import ./run { throw_of }

with test_tabs

const home = "Last walk: 44 coils, stiffness 5, arch 80%, flick 45%. Standing on the doormat!"
const tumble = "Last walk: 59 coils, stiffness 9, arch 80%, flick 51%. Tumbled on step 4"
const stall = "Last walk: 44 coils, stiffness 5, arch 20%, flick 45%. Stalled on the top step"

fn line(tab: BrowserTab) -> Text? { tab.texts(css(".last-walk p")).first() }

fn stall_at_the_top(tab: BrowserTab) {
  expect play_throw(tab, throw_of(44, 5, 20, 45)) == "Stalled on the top step"
}

test "each tab's shadow is its last finished walk, until a reload" {
  set_time_limit(4m)
  tab = open_game()
  expect line(tab) is none
  tab.click("Let go")
  wait(2s)
  expect line(tab) is none
  expect verdict(tab) == "Standing on the doormat!" and line(tab) is none
  tab.type("Flick", "46")
  expect line(tab) == home

  // It stays through the next walk, its card and its replay.
  set_sliders(tab, throw_of(59, 9, 80, 51))
  tab.click("Let go")
  wait(2s)
  expect line(tab) == home
  expect verdict(tab) == "Tumbled on step 4" and line(tab) == home
  tab.type("Moment", "0")
  expect line(tab) == home
  tab.click("Try again")
  expect line(tab) == tumble

  // An abandoned walk doesn't take its place.
  set_sliders(tab, throw_of(44, 5, 80, 45))
  tab.click("Let go")
  wait(2s)
  tab.click("Back to the top")
  expect line(tab) == tumble and tab.is_visible("Your tries (2)")

  tab.click("Library")
  expect line(tab) is none
  _ = play_throw(tab, throw_of(60, 4, 53, 71))
  tab.click("Next: Cellar")
  expect line(tab) is none
  tab.click("Library finished")
  expect line(tab)
    == "Last walk: 60 coils, stiffness 4, arch 53%, flick 71%. Standing on the doormat!"
  tab.click("First flight finished")
  expect line(tab) == tumble

  tab.reload()
  expect ticked(tab) == ["First flight", "Library"]
  for (title, tries) in [("First flight finished", 2), ("Library finished", 1), ("Cellar", 0)] {
    tab.click(title)
    expect line(tab) is none and tab.is_visible("Your tries ({tries})")
  }
}

test "a finished walk becomes the shadow however its marks leave the picture" {
  set_time_limit(2m)
  tab = open_game()
  stall_at_the_top(tab)
  match each(0..4) {
    0 => tab.click("Let go")
    1 => tab.press("b")
    2 => {
      tab.click("Show where it began")
      tab.type("Length", "50")
    }
    else => {
      tab.click("Your tries (1)")
      tab.click("Set up try 1")
    }
  }

  expect line(tab) == stall
}

test "Show last walk is one setting for all the tabs, and is on after a reload" {
  set_time_limit(2m)
  tab = open_game()
  expect not tab.is_visible("Show last walk")
  stall_at_the_top(tab)
  tab.click("Try again")
  expect tab.is_checked("Show last walk")
  tab.click("Show last walk")

  // The keys still work from the checkbox, and a click on it leaves a walk alone.
  tab.press("l")
  for _ in 0..2 { tab.click("Show last walk") }
  expect verdict(tab) == "Stalled on the top step"

  tab.click("Cellar")
  stall_at_the_top(tab)
  tab.click("Try again")
  expect not tab.is_checked("Show last walk")
  tab.reload()
  stall_at_the_top(tab)
  tab.click("Try again")
  expect tab.is_checked("Show last walk")
}

test "windows don't share a shadow, and another's edit puts it away until that's undone" {
  set_time_limit(2m)
  (first, second) = (open_editor(), open_editor())
  stall_at_the_top(first)
  second.click("Remove step")
  wait(200ms)
  expect first.count(css(".verdict")) == 0 and line(first) is none
  second.click("Undo")
  wait(200ms)
  expect line(first) == stall and line(second) is none
}

test "a shadow changes nothing about a walk, its card, or what's saved" {
  set_time_limit(2m)
  (plain, shadowed) = (open_game(), open_game())
  stall_at_the_top(shadowed)
  saved = shadowed.stored(:local, "notebook")
  set_sliders(shadowed, throw_of(44, 5, 80, 45))
  expect line(shadowed) == stall and shadowed.stored(:local, "notebook") == saved

  for tab in [plain, shadowed] { _ = let_go(tab) }
  expect line(plain) is none and plain.count(css(".footfalls li")) == 6
  for part in [".verdict", ".footfalls", ".clock"] {
    expect shadowed.texts(css(part)) == plain.texts(css(part))
  }

  expect shadowed.is_visible("Your tries (3)") and ticked(shadowed) == ["First flight"]
}

test "the line and its checkbox fit a phone, and push nothing off the end of a short window" {
  set_time_limit(2m)
  tab = open_your_stairs()
  stall_at_the_top(tab)
  tab.click("Try again")
  for (width, height) in [(360, 700), (900, 600), (1130, 640)] {
    tab.resize(width, height)
    for control in ["Let go", "How to play"] { tab.focus(control) }
    wait(200ms)
    (text, label) =
      (tab.bounding_box(css(".last-walk p")), tab.bounding_box(css(".last-walk label")))
    expect text.x + text.width <= label.x and not tab.overflows_horizontally(css("html"))
    (footer, page) = (tab.bounding_box(css("aside > footer")), tab.bounding_box(css(".page")))
    expect footer.y + footer.height <= page.y + page.height
  }
}
