import test_tabs { css, open_tab, wait }
import ./helpers { let_go, open_game, verdict }

with test_tabs

test "README.md's example runs as it's shown" {
  set_time_limit(2m)
  tab = open_game()
  expect tab.texts(css("[aria-selected=true]")) == ["First flight"]
  expect let_go(tab) == "Standing on the doormat!"
  expect tab.texts(css(".account")) == ["It took 6 strides, and reached the doormat at 5.2 s."]
}

test "the sliders show what's chosen" {
  tab = open_tab("/")
  expect tab.texts(css(".slider b")) == ["44 coils", "5 of 10", "80%", "45%"]
  for (name, setting) in [("Length", "31"), ("Stiffness", "9"), ("Arch", "62"), ("Flick", "7")] {
    tab.type(name, setting)
  }

  expect tab.texts(css(".slider b")) == ["31 coils", "9 of 10", "62%", "7%"]
}

test "the spring goes back to the top when it's asked to, or when anything is changed" {
  tab = open_tab("/")
  expect tab.is_disabled("Back to the top")
  tab.click("Let go")
  wait(1s)
  expect tab.is_enabled("Back to the top")
  match each(0..3) {
    0 => tab.click("Back to the top")
    1 => tab.type("Length", "50")
    else => tab.click("Cellar")
  }

  expect tab.is_disabled("Back to the top")
}

test "the sound stays off after a reload" {
  tab = open_tab("/")
  expect tab.attribute("Sound", "aria-pressed") == "true"
  tab.click("Sound")
  tab.reload()
  expect tab.attribute("Sound", "aria-pressed") == "false"
}

test "the keys do what How to play says, even from a slider" {
  set_time_limit(2m)
  tab = open_game()
  tab.click("How to play")
  expect tab.texts(css("kbd.shortcut")) == ["L", "B", "R", "S", "W"]
  tab.press("l")
  tab.click("Close")
  expect tab.is_disabled("Back to the top")

  tab.type("Arch", "20")
  tab.press("l")
  tab.press("r")
  expect verdict(tab) == "Stalled on the top step" and tab.is_visible("Close up")
  tab.press("w")
  tab.press("s")
  tab.press("r")
  expect tab.is_visible("Whole staircase") and tab.is_visible("Pause")
  expect tab.attribute("Slow motion", "aria-pressed") == "true"
  tab.press("b")
  expect tab.is_disabled("Back to the top")
}

test "How to play says what a hop is" {
  tab = open_tab("/")
  tab.click("How to play")
  expect tab.has_text(css(".help"), "A hop is the end that made the last footfall")
}

test "How to play says which arch a throw by hand has" {
  tab = open_tab("/")
  tab.click("How to play")
  for words in ["the arch that the tip shows where you let go", "adds to the arch, up to 100%"] {
    expect tab.has_text(css(".help"), words)
  }
}

test "How to play describes Your stairs" {
  tab = open_tab("/")
  tab.click("How to play")
  for words in ["Edit stairs", "Undo", "one exact layout", "Find a throw that works", "Copy link"] {
    expect tab.has_text(css(".help"), words)
  }
}

test "How to play describes the shadow" {
  tab = open_tab("/")
  tab.click("How to play")
  for words in ["gray shadow", "a ring where", "a cross where", "Show last walk"] {
    expect tab.has_text(css(".help"), words)
  }
}

test "the page fits a phone" {
  tab = open_game()
  tab.resize(360, 700)
  tab.type("Arch", "20")
  _ = let_go(tab)
  expect not tab.overflows_horizontally(css("html"))
}

test "the tip on the spring isn't cut off in a phone's view of the whole staircase" {
  tab = open_game()
  tab.resize(360, 700)
  tab.click("Library")
  wait(3s)
  expect tab.bounding_box(css(".tip")).x > tab.bounding_box(css("canvas")).x
}

test "pressing things at random breaks nothing" {
  set_time_limit(2m)
  open_game().run_random_steps(60)
}
