import test_tabs { BrowserTab, css, wait }
import ./helpers { let_go, open_game }

with test_tabs

// Presses a key, and keeps it down while it repeats ten times a second.
fn hold(tab: BrowserTab, key: Str, repeats: Int) {
  tab.key_down(key)
  for _ in 0..repeats {
    wait(100ms)
    tab.key_repeat(key)
  }
}

test "a held S turns slow motion on, and a new press turns it off" {
  tab = open_game()
  hold(tab, "s", 3)
  tab.key_up("s")
  expect tab.attribute("Slow motion", "aria-pressed") == "true"
  tab.press("s")
  expect tab.attribute("Slow motion", "aria-pressed") == "false"
}

test "a held W changes the view once" {
  tab = open_game()
  expect tab.texts(css(".zoom")) == ["Whole staircase"]
  hold(tab, "w", 3)
  tab.key_up("w")
  expect tab.texts(css(".zoom")) == ["Close up"]
}

test "a held R starts the replay, and leaves it playing" {
  set_time_limit(2m)
  tab = open_game()
  _ = let_go(tab)
  expect not tab.is_visible("Pause")
  hold(tab, "r", 3)
  tab.key_up("r")
  expect tab.is_visible("Pause")
}

test "a held L lets go once, and the spring gets home while the key is still down" {
  set_time_limit(4m)
  tab = open_game()
  hold(tab, "l", 100)
  expect tab.texts(css(".verdict h2")) == ["Standing on the doormat!"]
  expect tab.has_text(css(".account"), "It took 6 strides")
  tab.key_up("l")
  wait(1s)
  expect tab.is_visible("Your tries (1)") and tab.count(css(".verdict")) == 1
}

// It goes by the list of commands, so it covers a shortcut that's added later.
test "no shortcut acts when its key repeats, and each acts on a new press" {
  set_time_limit(2m)
  key = each(commands.map(it => it.keys))
  tab = open_game()
  tab.type("Arch", "20")
  tab.key_down(key)

  // After a walk, every shortcut has something to change.
  _ = let_go(tab)
  before = tab.screen()
  for _ in 0..3 {
    tab.key_repeat(key)
    expect tab.screen() == before
  }

  tab.key_up(key)
  tab.press(key)
  expect tab.screen() != before
}

test "a held arrow key keeps moving a slider, or the replay's moment" {
  set_time_limit(2m)
  name = each("Length", "Stiffness", "Arch", "Flick", "Moment")
  tab = open_game()
  tab.type("Arch", "20")
  if name == "Moment" { _ = let_go(tab) }
  from = tab.value(name).to_int() else panic("it isn't a number")
  tab.focus(name)
  hold(tab, "left", 3)
  tab.key_up("left")
  expect tab.value(name) == "{from - 4}"
}
