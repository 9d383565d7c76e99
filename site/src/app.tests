import test_tabs { css, open_tab, wait }

with test_tabs

test "the sliders show what's chosen" {
  tab = open_tab("/")
  expect tab.texts(css(".slider b")) == ["44 coils", "5 of 10", "80%", "45%"]
  for (name, setting) in [("Length", "31"), ("Stiffness", "9"), ("Arch", "62"), ("Flick", "7")] {
    tab.type(name, setting)
  }

  expect tab.texts(css(".slider b")) == ["31 coils", "9 of 10", "62%", "7%"]
}

test "the spring goes back to the top when it's asked to, or when anything is changed" {
  tab = open_tab("/")
  expect tab.is_disabled("Back to the top")
  tab.click("Let go")
  wait(1s)
  expect tab.is_enabled("Back to the top")
  match each(0..3) {
    0 => tab.click("Back to the top")
    1 => tab.type("Length", "50")
    else => tab.click("Cellar")
  }

  expect tab.is_disabled("Back to the top")
}

test "the sound stays off after a reload" {
  tab = open_tab("/")
  expect tab.attribute("Sound", "aria-pressed") == "true"
  tab.click("Sound")
  tab.reload()
  expect tab.attribute("Sound", "aria-pressed") == "false"
}
