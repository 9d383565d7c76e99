import test_tabs { css, wait }
import ./helpers { let_go, open_game, play_throw, set_sliders, sliders, ticked, verdict }
import ./houses { House }
import ./run { throw_of }

with test_tabs

test "a finished staircase is ticked, even after a reload, and a failed one isn't" {
  set_time_limit(2m)
  tab = open_game()
  _ = play_throw(tab, throw_of(44, 5, 20, 0))
  expect tab.count(css(".done")) == 0
  _ = play_throw(tab, throw_of(44, 5, 80, 45))
  tab.reload()
  expect tab.count(css(".done")) == 1 and tab.count(css("[aria-selected=true] .done")) == 1
}

test "each try that's played out is listed once, and can be set up again" {
  set_time_limit(2m)
  tab = open_game()
  tab.click("Your tries (0)")
  expect tab.is_visible("You haven't tried this staircase yet.")
  tab.click("Close")

  _ = play_throw(tab, throw_of(31, 2, 20, 7))
  tab.click("Replay")
  wait(5s)
  set_sliders(tab, throw_of(44, 5, 80, 45))
  tab.click("Let go")
  wait(2s)
  _ = let_go(tab)

  tab.click("Your tries (2)")
  expect tab.texts(css("tbody td")) == [
    "2", "44", "5", "80", "45", "6", "Home", "Set up", "1", "31", "2", "20", "7", "0",
    "Stalled at the top", "Set up",
  ]
  tab.click("Set up try 1")
  expect sliders(tab) == ["31 coils", "2 of 10", "20%", "7%"]
  tab.click("Cellar")
  expect tab.is_visible("Your tries (0)")
}

test "a walk that's abandoned isn't a try, on this staircase or the next" {
  set_time_limit(2m)
  tab = open_game()
  tab.click("Let go")
  wait(2s)
  expect tab.count(css(".footfalls li")) > 0
  match each(0..6) {
    0 => tab.type("Length", "45")
    1 => tab.type("Stiffness", "6")
    2 => tab.type("Arch", "81")
    3 => tab.type("Flick", "46")
    4 => tab.click("Back to the top")
    else => tab.click("Cellar")
  }

  wait(10s)
  expect tab.count(css(".footfalls li")) == 0 and tab.count(css(".verdict")) == 0
  expect tab.is_visible("Your tries (0)") and tab.count(css(".done")) == 0
  tab.click("First flight")
  expect tab.is_visible("Your tries (0)")
}

test "two tabs that play at the same time both keep their tries and their ticks" {
  set_time_limit(2m)
  (first, second) = (open_game(), open_game())
  second.click("Cellar")
  set_sliders(second, throw_of(36, 2, 80, 45))
  first.click("Let go")
  second.click("Let go")
  for tab in [first, second] { expect verdict(tab) == "Standing on the doormat!" }
  wait(200ms)
  for tab in [first, second] {
    expect tab.count(css(".done")) == 2 and tab.is_visible("Your tries (1)")
  }
}

test "after three misses there's a hint, and it gets home" {
  set_time_limit(2m)
  tab = open_game()
  tab.click("Moving day")
  set_sliders(tab, throw_of(30, 5, 10, 0))
  for misses in 1..=3 {
    _ = let_go(tab)
    expect tab.is_visible("Set up a throw that works") == (misses == 3)
  }

  tab.click("Set up a throw that works")
  expect let_go(tab) == "Standing on the doormat!"
}

test "a notebook that's been damaged is treated as an empty one" {
  tab = open_game()
  tab.store(:local, "notebook", `{"tries": [{"house": "attic"}]}`)
  tab.reload()
  expect tab.is_visible("Your tries (0)")
}

test "a try's result says what went wrong, and where" {
  house = House.first_flight
  tumble = Try { course: :house(house), throw: house.hint(), outcome: :tumble, step: 5, strides: 4 }
  expect result_of(tumble) == "Tumbled on step 5"
  expect result_of(Try { ..tumble, outcome: :stall, step: 6 }) == "Stalled at the bottom"
}

// This is what the page saved before it had Your stairs.
const old_notebook = `{"tries":[`
  + `{"house":"first_flight","throw":{"design":{"length":44,"stiffness":5},"arch":80,"flick":45},`
  + `"outcome":"home","step":6,"strides":6},`
  + `{"house":"library","throw":{"design":{"length":44,"stiffness":5},"arch":20,"flick":45},`
  + `"outcome":"stall","step":0,"strides":0}],"finished":["first_flight"]}`

test "an older page's tries and ticks are kept, and more can be added to them" {
  tab = open_game()
  tab.store(:local, "notebook", old_notebook)
  tab.reload()
  expect ticked(tab) == ["First flight"]
  tab.click("Your tries (1)")
  expect tab.texts(css("tbody td")) == ["1", "44", "5", "80", "45", "6", "Home", "Set up"]
  tab.click("Close")

  tab.click("Library")
  tab.type("Arch", "10")
  _ = let_go(tab)
  tab.reload()
  expect tab.is_visible("Your tries (1)") and tab.count(css(".done")) == 1
  tab.click("Library")
  tab.click("Your tries (2)")
  expect tab.texts(css("tbody td"))[8..]
    == ["1", "44", "5", "20", "45", "0", "Stalled at the top", "Set up"]
}
