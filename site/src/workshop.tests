import json
import test_tabs { css, wait }
import ./helpers { let_go, open_game, open_your_stairs, play_throw, save_layout, ticked, verdict }
import ./houses { House }
import ./layout { edited }
import ./run { throw_of }

with test_tabs

test "Your stairs walks as First flight does, but has its own tries and tick" {
  set_time_limit(2m)
  tab = open_your_stairs()
  expect let_go(tab) == "Standing on the doormat!"
  expect tab.texts(css(".account")) == ["It took 6 strides, and reached the doormat at 5.2 s."]
  expect ticked(tab) == ["Your stairs"] and tab.is_visible("Your tries (1)")
  expect tab.is_visible("Try another spring")
  tab.click("First flight")
  expect tab.is_visible("Your tries (0)")
}

test "a win on Moving day leads to Your stairs" {
  set_time_limit(2m)
  tab = open_game()
  _ = play_throw(tab, throw_of(56, 8, 80, 45), on: :moving_day)
  tab.click("Next: Your stairs")
  expect tab.texts(css("[aria-selected=true]")) == ["Your stairs"]
}

test "a change of layout abandons a walk on Your stairs, but not on one of the six" {
  set_time_limit(2m)
  title = each("Your stairs", "First flight")
  tab = open_game()
  tab.click(title)
  tab.click("Let go")
  wait(2s)
  save_layout(tab, House.library.stairs())
  wait(10s)
  is_abandoned = title == "Your stairs"
  expect tab.is_disabled("Back to the top") == is_abandoned
  expect tab.is_visible(if is_abandoned { "Your tries (0)" } else { "Your tries (1)" })
}

test "a walk that ends before a change is heard of is a try on the layout that it was walked on" {
  set_time_limit(2m)
  tab = open_your_stairs()
  other = edited(House.first_flight.stairs(), :tread(3, 28))
  tab.click("Let go")
  tab.store(:local, "your_stairs", json.encode(Draft { layout: other }), is_heard: false)
  expect verdict(tab) == "Standing on the doormat!"
  tab.reload()
  tab.click("Your stairs")
  expect tab.is_visible("Your tries (0)") and ticked(tab).is_empty()
  save_layout(tab, House.first_flight.stairs())
  expect tab.is_visible("Your tries (1)") and ticked(tab) == ["Your stairs"]
}
