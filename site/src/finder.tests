import test_tabs { BrowserTab, becomes_true, css, wait }
import ./helpers { let_go, open_your_stairs, play_throw, save_layout, sliders, ticked }
import ./layout { Layout, edited, one_slipper }
import ./run { throw_of }
import ./search { awkward, hopeless }

with test_tabs

const offer = "Find a throw that works"
const feeble: List<Text> = ["44 coils", "5 of 10", "20%", "45%"]

fn after_three_misses(layout: Layout) -> BrowserTab {
  tab = open_your_stairs()
  save_layout(tab, layout)
  tab.type("Arch", "20")
  for _ in 0..3 { _ = let_go(tab) }
  tab
}

fn search_to_the_end(tab: BrowserTab) -> Text {
  tab.click(offer)
  for _ in 0..200 {
    if tab.is_visible("Stop") { wait(10ms) }
  }

  tab.texts(css(".news"))[0]
}

test "the third miss offers a search, which sets up a throw and adds no try or tick" {
  set_time_limit(4m)
  tab = open_your_stairs()
  save_layout(tab, one_slipper())
  for misses in 1..=3 {
    expect let_go(tab) == "Stalled on step 3"
    expect tab.is_visible(offer) == (misses == 3)
      and not tab.is_visible("Set up a throw that works")
  }

  expect search_to_the_end(tab).starts_with("Found a throw")
  expect sliders(tab) == ["52 coils", "9 of 10", "80%", "45%"]
    and tab.is_disabled("Back to the top")
  expect tab.is_visible("Your tries (3)") and ticked(tab).is_empty()
  expect let_go(tab) == "Standing on the doormat!" and tab.count(css(".news")) == 0
  expect tab.texts(css(".account")) == ["It took 6 strides, and reached the doormat at 4.6 s."]
}

test "where no hint works, the search goes on to a throw that does" {
  set_time_limit(4m)
  tab = after_three_misses(awkward())
  expect search_to_the_end(tab).starts_with("Found a throw")
  expect let_go(tab) == "Standing on the doormat!"
}

test "a search that finds nothing says so, and leaves the sliders alone" {
  set_time_limit(8m)
  tab = after_three_misses(hopeless())
  expect search_to_the_end(tab) == "None of 100 throws got home."
  expect sliders(tab) == feeble and tab.is_visible("Your tries (3)")
  save_layout(tab, awkward())
  expect tab.count(css(".news")) == 0
}

test "a search shows its progress, and goes on when the spring is put back on top" {
  set_time_limit(4m)
  tab = after_three_misses(one_slipper())
  tab.click(offer)
  expect tab.is_focused("Stop") and tab.texts(css(".searching span")) == ["Trying 1 of 100"]
  wait(25ms)
  tab.click("Try again")
  expect tab.texts(css(".searching span")) == ["Trying 3 of 100"] and tab.is_visible("Stop")
  expect becomes_true(1s, () => sliders(tab)[0] == "52 coils")
}

test "a search that's stopped, in any way, sets nothing" {
  set_time_limit(4m)
  way = each(0..7)
  tab = after_three_misses(one_slipper())
  tab.click("Edit stairs")
  tab.click(offer)
  wait(15ms)
  expect tab.is_visible("Stop")
  match way {
    0 => tab.click("Stop")
    1 => tab.type("Flick", "46")
    2 => tab.click("Let go")
    3 => tab.click("Cellar")
    4 => tab.type("Doormat", "45")
    5 => tab.click("Add a step")
    else => save_layout(tab, edited(one_slipper(), :doormat(45)))
  }

  expect not tab.is_visible("Stop")
  wait(1s)
  expect sliders(tab)[..3] == feeble[..3] and tab.count(css(".news")) == 0
}

test "misses and a found throw belong to one layout" {
  set_time_limit(4m)
  tab = after_three_misses(one_slipper())
  expect search_to_the_end(tab).starts_with("Found a throw")
  save_layout(tab, edited(one_slipper(), :doormat(45)))
  expect tab.count(css(".news")) == 0
  _ = play_throw(tab, throw_of(44, 5, 20, 45))
  expect not tab.is_visible(offer)
  save_layout(tab, one_slipper())
  _ = let_go(tab)
  expect tab.is_visible(offer)
}
