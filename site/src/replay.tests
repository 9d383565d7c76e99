import test_tabs { BrowserTab, css, wait }
import ./helpers { let_go, open_game, play_throw }
import ./houses { House }
import ./run { finished, throw_of }

with test_tabs

fn moment(tab: BrowserTab) -> Int { tab.value("Moment").to_int() else panic("it isn't a number") }

test "a finished walk can be wound to any moment, played, paused and slowed" {
  set_time_limit(2m)
  tab = open_game()
  expect tab.is_disabled("Replay")
  _ = let_go(tab)
  run = finished(House.first_flight.stairs(), House.first_flight.hint())
  expect moment(tab) == run.last_frame() and tab.count(css(".chart .tick")) == 6
  for footfall in run.walk.footfalls[1..] {
    frame = footfall.contact.frame
    expect tab.count(css(".tick[x1='{frame}'][x2='{frame}']")) == 1
  }

  expect tab.attribute(css(".chart path"), "d") == wave.outline(run.frames)

  tab.click("Replay")
  wait(2s)
  tab.click("Pause")
  paused_at = moment(tab)
  wait(1s)
  expect (paused_at - 120).abs() <= 6 and moment(tab) == paused_at

  tab.type("Moment", "90")
  expect tab.texts(css(".clock")) == ["1.5 s"]
  tab.click("Slow motion")
  tab.click("Replay")
  wait(2s)
  expect (moment(tab) - 120).abs() <= 2
}

test "Show where it began plays up to the tumble, and stops there" {
  set_time_limit(2m)
  tab = open_game()
  throw = throw_of(44, 5, 80, 100)
  _ = play_throw(tab, throw)
  began = finished(House.first_flight.stairs(), throw).walk.verdict().contact()
  tab.click("Show where it began")
  expect moment(tab) == began.frame - 45 and tab.is_visible("Whole staircase")
  wait(4s)
  expect moment(tab) == began.frame and tab.is_visible("Replay")

  tab.click("Replay")
  tab.click("Try again")
  expect tab.is_visible("Drag the top over, and flick") and tab.is_disabled("Replay")
}
