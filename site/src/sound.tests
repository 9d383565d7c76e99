import test_tabs { becomes_true, css, wait }
import ./helpers { let_go, open_game, play_throw, set_sliders, verdict }
import ./houses { House }
import ./run { throw_of }

// As in a browser, a note that's played before the speaker has been woken is lost.
shared type Ear { is_awake: Bool = false, twangs: List<F64> = [], chimes: Int = 0 }

Ear is Speaker {
  fn wake(edit self) { @is_awake = true }

  fn play(edit self, pitch: F64, swoop: F64) {
    if not @is_awake { return }
    if swoop > 1.0 { @twangs.push(pitch) } else { @chimes += 1 }
  }
}

with test_tabs, Speaker = Ear {}

test "each stride and hop twangs a note lower, and getting home chimes" {
  set_time_limit(2m)
  tab = open_game()
  _ = play_throw(tab, throw_of(60, 4, 53, 71), on: :library)
  wait(1s)
  expect Speaker.twangs.map(it => it.round()) == [880.0, 740.0, 659.0, 554.0, 494.0, 440.0]
  expect Speaker.chimes == 4
}

test "a muted walk is silent" {
  set_time_limit(2m)
  tab = open_game()
  tab.click("Sound")
  _ = let_go(tab)
  wait(1s)
  expect Speaker.twangs.is_empty() and Speaker.chimes == 0
}

test "turning the sound on in the middle of a walk makes the rest of it heard" {
  set_time_limit(2m)
  tab = open_game()
  tab.store(:local, "is_muted", "true")
  tab.click("Let go")
  wait(1500ms)
  tab.click("Sound")
  _ = verdict(tab)
  wait(1s)
  expect Speaker.twangs.size == 5 and Speaker.chimes == 4
}

test "two footfalls in the same frame both twang" {
  set_time_limit(2m)
  tab = open_game()
  _ = play_throw(tab, throw_of(46, 10, 100, 0))
  expect tab.count(css(".tick")) == 6 and tab.count(css(".tick[x1='201']")) == 2
  expect Speaker.twangs.size == 6
}

test "with the sound on, every footfall that's played twangs once, in a walk or a replay" {
  set_time_limit(3m)
  (house, throw) =
    each((House.moving_day, throw_of(35, 4, 96, 100)), (House.cottage, throw_of(40, 8, 76, 82)))
  tab = open_game()
  tab.set_frame_rate(each(5, 20))
  tab.store(:local, "is_muted", "true")
  tab.click(house.title)
  set_sliders(tab, throw)
  tab.click("Let go")
  if each(true, false) { tab.click("Sound") } else { tab.press_in("Sound", "enter") }
  expect becomes_true(60s, () => tab.count(css(".verdict")) == 1)
  footfalls = tab.count(css(".tick"))
  walked = copy Speaker.twangs
  expect walked.size == footfalls >= 5
  for i in 1..walked.size { expect walked[i] < walked[i - 1] }

  // Jumping about in the walk is silent.
  for frame in ["0", tab.value("Moment"), "0"] {
    tab.type("Moment", frame)
    wait(400ms)
  }

  tab.click("Replay")
  expect becomes_true(60s, () => tab.is_visible("Replay"))
  expect Speaker.twangs == walked + walked
}
