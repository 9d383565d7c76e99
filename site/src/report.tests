import test_tabs { BrowserTab, css, wait }
import ./helpers { badge_drop, blue, color_in_hall, let_go, open_game, play_throw, red, wide_view }
import ./houses { House }
import ./plane { vector }
import ./run { finished, throw_of }

with test_tabs

test "a walk to the doormat lists every footfall, and leads on to the next staircase" {
  set_time_limit(2m)
  tab = open_game()
  expect play_throw(tab, throw_of(56, 3, 80, 45), on: :library) == "Standing on the doormat!"
  expect tab.texts(css(".footfalls .blue")) == ["1", "3", "5", "7"]
  expect tab.texts(css(".footfalls .red")) == ["2", "4", "6"]
  expect tab.texts(css(".footfalls .place")) == [
    "Step 1",
    "The book on step 2",
    "Step 3",
    "The book on step 4",
    "Step 5",
    "The books on step 6",
    "The doormat",
  ]

  // Every riser is 20 high. A book is 3 thick, and the doormat is 2.
  drops = tab.texts(css(".footfalls small")).map(text => text.trim().first_bytes(2))
  expect drops == ["20", "17", "23", "17", "23", "14", "24"]
  footfalls = finished(House.library.stairs(), House.library.hint()).walk.footfalls[1..]
  times = footfalls.map(footfall => "{(F64(footfall.contact.frame) / 60.0).to_fixed(1)} s")
  expect tab.texts(css(".footfalls small")).map(text => copy (text.cut_text("· ").1 else ""))
    == times
  expect tab.texts(css(".account")) == ["It took 7 strides, and reached the doormat at {times[6]}."]

  tab.click("Next: Cellar")
  expect tab.count(css(".verdict")) == 0 and tab.count(css(".footfalls li")) == 0
  expect tab.has_text(css(".blurb"), "Steep")
}

// Each line under Footfalls, without its time.
fn listed(tab: BrowserTab) -> List<Text> {
  tab.texts(css(".footfalls li")).map(line => copy line.cut_text(" cm down").0)
}

test "a hop is listed in its turn with no number, and the next drop is measured from it" {
  set_time_limit(2m)
  tab = open_game()
  expect play_throw(tab, throw_of(60, 4, 53, 71), on: :library) == "Standing on the doormat!"
  expect listed(tab) == [
    "1 blue end, Step 1 20",
    "2 red end, The book on step 2 17",
    "hop red end, Step 3 23",
    "3 blue end, Step 5 40",
    "4 red end, The books on step 6 14",
    "hop red end, The doormat 24",
  ]

  details = tab.texts(css(".footfalls small"))
  expect details[2] == "23 cm down · 2.7 s" and details[5] == "24 cm down · 5.0 s"
  expect tab.texts(css(".account")) == ["It took 4 strides, and reached the doormat at 5.0 s."]
  expect tab.count(css(".chart .tick")) == 6
}

test "a spring that hops onto the doormat and stalls there is told that it arrived too fast" {
  set_time_limit(2m)
  tab = open_game()
  expect play_throw(tab, throw_of(36, 5, 89, 60), on: :library) == "Stalled on the doormat"
  expect tab.texts(css(".verdict .muted")) == ["It arrived too fast. Try a softer spring."]
  expect tab.texts(css(".footfalls .stride")) == ["1", "2", "3", "4"]
  expect listed(tab).last() == "hop red end, The doormat 24"
  expect tab.texts(css(".footfalls small")).last() == "24 cm down · 2.9 s"
  expect tab.has_text(css(".account"), "The red end landed at 2.9 s")
}

test "the advice leaves out what the sliders can't give" {
  set_time_limit(2m)
  mix = "Try another mix of arch and flick."
  (house, throw, advice) = each(
    (House.cottage, throw_of(53, 10, 89, 4), "It needs more reach. Try a longer spring."),
    (House.library, throw_of(60, 1, 75, 13), "It fell short and tripped. {mix}"),
    (House.first_flight, throw_of(44, 1, 100, 100), "It arrived too fast. {mix}"),
    (House.cellar, throw_of(51, 1, 89, 50), "It overstepped. Try a gentler flick."),
    (House.library, throw_of(60, 5, 98, 0), "It overstepped. Try a softer spring."),
    (House.library, throw_of(49, 1, 85, 0), "It overstepped. {mix}"),
    (House.cellar, throw_of(60, 10, 99, 60), mix),
    (House.first_flight, throw_of(32, 9, 83, 0), "It took off. Try a softer spring."),
  )
  tab = open_game()
  _ = play_throw(tab, throw, on: house)
  expect tab.texts(css(".verdict .muted")) == [advice]
}

test "a full flick that stalls on the top step is told only to arch further" {
  set_time_limit(2m)
  tab = open_game()
  expect play_throw(tab, throw_of(46, 3, 16, 100), on: :library) == "Stalled on the top step"
  expect tab.texts(css(".verdict .muted")) == ["Try arching it further."]
}

test "the longest spring stalls on a slipper after three strides, and is told only to be stiffer" {
  set_time_limit(2m)
  tab = open_game()
  expect play_throw(tab, throw_of(60, 3, 74, 93), on: :bedtime)
    == "Stalled on the slipper on step 4"
  expect tab.texts(css(".verdict .muted")) == ["It needs more reach. Try a stiffer spring."]
  expect tab.texts(css(".footfalls .stride")) == ["1", "2", "3"]
}

const too_late = "It ended up standing on the doormat, but that doesn't count after a tumble."

test "a tumble that ends standing on the doormat says so, and is still a tumble" {
  set_time_limit(2m)
  tab = open_game()
  expect play_throw(tab, throw_of(59, 9, 80, 51)) == "Tumbled on step 4"
  expect tab.texts(css(".account"))
    == ["After 3 strides, its side hit at 2.6 s with neither end down. {too_late}"]
  expect tab.texts(css(".verdict .muted"))
    == ["It overstepped. Try a softer spring, or a gentler flick."]
  expect tab.count(css(".done")) == 0
  tab.click("Your tries (1)")
  expect tab.texts(css("tbody td"))
    == ["1", "59", "9", "80", "51", "3", "Tumbled on step 4", "Set up"]
}

test "a fall that ends standing on the doormat says so too" {
  set_time_limit(2m)
  tab = open_game()
  _ = play_throw(tab, throw_of(41, 10, 66, 41))
  account = tab.texts(css(".account"))[0]
  expect account.contains("it left the stairs altogether") and account.ends_with(" s. {too_late}")
}

// The first ends standing on the bare floor, and the second touches the doormat but doesn't stand.
test "another tumble, or a win, isn't told that standing doesn't count" {
  set_time_limit(2m)
  (house, throw, opening) = each(
    (House.cellar, throw_of(51, 1, 89, 50), "After "),
    (House.library, throw_of(49, 1, 85, 0), "After "),
    (House.first_flight, throw_of(44, 5, 80, 45), "It took 6 strides"),
  )
  tab = open_game()
  _ = play_throw(tab, throw, on: house)
  account = tab.texts(css(".account"))[0]
  expect account.starts_with(opening) and not account.contains(too_late)
}

test "the blue end can hop too" {
  set_time_limit(2m)
  tab = open_game()
  expect play_throw(tab, throw_of(57, 10, 98, 98)) == "Standing on the doormat!"
  expect tab.has_text(css(".account"), "It took 3 strides")
  expect listed(tab) == [
    "1 blue end, Step 2 40",
    "2 red end, Step 4 40",
    "3 blue end, Step 5 20",
    "hop blue end, The doormat 18",
  ]

  expect tab.texts(css(".footfalls .blue")) == ["1", "3", "hop"]
}

test "an end that bounces before it hops adds no line for its bounces" {
  set_time_limit(2m)
  tab = open_game()
  expect play_throw(tab, throw_of(58, 1, 54, 74), on: :library) == "Standing on the doormat!"
  expect tab.has_text(css(".account"), "It took 5 strides")
  expect listed(tab)[3..] == [
    "4 red end, The book on step 4 17",
    "hop red end, Step 5 23",
    "5 blue end, The books on step 6 14",
    "hop blue end, The doormat 24",
  ]
}

test "settling into a slipper isn't a hop, and nor is going on down after a tumble" {
  set_time_limit(2m)
  (house, throw, headline, strides) = each(
    (House.bedtime, throw_of(58, 3, 72, 56), "Stalled on the slipper on step 4", 4),
    (House.first_flight, throw_of(59, 9, 80, 51), "Tumbled on step 4", 3),
  )
  tab = open_game()
  expect play_throw(tab, throw, on: house) == headline
  expect tab.count(css(".footfalls .stride")) == strides and listed(tab).size == strides
}

test "a pile that stays still on the doormat has won, though it would have crept off" {
  set_time_limit(2m)
  tab = open_game()
  expect play_throw(tab, throw_of(45, 10, 63, 72), on: :cellar) == "Standing on the doormat!"
  expect tab.texts(css(".account")) == ["It took 7 strides, and reached the doormat at 4.0 s."]
  expect listed(tab).has("6 red end, Step 7 54")
}

test "a slow walk is over when neither end has landed lower for five seconds" {
  set_time_limit(2m)
  tab = open_game()
  expect play_throw(tab, throw_of(45, 3, 86, 30), on: :cottage) == "Stalled on step 2"
  expect tab.texts(css(".account"))
    == ["The red end landed at 1.5 s, and neither end landed lower."]
  expect tab.texts(css(".clock")) == ["6.2 s"]
}

test "scrapes aren't footfalls, so a walk can begin with a long hop" {
  set_time_limit(2m)
  tab = open_game()
  expect play_throw(tab, throw_of(50, 5, 92, 89), on: :moving_day) == "Standing on the doormat!"
  expect listed(tab)[..2] == ["hop red end, The slipper on step 4 84", "1 blue end, Step 5 22"]
  expect tab.texts(css(".footfalls small"))[0] == "84 cm down · 1.1 s"
  expect tab.has_text(css(".account"), "It took 6 strides")
}

// This and the next are among README.md's known limits.
test "with an end stuck in a slipper on the last step, the advice points the wrong way" {
  set_time_limit(2m)
  tab = open_game()
  tab.visit("/#stairs=14.25-28.22.slipper-28.57")
  expect play_throw(tab, throw_of(43, 7, 90, 91)) == "Stalled on the doormat"
  expect tab.texts(css(".verdict .muted")) == ["It arrived too fast. Try a softer spring."]
  tab.type("Stiffness", "8")
  expect let_go(tab) == "Standing on the doormat!"
  expect tab.has_text(css(".account"), "It took 2 strides")
}

test "a stall is named for a brief touch of the floor, though its last stride is on the doormat" {
  set_time_limit(2m)
  tab = open_game()
  expect play_throw(tab, throw_of(46, 7, 90, 17), on: :cellar) == "Stalled on the floor"
  expect tab.texts(css(".footfalls b")).last() == "8"
  expect tab.texts(css(".footfalls .place")).last() == "The doormat"
  tab.click("Your tries (1)")
  expect tab.texts(css("tbody td"))
    == ["1", "46", "7", "90", "17", "8", "Stalled at the bottom", "Set up"]
}

test "each footfall has a badge in its end's color, below where it landed" {
  set_time_limit(2m)
  tab = open_game()
  _ = let_go(tab)
  wait(3s)
  stairs = House.first_flight.stairs()
  run = finished(stairs, House.first_flight.hint())
  wide = wide_view(tab, stairs, run: run)
  footfalls = run.walk.footfalls
  for stride, height in [0.0, -20.0, -40.0, -60.0, -80.0, -100.0, -118.0] {
    color = color_in_hall(tab, wide, vector(footfalls[stride].contact.x + 2.5, height - badge_drop))
    expect (color == blue) == (stride % 2 == 1)
    expect (color == red) == (stride % 2 == 0 and stride > 0)
  }
}

test "a stall and a tumble are each flagged where they began" {
  set_time_limit(2m)
  (house, throw, headline, color) = each(
    (House.bedtime, throw_of(44, 2, 80, 45), "Stalled on the slipper on step 4", (138, 90, 0)),
    (House.first_flight, throw_of(44, 5, 80, 100), "Tumbled on step 2", (142, 36, 112)),
  )
  tab = open_game()
  expect play_throw(tab, throw, on: house) == headline
  wait(3s)
  run = finished(house.stairs(), throw)
  began = run.walk.verdict().contact()
  wide = wide_view(tab, house.stairs(), run: run)
  expect color_in_hall(tab, wide, vector(began.x, F64(began.surface.height))) == color
}
