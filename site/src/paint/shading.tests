// Reads the shadow back from the canvas, at the places where its walk's own marks were.
import math { tau }
import test_tabs { BrowserTab, wait }
import ../hand { Throw }
import ../helpers { color_in_hall, open_editor, open_game, play_throw, top_step_view, wide_view }
import ../houses { House }
import ../layout { one_slipper }
import ../run { finished, throw_of }
import ../stairs { Staircase }
import ../walk { Contact }

with test_tabs

fn is_gray(color: (Int, Int, Int)) -> Bool {
  (color.0 - color.1).abs() < 16 and (color.1 - color.2).abs() < 16
}

fn count_inked(tab: BrowserTab, view_of: Camera, contact: Contact, offsets: [Vector]) -> Int {
  offsets.count(offset => {
    place = vector(contact.x, F64(contact.surface.height)) + offset
    color = color_in_hall(tab, view_of, place)
    is_gray(color) and color.1 < 112
  })
}

// The current walk's prints and paths may lie over part of a ring.
fn has_ring(tab: BrowserTab, view_of: Camera, contact: Contact) -> Bool {
  size = max(3.0, 6.5 / view_of.scale)
  around = List.filled_by(16, i => F64(i) * tau / 16.0).map(it => vector(it.cos(), it.sin()) * size)
  count_inked(tab, view_of, contact, around) >= 8
}

fn has_cross(tab: BrowserTab, view_of: Camera, contact: Contact) -> Bool {
  (across, up) = (0.95 * max(9.9, 10.4 / view_of.scale), 0.95 * max(4.8, 10.4 / view_of.scale))
  tips = [vector(across, up), vector(-across, up), vector(across, -up), vector(-across, -up)]
  count_inked(tab, view_of, contact, tips) == 4
}

// Of the steps that a throw comes down on, those that have a ring, and those that have a cross.
fn marked(tab: BrowserTab, stairs: Staircase, throw: Throw) -> (List<Int>, List<Int>) {
  if tab.is_visible("Whole staircase") { tab.click("Whole staircase") }
  wait(3s)
  wide = wide_view(tab, stairs)
  run = finished(stairs, throw)
  var contacts = run.walk.footfalls.map(it => it.contact) + run.walk.trailings
  began = run.walk.verdict().contact()
  if not contacts.any(it => it.surface.step == began.surface.step) { contacts.push(began) }
  (
    contacts.filter(it => has_ring(tab, wide, it)).map(it => it.surface.step),
    contacts.filter(it => has_cross(tab, wide, it)).map(it => it.surface.step),
  )
}

const first_flight: Staircase = House.first_flight.stairs()

// These are named for how they end on First flight.
const home: Throw = throw_of(44, 5, 80, 45)
const tumble: Throw = throw_of(59, 9, 80, 51)
const stall: Throw = throw_of(44, 5, 20, 45)

test "a walk's rings appear when its marks go, and stay behind the next walk, on a phone too" {
  set_time_limit(4m)
  tab = open_game()
  tab.resize(each(1280, 360), 800)
  _ = play_throw(tab, home)
  expect marked(tab, first_flight, home) == ([], [])
  tab.type("Flick", "46")
  expect marked(tab, first_flight, home) == ([1, 2, 3, 4, 5, 6], [])

  // The tumble ends standing on the doormat's ring, until it's wound back.
  _ = play_throw(tab, tumble)
  rings = marked(tab, first_flight, home).0
  expect rings.has(5) and not rings.has(6)
  tab.type("Moment", "0")
  expect marked(tab, first_flight, home) == ([1, 2, 3, 4, 5, 6], [])
  tab.click("Try again")
  expect marked(tab, first_flight, tumble) == ([1, 2, 3], [4])
  expect not marked(tab, first_flight, home).0.has(5)
}

test "hops have rings, a trailing end has none, and a shadow is there on coming back to its tab" {
  set_time_limit(4m)
  (house, throw, rings, crosses): (House, Throw, List<Int>, List<Int>) = match each(0..2) {
    0 => (:library, throw_of(60, 4, 53, 71), [1, 2, 3, 5, 6, 7], [])
    else => (:bedtime, throw_of(60, 3, 74, 93), [1, 3, 4], [4])
  }

  tab = open_game()
  _ = play_throw(tab, throw, on: house)
  tab.click("Cellar")
  tab.click(if house == :library { "Library finished" } else { "Bedtime" })
  expect marked(tab, house.stairs(), throw) == (rings, crosses)
}

test "the shadow shows with the editor open, but only on the layout that was walked" {
  set_time_limit(4m)
  stairs = one_slipper()
  tab = open_editor()
  tab.click("Step 2")
  tab.click("A slipper")
  tab.click("Done")
  throw = throw_of(44, 5, 80, 45)
  _ = play_throw(tab, throw)
  tab.click("Try again")
  expect marked(tab, stairs, throw) == ([1, 2, 3], [3])
  tab.click("Edit stairs")
  tab.click("Step 4")
  expect marked(tab, stairs, throw) == ([1, 2, 3], [3])

  // A book leaves the camera where it was.
  tab.click("A book")
  expect marked(tab, stairs, throw) == ([], [])
  tab.click("Undo")
  expect marked(tab, stairs, throw) == ([1, 2, 3], [3])
  tab.click("First flight")
  expect marked(tab, first_flight, throw) == ([], [])
}

test "Show last walk hides the shadow, which is still replaced, and its cross shows round the spring" {
  set_time_limit(4m)
  tab = open_game()
  tab.resize(each(1280, 360), 800)
  _ = play_throw(tab, home)
  tab.type("Flick", "46")
  tab.click("Show last walk")
  expect marked(tab, first_flight, home) == ([], [])
  expect tab.is_visible(
    "Last walk: 44 coils, stiffness 5, arch 80%, flick 45%. Standing on the doormat!"
  )

  _ = play_throw(tab, stall)
  tab.click("Try again")
  expect marked(tab, first_flight, stall) == ([], [])
  expect tab.is_visible(
    "Last walk: 44 coils, stiffness 5, arch 20%, flick 45%. Stalled on the top step"
  )
  tab.click("Show last walk")
  expect marked(tab, first_flight, stall) == ([], [0])
  expect marked(tab, first_flight, home).0.is_empty()
}

test "the path of each end is gray" {
  set_time_limit(2m)
  tab = open_game()
  _ = play_throw(tab, home)
  run = finished(first_flight, home)
  tab.click("Back to the top")
  wait(3s)
  close = top_step_view(tab)

  // The head is over step 3 just before it lands there, and the tail is over step 2.
  (head, tail) = (run.walk.footfalls[3].contact, run.walk.footfalls[2].contact)
  for place in [
    run.frames[head.frame - 8].head().center,
    run.frames[tail.frame - 8].tail().center,
  ] {
    color = color_in_hall(tab, close, place)
    expect is_gray(color) and 112 < color.1 < 160
  }
}
