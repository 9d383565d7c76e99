import ./stairs { Staircase }

fn entry(course: Course, outcome: Outcome, strides: Int = 0) -> Try {
  Try { course, throw: House.first_flight.hint(), outcome, step: 1, strides }
}

// Each number below 465 gives a different layout.
fn own(number: Int) -> Course {
  stairs = House.first_flight.stairs()
  :own(Staircase { ..stairs, last_rise: 14 + number % 15, doormat_width: 30 + number / 15 })
}

test "a full notebook drops its oldest try, but remembers what was finished" {
  var notebook = Notebook {}
  notebook.add(entry(:house(:library), :home, 7))
  for strides in 0..200 { notebook.add(entry(:house(:cellar), :stall, strides)) }
  expect notebook.tries_on(:house(:library)).is_empty() and notebook.finished == [House.library]
  expect notebook.tries_on(:house(:cellar)).map(it => it.strides) == List.filled_by(200, i => i)
}

test "a layout shares nothing with the staircase that it's a copy of" {
  pair: List<Course> = [:house(:library), :own(House.library.stairs())]
  won = each(0, 1)
  var notebook = Notebook {}
  notebook.add(entry(pair[won], :home))
  expect notebook.has_finished(pair[won]) and notebook.tries_on(pair[won]).size == 1
  expect not notebook.has_finished(pair[1 - won]) and notebook.tries_on(pair[1 - won]).is_empty()
}

test "a layout's tries share the limit with the others, and its tick outlasts them" {
  var notebook = Notebook {}
  notebook.add(entry(own(0), :home))
  for _ in 0..199 { notebook.add(entry(:house(:cellar), :stall)) }
  expect notebook.tries_on(own(0)).size == 1
  notebook.add(entry(own(1), :tumble))
  expect notebook.tries_on(own(0)).is_empty()
  expect notebook.has_finished(own(0)) and not notebook.has_finished(own(1))
}

test "the hundred layouts that were finished last are remembered, and a second win renews one" {
  var notebook = Notebook {}
  for number in 0..100 { notebook.add(entry(own(number), :home)) }
  for number in [50, 0, 100] { notebook.add(entry(own(number), :home)) }
  expect List.filled_by(101, i => i).filter(it => not notebook.has_finished(own(it))) == [1]
}

test "a saved try or tick whose layout breaks a limit isn't read" {
  var notebook = Notebook {}
  notebook.add(entry(own(0), :home))
  text = json.encode(each(Notebook { tries: notebook.tries }, Notebook { ..notebook, tries: [] }))
  expect json.try_decode<Notebook>(text) is not none
  expect json.try_decode<Notebook>(text.replace(`"doormat_width":30`, `"doormat_width":29`)) is none
}
