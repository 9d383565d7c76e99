fn entry(house: House, outcome: Outcome, strides: Int) -> Try {
  Try { house, throw: house.hint(), outcome, step: 1, strides }
}

test "a full notebook drops its oldest try, but remembers what was finished" {
  var notebook = Notebook {}
  notebook.add(entry(:library, :home, 7))
  for strides in 0..200 { notebook.add(entry(:cellar, :stall, strides)) }
  expect notebook.tries_on(:library).is_empty() and notebook.finished == [House.library]
  expect notebook.tries_on(:cellar).map(it => it.strides) == List.filled_by(200, i => i)
}
