// Each edit differs from the one before it.
fn after_edits(count: Int) -> Draft {
  var draft = Draft()
  for i in 0..count { draft.apply(:doormat(30 + i % 31)) }
  draft
}

test "the last fifty edits are undone one at a time, and no more" {
  var draft = after_edits(60)
  for left in reverse 10..60 {
    draft.undo()
    expect draft.layout == after_edits(left).layout
  }

  draft.undo()
  expect draft == Draft { layout: after_edits(10).layout }
}

test "an edit that changes nothing leaves nothing to undo" {
  var draft = Draft()
  draft.apply(:replace(House.first_flight.stairs()))
  draft.apply(:rise(1, 20))
  expect draft == Draft()
}

test "an adjustment is one edit, or none if it ends where it began, even when Undo is full" {
  start = after_edits(each(0, 50))
  var draft = copy start, once = copy start, so_far: Underway? = none
  for rise in 21..=25 { so_far = draft.adjust(:rise(2, rise), so_far) }
  once.apply(:rise(2, 25))
  expect draft == once

  _ = draft.adjust(:rise(2, 20), so_far)
  expect draft == start
}

test "an adjustment keeps an edit that another window makes in the middle of it" {
  var draft = Draft()
  so_far = draft.adjust(:rise(2, 21), none)
  draft.apply(:clutter(4, :book))
  _ = draft.adjust(:rise(2, 22), so_far)
  expect draft.layout.steps[1].rise == 22 and draft.layout.steps[3].clutter == :book
  expect draft.earlier.size == 3
}

test "two adjustments at once are two edits, however often they take turns, even when Undo is full" {
  start = after_edits(each(0, 50))
  var draft = copy start, twice = copy start, so_far: Underway? = none
  for i in 0..60 {
    so_far = draft.adjust(:rise(1, 14 + i % 15), so_far)
    so_far = draft.adjust(:tread(1, 22 + i % 7), so_far)
  }

  twice.apply(:rise(1, 28))
  twice.apply(:tread(1, 25))
  expect draft == twice
}

test "an adjustment that goes on after another step is picked leaves the first step's edit alone" {
  var draft = Draft()
  so_far = draft.adjust(:rise(1, 28), none)
  _ = draft.adjust(:rise(2, 14), so_far)
  expect draft.layout.steps[..2].map(it => it.rise) == [28, 14] and draft.earlier.size == 2
}
