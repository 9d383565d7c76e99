// The layout that's being built, and the ones that Undo can bring back.
import json { Json }
import ./houses { House }
import ./layout { Edit, Layout, edited }

const most_undone = 50

// The last of `earlier` is the layout as it was before the latest edit.
pub data Draft { layout: Layout, earlier: List<Layout> = [] }
pub Draft is Json

pub fn Draft.new() -> Draft { Draft { layout: House.first_flight.stairs() } }

pub fn Draft.apply(edit self, change: Edit) {
  claim @layout == edited(old @layout, change)

  // The last 50 edits can be undone. One that changes nothing isn't counted.
  spec all_earlier = old @earlier + [old @layout]
  claim if @layout == old @layout {
    @earlier == old @earlier
  } else {
    @earlier == all_earlier[max(0, all_earlier.size - 50)..]
  }

  next = edited(@layout, change)
  if next == @layout { return }
  @earlier.push(replace(edit @layout, next))
  @earlier.remove_range(0, max(0, @earlier.size - most_undone))
}

pub fn Draft.undo(edit self) {
  claim if (old @earlier).is_empty() {
    identical(self, old self)
  } else {
    @earlier + [@layout] == old @earlier
  }

  if @earlier.pop() is some(previous) { @layout = previous }
}

// One use of one of the editor's controls, from the press of a pointer or a key to its release.
// However many moves it makes, only the latest is an edit to undo.
pub data Adjustment { latest: Edit, is_finished: Bool = false }

fn Adjustment.goes_on_with(self, change: Edit) -> Bool {
  not @is_finished and @latest.sets_same_field(change)
}

// An adjustment and any others that have overlapped it, with the one that moved last at the end. It
// has the draft as it was before them, and as they've left it so far.
pub data Underway { before: Draft, adjustments: List<Adjustment>, after: Draft }

// Finishes the adjustment of the field that `change` sets, and gives none if it was the last.
pub fn Underway.finish(take self, change: Edit) -> Underway? {
  for edit adjustment in @adjustments {
    if adjustment.goes_on_with(change) { adjustment.is_finished = true }
  }

  if @adjustments.all(it => it.is_finished) { none } else { self }
}

// One move of a control. In what can be undone, it takes the place of its adjustment's earlier
// moves, unless some other kind of edit has come since, or one from another window.
pub fn Draft.adjust(edit self, change: Edit, so_far: Underway?) -> Underway {
  // Whatever is known of earlier moves, it changes only what it names, and takes nothing back.
  claim @layout == edited(old @layout, change)

  spec going_on = if so_far?.after == old self { so_far } else { none }
  claim result.before == (going_on?.before else old self) and result.after == self

  // However long an adjustment, it's one edit at most, if no other has overlapped it.
  spec is_alone =
    going_on is not some(it) or it.adjustments.all(other => other.goes_on_with(change))
  claim if is_alone {
    all_earlier = result.before.earlier + [result.before.layout]
    result.adjustments == [Adjustment { latest: change }]
      and if @layout == result.before.layout {
        @earlier == result.before.earlier
      } else {
        @earlier == all_earlier[max(0, all_earlier.size - 50)..]
      }
  }

  next = edited(@layout, change)

  // An earlier move can't just be undone. It may lie under another adjustment's, and if Undo was
  // full, it pushed the oldest layout out. So the draft is wound back, and the others are replayed.
  var others = List<Adjustment>()
  if so_far is some(underway) and underway.after == self {
    self = underway.before
    others = underway.adjustments.filter(it => not it.goes_on_with(change))
  }

  before = copy self
  for other in others { @apply(other.latest) }

  // The replay only decides what Undo holds. `next` comes from the layout that the player saw, so
  // no slip in the replay could lose an edit.
  @apply(:replace(next))
  Underway { before, adjustments: others + [Adjustment { latest: change }], after: self }
}
