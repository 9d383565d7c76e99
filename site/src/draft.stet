// The layout that's being built, and the ones that Undo can bring back.
import json { Json }
import ./houses { House }
import ./layout { Edit, Layout, Part, edited }

const most_undone = 50

// The last of `earlier` is the layout as it was before the latest edit.
pub data Draft { layout: Layout, earlier: List<Layout> = [] }
pub Draft is Json

pub fn Draft.new() -> Draft { Draft { layout: House.first_flight.stairs() } }

pub fn Draft.apply(edit self, change: Edit) {
  claim @layout == edited(old @layout, change)

  // The last 50 edits can be undone. One that changes nothing isn't counted.
  spec all_earlier = old @earlier + [old @layout]
  claim if @layout == old @layout {
    @earlier == old @earlier
  } else {
    @earlier == all_earlier[max(0, all_earlier.size - 50)..]
  }

  next = edited(@layout, change)
  if next == @layout { return }
  @earlier.push(replace(edit @layout, next))
  @earlier.remove_range(0, max(0, @earlier.size - most_undone))
}

pub fn Draft.undo(edit self) {
  claim if (old @earlier).is_empty() {
    identical(self, old self)
  } else {
    @earlier + [@layout] == old @earlier
  }

  if @earlier.pop() is some(previous) { @layout = previous }
}

// A drag of a slider, by the move that it made last. A held key counts as a drag.
pub data Stroke { change: Edit, is_held: Bool = true }

fn Stroke.holds(self, part: Part?) -> Bool { @is_held and @change.part() == part }

// A drag and any others that have overlapped it, with the one that moved last at the end. It has
// the draft as it was before them, and as they've left it so far.
pub data Slide { before: Draft, strokes: List<Stroke>, after: Draft }

// Ends the drag of one part, and gives none if that leaves nothing held.
pub fn Slide.release(take self, part: Part) -> Slide? {
  strokes = @strokes.map(it => Stroke { ..it, is_held: it.is_held and not it.holds(part) })
  if strokes.any(it => it.is_held) { Slide { ..self, strokes } } else { none }
}

// One move of a slider. In what can be undone, it takes the place of its drag's earlier moves,
// unless some other kind of edit has come since, or one from another window.
pub fn Draft.slide(edit self, change: Edit, so_far: Slide?) -> Slide {
  // Whatever is known of earlier moves, it changes only what it names, and takes nothing back.
  claim @layout == edited(old @layout, change)

  spec going_on = if so_far?.after == old self { so_far } else { none }
  claim result.before == (going_on?.before else old self) and result.after == self

  // However long a drag, it's one edit at most, if no other has overlapped it.
  spec is_alone = going_on is not some(it) or it.strokes.all(other => other.holds(change.part()))
  claim if is_alone {
    all_earlier = result.before.earlier + [result.before.layout]
    result.strokes == [Stroke { change }]
      and if @layout == result.before.layout {
        @earlier == result.before.earlier
      } else {
        @earlier == all_earlier[max(0, all_earlier.size - 50)..]
      }
  }

  next = edited(@layout, change)
  var others = List<Stroke>()
  if so_far is some(slide) and slide.after == self {
    self = slide.before
    others = slide.strokes.filter(it => not it.holds(change.part()))
  }

  before = copy self
  for other in others { @apply(other.change) }
  @apply(:replace(next))
  Slide { before, strokes: others + [Stroke { change }], after: self }
}
