// The layout that's being built, and the ones that Undo can bring back.
import json { Json }
import ./houses { House }
import ./layout { Edit, Layout, edited }

const most_undone = 50

// The last of `earlier` is the layout as it was before the latest edit.
pub data Draft { layout: Layout, earlier: List<Layout> = [] }
pub Draft is Json

pub fn Draft.new() -> Draft { Draft { layout: House.first_flight.stairs() } }

pub fn Draft.apply(edit self, change: Edit) {
  claim @layout == edited(old @layout, change)

  // The last 50 edits can be undone. One that changes nothing isn't counted.
  spec all_earlier = old @earlier + [old @layout]
  claim if @layout == old @layout {
    @earlier == old @earlier
  } else {
    @earlier == all_earlier[max(0, all_earlier.size - 50)..]
  }

  next = edited(@layout, change)
  if next == @layout { return }
  @earlier.push(replace(edit @layout, next))
  @earlier.remove_range(0, max(0, @earlier.size - most_undone))
}

pub fn Draft.undo(edit self) {
  claim if (old @earlier).is_empty() {
    identical(self, old self)
  } else {
    @earlier + [@layout] == old @earlier
  }

  if @earlier.pop() is some(previous) { @layout = previous }
}

// The draft as it was before a drag of a slider, and as that drag has left it so far.
pub data Slide { before: Draft, after: Draft }

// One move of a slider. It takes the place of the drag's earlier moves, unless another window has
// made an edit since, which would then be lost.
pub fn Draft.slide(edit self, change: Edit, so_far: Slide?) -> Slide {
  // Whatever is known of earlier moves, it changes only what it names, and takes nothing back.
  claim @layout == edited(old @layout, change)

  claim result.before
    == (if so_far is some(it) and it.after == old self { it.before } else { old self })
  claim result.after == self and @layout == edited(result.before.layout, change)

  // However long the drag, it's one edit at most.
  claim if @layout == result.before.layout {
    @earlier == result.before.earlier
  } else {
    all_earlier = result.before.earlier + [result.before.layout]
    @earlier == all_earlier[max(0, all_earlier.size - 50)..]
  }

  if so_far is some(slide) and slide.after == self { self = slide.before }
  before = copy self
  @apply(change)
  Slide { before, after: self }
}
