// The record of a player's tries, and of the staircases that they've finished.
import json { Json }
import ./course { Course }
import ./hand { Throw }
import ./houses { House }
import ./layout { Layout }
import ./walk { Walk }

pub const most_tries_kept = 200
const most_layouts_kept = 100

pub type Outcome = home | stall | tumble
Outcome is Json

// `step` is where the walk ended or went wrong.
pub data Try { course: Course, throw: Throw, outcome: Outcome, step: Int, strides: Int }

Try is Json {
  version = 2
  fn upgrade(take old: TryV1) -> Try {
    TryV1 { house, throw, outcome, step, strides } = old
    Try { course: :house(house), throw, outcome, step, strides }
  }
}

// A try as it was saved when there were only the six.
data TryV1 { house: House, throw: Throw, outcome: Outcome, step: Int, strides: Int }
TryV1 is Json

pub fn Try.new(course: Course, throw: Throw, walk: Walk) -> Try {
  claim result.course == course and result.throw == throw and result.strides == walk.strides()
  claim match walk.verdict() {
    :home(finish) => result.outcome == :home and result.step == finish.surface.step
    :stall(began) => result.outcome == :stall and result.step == began.surface.step
    :tumble(began) => result.outcome == :tumble and result.step == began.surface.step
  }

  verdict = walk.verdict()
  outcome: Outcome = match verdict {
    :home(_) => :home
    :stall(_) => :stall
    :tumble(_) => :tumble
  }

  Try { course, throw, outcome, step: verdict.contact().surface.step, strides: walk.strides() }
}

// Old tries are dropped, so the finished staircases have lists of their own.
pub data Notebook {
  tries: List<Try> = [],
  finished: List<House> = [],
  // The one that was finished most recently is last.
  finished_layouts: List<Layout> = [],
}

pub Notebook is Json { is_saved = true }

pub fn Notebook.add(edit self, entry: Try) {
  // One of the six is ticked by getting home on it, and by nothing else, and it stays ticked.
  claim every house: House {
    @has_finished(:house(house))
      == (old @has_finished(:house(house))
        or (entry.course == :house(house) and entry.outcome == :home))
  }

  // A layout is never ticked by a miss, or by a win on anything but that very layout.
  claim every layout: Layout {
    if @has_finished(:own(layout)) and not old @has_finished(:own(layout)) {
      entry.course == :own(layout) and entry.outcome == :home
    }
  }

  claim if entry.outcome == :home { @has_finished(entry.course) }

  // The 100 layouts that were finished most recently are kept, and a second win renews one.
  claim if entry.outcome == :home and entry.course is :own(won) {
    all_won = (old @finished_layouts).filter(it => it != won) + [won]
    @finished_layouts == all_won[max(0, all_won.size - 100)..]
  } else {
    @finished_layouts == old @finished_layouts
  }

  // The last 200 tries are kept, in order.
  spec all_tries = old @tries + [entry]
  claim @tries == all_tries[max(0, all_tries.size - 200)..]

  if entry.outcome == :home { @tick(entry.course) }
  @tries.push(entry)
  if @tries.size > most_tries_kept { @tries.remove_range(0, @tries.size - most_tries_kept) }
}

fn Notebook.tick(edit self, course: Course) {
  match course {
    :house(house) => if not @finished.has(house) { @finished.push(house) }
    :own(layout) => {
      @finished_layouts.retain(it => it != layout)
      @finished_layouts.push(layout)
      @finished_layouts.remove_range(0, max(0, @finished_layouts.size - most_layouts_kept))
    }
  }
}

pub fn Notebook.has_finished(self, course: Course) -> Bool {
  match course {
    :house(house) => @finished.has(house)
    :own(layout) => @finished_layouts.has(layout)
  }
}

pub fn Notebook.tries_on(self, course: Course) -> List<Try> {
  claim every entry in result { entry.course == course }
  claim every entry in @tries {
    if entry.course == course { result.has(entry) }
  }

  @tries.filter(it => it.course == course)
}
