// The record of a player's tries, and of the staircases that they've finished.
import json { Json }
import ./hand { Throw }
import ./houses { House }
import ./walk { Walk }

pub const most_tries_kept = 200

pub type Outcome = home | stall | tumble
Outcome is Json

// `step` is where the walk ended or went wrong.
pub data Try { house: House, throw: Throw, outcome: Outcome, step: Int, strides: Int }
Try is Json

pub fn Try.new(house: House, throw: Throw, walk: Walk) -> Try {
  claim result.house == house and result.throw == throw and result.strides == walk.strides()
  claim match walk.verdict() {
    :home(finish) => result.outcome == :home and result.step == finish.surface.step
    :stall(began) => result.outcome == :stall and result.step == began.surface.step
    :tumble(began) => result.outcome == :tumble and result.step == began.surface.step
  }

  verdict = walk.verdict()
  outcome: Outcome = match verdict {
    :home(_) => :home
    :stall(_) => :stall
    :tumble(_) => :tumble
  }

  Try { house, throw, outcome, step: verdict.contact().surface.step, strides: walk.strides() }
}

// Old tries are dropped, so the finished staircases have a list of their own.
pub data Notebook { tries: List<Try> = [], finished: List<House> = [] }
pub Notebook is Json

pub fn Notebook.add(edit self, entry: Try) {
  // A staircase is ticked by getting home on it, and by nothing else, and it stays ticked.
  claim every house: House {
    @finished.has(house)
      == (old @finished.has(house) or (house == entry.house and entry.outcome == :home))
  }

  // The last 200 tries are kept, in order.
  spec all_tries = old @tries + [entry]
  claim @tries == all_tries[max(0, all_tries.size - 200)..]

  if entry.outcome == :home and not @finished.has(entry.house) { @finished.push(entry.house) }
  @tries.push(entry)
  if @tries.size > most_tries_kept { @tries.remove_range(0, @tries.size - most_tries_kept) }
}

pub fn Notebook.tries_on(self, house: House) -> List<Try> { @tries.filter(it => it.house == house) }
