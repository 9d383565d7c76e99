// The layout of Your stairs, which the browser keeps and its windows share, and the state of the
// editor in this one.
import storage
import ./draft { Draft, Underway }
import ./layout { Edit, fewest_steps, most_steps }

live saved = storage.slot("your_stairs", Draft())
pub live layout = @saved.value.layout
pub live can_undo = not @saved.value.earlier.is_empty()
pub live can_add = @layout.steps.size < most_steps
pub live can_remove = @layout.steps.size > fewest_steps

pub var is_editing = false

// If the step that was asked for has gone, the last one is picked.
var asked_for = 1
pub live picked = min(@asked_for, @layout.steps.size)

var underway: Underway? = none

pub fn toggle_editor() { @is_editing = not @is_editing }

pub fn close_editor() { @is_editing = false }

pub fn pick(step: Int) { @asked_for = step }

pub fn apply(change: Edit) { @saved.change(draft => draft.apply(change)) }

pub fn undo() { @saved.change(draft => draft.undo()) }

// A field's moves are one edit, until its adjustment is finished.
pub fn adjust(change: Edit) {
  so_far = @underway
  @underway = @saved.change(draft => draft.adjust(change, so_far))
}

// Any edit of a field will do to say which one.
pub fn finish_adjusting(change: Edit) { @underway = @underway?.finish(change) }

pub fn add_step() {
  copied = @picked
  apply(:add(copied))
  pick(copied + 1)
}

pub fn remove_step() {
  apply(:remove(@picked))
  pick(@picked)
}
