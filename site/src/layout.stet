// A staircase that a player has built, and the edits that can be made to it.
import ./stairs { Clutter, Rise, Staircase, Step, Tread }

pub const fewest_steps = 2
pub const most_steps = 12
pub const narrowest_doormat = 30
pub const widest_doormat = 60

// A step's own type has the limits of its rise and its tread.
pub type Layout = Staircase
  where fewest_steps <= it.steps.size <= most_steps
    and narrowest_doormat <= it.doormat_width <= widest_doormat

pub type DoormatWidth = Int where narrowest_doormat <= it <= widest_doormat

// Steps are numbered from 1, as they are in the list of footfalls.
pub type Edit =
  | rise(step: Int, Rise)
  | tread(step: Int, Tread)
  | clutter(step: Int, Clutter)
  // Puts a copy of the step just below it.
  | add(step: Int)
  | remove(step: Int)
  | last_rise(Rise)
  | doormat(DoormatWidth)
  | replace(Layout)

// Two edits of one field, such as the rise of step 2, leave it as the later one alone would.
pub fn Edit.sets_same_field(self, other: Edit) -> Bool {
  match (self, other) {
    (:rise(a, _), :rise(b, _)) | (:tread(a, _), :tread(b, _)) => a == b
    (:clutter(a, _), :clutter(b, _)) => a == b
    (:last_rise(_), :last_rise(_)) | (:doormat(_), :doormat(_)) => true
    else => false
  }
}

// The limits again, with their numbers written out, so that a slip in a constant is refused.
pub proof fn is_within_limits(layout: Layout) {
  claim 2 <= layout.steps.size <= 12
  claim every step in layout.steps { 14 <= step.rise <= 28 and 22 <= step.tread <= 28 }
  claim 14 <= layout.last_rise <= 28 and 30 <= layout.doormat_width <= 60
}

// Another window may have just taken the step away, or reached the limit. Then nothing changes.
pub fn edited(layout: Layout, change: Edit) -> Layout {
  spec before = layout.steps
  claim match change {
    :add(n) if 1 <= n <= before.size < 12 => result.steps == before[..n] + before[n - 1..]
    :remove(n) if 1 <= n <= before.size and before.size > 2 =>
      result.steps == before[..n - 1] + before[n..]
    :rise(n, rise) if 1 <= n <= before.size =>
      result.steps == before.with_item_at(n - 1, Step { ..before[n - 1], rise })
    :tread(n, tread) if 1 <= n <= before.size =>
      result.steps == before.with_item_at(n - 1, Step { ..before[n - 1], tread })
    :clutter(n, clutter) if 1 <= n <= before.size =>
      result.steps == before.with_item_at(n - 1, Step { ..before[n - 1], clutter })
    :replace(other) => result.steps == other.steps
    else => result.steps == before
  }

  claim (result.last_rise, result.doormat_width) == match change {
    :last_rise(rise) => (rise, layout.doormat_width)
    :doormat(width) => (layout.last_rise, width)
    :replace(other) => (other.last_rise, other.doormat_width)
    else => (layout.last_rise, layout.doormat_width)
  }

  var stairs: Staircase = layout
  count = layout.steps.size
  match change {
    :rise(step, rise) => if 1 <= step <= count { stairs.steps[step - 1].rise = rise }
    :tread(step, tread) => if 1 <= step <= count { stairs.steps[step - 1].tread = tread }
    :clutter(step, clutter) => if 1 <= step <= count { stairs.steps[step - 1].clutter = clutter }
    :add(step) => if 1 <= step <= count < most_steps {
      stairs.steps.insert(step, layout.steps[step - 1])
    }
    :remove(step) => if 1 <= step <= count and count > fewest_steps {
      _ = stairs.steps.remove(step - 1)
    }
    :last_rise(rise) => stairs.last_rise = rise
    :doormat(width) => stairs.doormat_width = width
    :replace(other) => return other
  }

  stairs
}
