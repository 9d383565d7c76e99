// The shadows that this window has, and the line that tells of one and can hide it.
import ./course { Course }
import ./run { Run }
import ./shadow { Shadow, Shadows }
import ./words

var shadows = Shadows()
pub var is_shown = true

pub fn shadow_on(course: Course) -> Shadow? { @shadows.on(course) }

pub fn keep(run: Run, course: Course) { @shadows.keep(run, course) }

pub view LastWalk(shadow: Shadow) {
  <div class="last-walk">
    <p>{words.last_walk(shadow)}</p>
    <label><input type="checkbox" checked={edit @is_shown}/>"Show last walk"</label>
  </div>
}
