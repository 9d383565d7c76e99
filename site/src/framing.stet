// When the picture is wide enough for the whole staircase, and when it's close up on the spring.
import ./workshop

// These are all the things that change the picture's width, apart from the player asking.
pub table Cue      | goes_wide: Bool {
  course_chosen    | true
  editor_toggled   | true
  throw_begun      | false
  walk_finished    | true
  lead_up_replayed | false
  walk_cleared     | false
}

var wants_wide = false

// While the editor is open, every step has to be there to be picked.
pub live is_wide = @wants_wide or workshop.is_editing

pub fn follow(cue: Cue) { @wants_wide = cue.goes_wide }

pub fn toggle() { @wants_wide = not @wants_wide }
