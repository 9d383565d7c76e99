// What a walk leaves behind: its footfalls, the paths of its ends, and a flag for the verdict.
import browser
import ./brush { Pen, depth, disc, lettering, line, oval, panel }
import ./coils
import ./staircase { near }
import ../camera { Camera }
import ../coil { Coil, radius }
import ../plane { Vector, vector }
import ../run { Run }
import ../walk { Contact, Verdict }

const flagpole = 30.0

const red = "#d8432f"
const blue = "#2f6fde"

pub data Marks {
  footfalls: List<Contact> = [],
  tail_path: List<Vector> = [],
  head_path: List<Vector> = [],
  // The spring as it was at each footfall. They're shown only once the walk has been watched.
  ghosts: List<List<Coil>> = [],
  verdict: Verdict? = none,
}

// The marks that a run has left by a frame.
pub fn left_by(run: Run, frame: Int) -> Marks {
  footfalls = run.walk.footfalls.filter(footfall => footfall.frame <= frame)
  is_finished = run.is_over and frame == run.last_frame()
  Marks {
    footfalls,
    tail_path: run.frames[..frame + 1].map(spring => spring.tail().center),
    head_path: run.frames[..frame + 1].map(spring => spring.head().center),
    ghosts: if is_finished { footfalls[1..].map(it => run.frames[it.frame].coils) } else { [] },
    verdict: if run.is_over { run.walk.verdict() } else { none },
  }
}

// These go behind the spring.
pub fn Marks.paint_traces(self, pen: Pen, camera: Camera) {
  // The badges stop shrinking while their numbers can still be read.
  badge_radius = max(3.4, 8.0 / camera.scale)
  for stride, footfall in @footfalls { paint_footfall(pen, footfall, stride, badge_radius) }
  for ghost in @ghosts { coils.paint_ghost(pen, ghost, 0.22) }
  pen.set_line_dash([0.1, 1.3])
  line(pen, red, 0.55, @tail_path)
  line(pen, blue, 0.55, @head_path)
  pen.set_line_dash([])
}

fn spot(contact: Contact) -> Vector { vector(contact.x, F64(contact.surface.height)) }

// A print on the surface, with the stride's number on the paneling below it.
fn paint_footfall(pen: Pen, footfall: Contact, stride: Int, badge_radius: F64) {
  color = if footfall.touch == :landing(:head) { blue } else { red }
  oval(pen, "{color}70", spot(footfall), radius + 0.6, (radius + 0.6) * depth.y)
  if stride == 0 { return }

  badge = badge_center(footfall)
  line(pen, color, 0.4, [spot(footfall), badge])
  disc(pen, "#ffffff", badge, badge_radius * 1.15)
  disc(pen, color, badge, badge_radius)
  lettering(pen, "#ffffff", "{stride}", badge, badge_radius * 1.2)
}

fn badge_center(footfall: Contact) -> Vector { spot(footfall) + vector(0.0, depth.y * near - 9.0) }

// This goes in front, and is the same size on the screen however far away the camera is.
pub fn Marks.paint_flag(self, pen: Pen, camera: Camera) {
  verdict = @verdict else return
  (text, color) = match verdict {
    :home(_) => return
    :stall(_) => ("The stall began here", "#8a5a00")
    :tumble(_) => ("The tumble began here", "#8e2470")
  }

  at = spot(verdict.contact())
  pixel = 1.0 / camera.scale
  (width, height) = ((F64(text.size) * 8.0 + 20.0) * pixel, 26.0 * pixel)

  // The label slides left to stay in the picture, but not so far as to leave its pole.
  room = camera.to_hall(camera.size).x - 8.0 * pixel - at.x
  corner = at + vector((room - width).clamp(10.0 * pixel - width, -10.0 * pixel), flagpole)
  line(pen, color, 2.0 * pixel, [at, at + vector(0.0, flagpole)])
  disc(pen, "#ffffff", at, 7.0 * pixel)
  disc(pen, color, at, 5.0 * pixel)
  panel(pen, color, corner, width, height, rounding: 7.0 * pixel)
  lettering(pen, "#ffffff", text, corner + vector(width, height) / 2.0, 13.0 * pixel)
}
