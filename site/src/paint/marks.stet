// What a walk leaves behind: its footfalls, the paths of its ends, and a flag for the verdict.
import browser
import page { Rect }
import ./brush { Pen, depth, disc, lettering, line, oval }
import ./coils
import ./staircase { near }
import ../camera { Camera }
import ../coil { Coil, radius }
import ../ends { color_of, color_of_landing }
import ../plane { Vector, vector }
import ../run { Run }
import ../walk { Contact, Footfall, Gait, Verdict }

// A badge hangs this many centimeters below its print, which puts it 9 down the paneling.
pub const badge_drop = 9.0 - depth.y * near

// In centimeters.
const usual_badge_radius = 3.4

// In pixels. The badges stop shrinking while their numbers can still be read.
pub const least_badge_radius = 8.0

// A stride's white rim reaches this many times as far.
pub const badge_rim = 1.15

pub data Marks {
  footfalls: List<Footfall> = [],
  trailings: List<Contact> = [],
  tail_path: List<Vector> = [],
  head_path: List<Vector> = [],
  // The spring as it was at each footfall. They're shown only once the walk has been watched.
  ghosts: List<List<Coil>> = [],
  verdict: Verdict? = none,
}

// The marks that a run has left by a frame.
pub fn left_by(run: Run, frame: Int) -> Marks {
  footfalls = run.walk.footfalls.filter(footfall => footfall.contact.frame <= frame)
  is_finished = run.is_over and frame == run.last_frame()
  Marks {
    footfalls,
    trailings: run.walk.trailings.filter(contact => contact.frame <= frame),
    tail_path: run.frames[..frame + 1].map(spring => spring.tail().center),
    head_path: run.frames[..frame + 1].map(spring => spring.head().center),
    ghosts: if is_finished {
      footfalls[1..].map(it => run.frames[it.contact.frame].coils)
    } else {
      []
    },
    verdict: if run.is_over { run.walk.verdict() } else { none },
  }
}

// These go behind the spring.
pub fn Marks.paint_traces(self, pen: Pen, camera: Camera) {
  badge_radius = badge_radius_for(camera)
  for contact in @footfalls.map(it => it.contact) + @trailings { paint_print(pen, contact) }
  for badge in reverse @badges(badge_radius) { paint_badge(pen, badge, badge_radius) }
  for ghost in @ghosts { coils.paint_ghost(pen, ghost, 0.22) }
  pen.set_line_dash([0.1, 1.3])
  line(pen, color_of(:tail).ink, 0.55, @tail_path)
  line(pen, color_of(:head).ink, 0.55, @head_path)
  pen.set_line_dash([])
}

fn badge_radius_for(camera: Camera) -> F64 {
  max(usual_badge_radius, least_badge_radius / camera.scale)
}

// It hangs on the paneling below a print. A trailing end's has no gait.
data Badge { contact: Contact, gait: Gait?, center: Vector }

// How much further a badge reaches to each side than up or down.
fn stretch(gait: Gait?, size: F64) -> F64 {
  if gait == :hop { size * 0.8 } else { 0.0 }
}

// From the lowest up. In a small picture they'd hide each other, so the higher of two that are too
// close moves to the left, where there's always paneling.
fn Marks.badges(self, size: F64) -> List<Badge> {
  var badges = @footfalls.filter(it => it.gait != :start).map(it => badge_for(it.contact, it.gait))
  badges += @trailings.map(it => badge_for(it, none))
  badges.sort_by(it => it.center.y)
  for i in 0..badges.size {
    for lower in copy badges[..i] {
      (rise, apart) = (badges[i].center.y - lower.center.y, 2.0 * size)
      if rise >= apart { continue }
      gap = (apart * apart - rise * rise).sqrt()
        + stretch(lower.gait, size)
        + stretch(badges[i].gait, size)
      badges[i].center.x = min(badges[i].center.x, lower.center.x - gap)
    }
  }

  badges
}

fn badge_for(contact: Contact, gait: Gait?) -> Badge {
  Badge { contact, gait, center: contact.spot() - vector(0.0, badge_drop) }
}

// A square over the middle of each badge and dot, in pixels.
pub fn Marks.badge_boxes(self, camera: Camera) -> List<Rect> {
  radius_in_pixels = badge_radius_for(camera) * camera.scale
  @badges(badge_radius_for(camera)).map(badge => {
    corner = camera.to_pixels(badge.center) - vector(radius_in_pixels, radius_in_pixels)
    Rect { x: corner.x, y: corner.y, width: 2.0 * radius_in_pixels, height: 2.0 * radius_in_pixels }
  })
}

fn paint_print(pen: Pen, landing: Contact) {
  color = color_of_landing(landing).ink
  oval(pen, "{color}70", landing.spot(), radius + 0.6, (radius + 0.6) * depth.y)
}

fn paint_badge(pen: Pen, badge: Badge, size: F64) {
  color = color_of_landing(badge.contact).ink
  line(pen, color, 0.4, [badge.contact.spot(), badge.center])
  match badge.gait {
    some(:stride(number)) => paint_stride_badge(pen, color, number, badge.center, size)
    some(_) => paint_hop_badge(pen, color, badge.center, size)
    none => paint_dot(pen, color, badge.center, size)
  }
}

// A trailing end made neither a stride nor a hop, so it has a plain dot.
fn paint_dot(pen: Pen, color: Str, center: Vector, size: F64) {
  disc(pen, "#ffffff", center, size * 0.6)
  disc(pen, color, center, size * 0.45)
}

fn paint_stride_badge(pen: Pen, color: Str, number: Int, center: Vector, size: F64) {
  disc(pen, "#ffffff", center, size * badge_rim)
  disc(pen, color, center, size)
  lettering(pen, "#ffffff", "{number}", center, size * 1.2)
}

// It's long and hollow where a stride's is round and solid, so they differ even when they're small.
fn paint_hop_badge(pen: Pen, color: Str, center: Vector, size: F64) {
  ends = [-1.0, 1.0].map(side => center + vector(side * stretch(:hop, size), 0.0))
  line(pen, color, size * 2.1, ends)
  line(pen, "#ffffff", size * 1.6, ends)
  lettering(pen, color, "hop", center, size * 1.2)
}
