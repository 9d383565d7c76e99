// The flag that shows where a stall or a tumble began. It's the same size on the screen however far
// away the camera is, apart from its pole.
import page { Rect }
import ./brush { Pen, disc, lettering, line, panel }
import ../camera { Camera }
import ../plane { Vector, vector }
import ../walk { Verdict }

// In centimeters.
const flagpole = 30.0

// The rest are in pixels.
const short_pole = 12.0
const label_height = 26.0
const margin = 8.0

// The label reaches at least this far past its pole on each side.
const overhang = 10.0

// `covers` are the parts of the picture that something else lies over. They and the footfalls'
// `badges` are in pixels.
pub fn paint(pen: Pen, verdict: Verdict, camera: Camera, covers: [Rect], badges: [Rect]) {
  (text, color) = match verdict {
    :home(_) => return
    :stall(_) => ("The stall began here", "#8a5a00")
    :tumble(_) => ("The tumble began here", "#8e2470")
  }

  foot = verdict.contact().spot()
  label = place_label(camera.to_pixels(foot), F64(text.size) * 8.0 + 20.0, camera, covers, badges)
  pixel = 1.0 / camera.scale
  corner = camera.to_hall(vector(label.x, label.y + label.height))
  size = vector(label.width, label.height) * pixel
  middle = corner + size / 2.0
  line(pen, color, 2.0 * pixel, [foot, vector(foot.x, middle.y)])
  disc(pen, "#ffffff", foot, 7.0 * pixel)
  disc(pen, color, foot, 5.0 * pixel)
  panel(pen, color, corner, size.x, size.y, rounding: 7.0 * pixel)
  lettering(pen, "#ffffff", text, middle, 13.0 * pixel)
}

// The label flies to the right from the top of its pole. If it would be out of sight there, or
// would hide a badge, it flies to the left, or from another height, or hangs below.
fn place_label(foot: Vector, width: F64, camera: Camera, covers: [Rect], badges: [Rect]) -> Rect {
  // It slides sideways to stay in the picture, but not so far as to leave its pole.
  lefts = [camera.size.x - margin - width, margin].map(
    x => x.clamp(foot.x + overhang - width, foot.x - overhang)
  )
  pole = flagpole * camera.scale
  lifts = [pole, short_pole, 2.0 * pole, -short_pole - label_height, -pole - label_height]

  // A long staircase in a small picture has a whole row of badges to clear.
  taller = List.filled_by(16, i => F64(i + 2) * short_pole)
  places = (lifts + taller + taller.map(lift => -lift - label_height)).flat_map(
    lift => lefts.map(x => Rect { x, y: foot.y - lift - label_height, width, height: label_height })
  )

  places.min_by(place => {
    is_cut_off = place.y < 0.0 or place.y + label_height > camera.size.y
    (is_cut_off or covers.any(it => it.overlaps(place)), badges.count(it => it.overlaps(place)))
  }) else panic("there are always places to choose from")
}
