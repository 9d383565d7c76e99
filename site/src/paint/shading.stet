// The last walk, in gray. Its lines are solid where the current walk's are dotted, and its rings
// are hollow where that one's prints are filled.
import ./brush { Pen, line, ring }
import ../camera { Camera }
import ../coil { radius }
import ../plane { Vector, vector }
import ../shadow { Shadow }

const ink = "#404040"
const path_ink = "#808080"

// A pale edge keeps the gray clear against the paneling, the door and the doormat.
const edge = "#eeeeee"

pub fn paint(pen: Pen, shadow: Shadow, camera: Camera) {
  pixel = 1.0 / camera.scale
  path_width = max(0.4, pixel)
  for (color, thickness) in [("{edge}80", path_width + 1.5 * pixel), ("{path_ink}", path_width)] {
    line(pen, color, thickness, shadow.tail_path)
    line(pen, color, thickness, shadow.head_path)
  }

  // However small the picture is, a ring stands out above and below a print in the same place.
  size = max(3.0, 6.5 * pixel)
  width = max(0.6, 2.0 * pixel)
  for (color, thickness) in [(edge, width + 2.0 * pixel), (ink, width)] {
    for center in shadow.rings { ring(pen, color, thickness, center, size) }
    if shadow.cross is some(center) { paint_cross(pen, color, thickness, center, size) }
  }
}

// It reaches past a ring in the same place, and past a spring that's standing on it.
fn paint_cross(pen: Pen, color: Str, width: F64, center: Vector, ring_size: F64) {
  for side in [-1.0, 1.0] {
    arm = vector(side * max(radius + 2.5, 1.6 * ring_size), 1.6 * ring_size)
    line(pen, color, width, [center - arm, center + arm])
  }
}
