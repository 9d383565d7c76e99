// Before a throw, this shows the way over, and where the chosen arch will let go.
import browser
import ./brush { Pen, line, polygon }
import ./coils
import ../coil { Coil }
import ../plane { Vector }
import ../spring { Spring }

const ink = "#5b463599"

pub data Guide { path: List<Vector>, ghost: List<Coil> }

pub fn toward(poses: [Spring], arch: Int) -> Guide {
  Guide { path: poses.map(pose => pose.head().center), ghost: poses[arch].coils }
}

pub fn Guide.paint(self, pen: Pen) {
  coils.paint_ghost(pen, @ghost, 0.3)
  pen.set_line_dash([1.2, 1.6])
  line(pen, ink, 0.6, @path)
  pen.set_line_dash([])

  end = @path[@path.size - 1]
  onward = (end - @path[@path.size - 2]).normalize_or_zero()
  barb = onward.perpendicular() * 1.7
  polygon(pen, ink, [end + barb, end + onward * 3.4, end - barb])
}
