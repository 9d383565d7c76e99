// Shapes in the hall's own centimeters, with y pointing up.
import browser
import math { tau }
import ../camera { Camera }
import ../plane { Vector, vector }

pub type Pen = CanvasRenderingContext2D

// The hall is seen from a little above and to the right. Each centimeter that a point lies behind
// the spring's path moves it this far in the picture.
pub const depth = vector(0.15, 0.24)

// `density` is how many of the canvas's pixels make one of the page's.
pub fn look_through(pen: Pen, camera: Camera, density: F64) {
  origin = camera.to_pixels(vector(0.0, 0.0)) * density
  scale = camera.scale * density
  pen.set_transform(scale, 0, 0, -scale, origin.x, origin.y)
  pen.line_cap = :round
  pen.line_join = :round
}

fn trace(pen: Pen, points: [Vector]) {
  pen.begin_path()
  for point in points { pen.line_to(point.x, point.y) }
}

pub fn polygon(pen: Pen, color: Str, corners: [Vector]) {
  trace(pen, corners)
  pen.fill_style = color
  pen.fill()
}

pub fn line(pen: Pen, color: Str, width: F64, points: [Vector]) {
  trace(pen, points)
  pen.stroke_style = color
  pen.line_width = width
  pen.stroke()
}

// A rectangle, given its bottom left corner.
pub fn panel(pen: Pen, color: Str, at: Vector, width: F64, height: F64, rounding: F64 = 0.0) {
  pen.begin_path()
  pen.round_rect(at.x, at.y, width, height, rounding)
  pen.fill_style = color
  pen.fill()
}

pub fn oval(pen: Pen, color: Str, center: Vector, across: F64, up: F64, tilt: F64 = 0.0) {
  pen.begin_path()
  pen.ellipse(center.x, center.y, across, up, tilt, 0, tau)
  pen.fill_style = color
  pen.fill()
}

pub fn disc(pen: Pen, color: Str, center: Vector, radius: F64) {
  oval(pen, color, center, radius, radius)
}

pub fn ring(pen: Pen, color: Str, width: F64, center: Vector, radius: F64) {
  pen.begin_path()
  pen.arc(center.x, center.y, radius, 0, tau)
  pen.stroke_style = color
  pen.line_width = width
  pen.stroke()
}

// The face that's swept out by the edge from `from` to `to`, between two depths.
pub fn face(pen: Pen, color: Str, from: Vector, to: Vector, near: F64, far: F64) {
  polygon(pen, color, [
    from + depth * near,
    to + depth * near,
    to + depth * far,
    from + depth * far,
  ])
}

// Bold lettering that's `height` tall, centered on a point.
pub fn lettering(pen: Pen, color: Str, text: Str, center: Vector, height: F64) {
  pen.save()
  pen.translate(center.x, center.y)
  pen.scale(height / 20.0, -height / 20.0)
  pen.font = "bold 20px system-ui, sans-serif"
  pen.text_align = :center
  pen.text_baseline = :middle
  pen.fill_style = color
  pen.fill_text(text, 0, 1)
  pen.restore()
}
