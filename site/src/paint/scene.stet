// Everything that's in one picture. Two equal scenes look the same.
import browser
import page { Rect }
import ./brush { Pen }
import ./coils
import ./flag
import ./guide { Guide }
import ./hall
import ./marks { Marks }
import ./shading
import ../camera { Camera }
import ../coil { Coil }
import ../course { Course }
import ../shadow { Shadow }

pub data Scene {
  camera: Camera,
  density: F64,
  course: Course,
  // The step that the editor is on.
  picked: Int?,
  coils: List<Coil>,
  guide: Guide?,
  marks: Marks,
  shadow: Shadow?,
  // Where the page's own parts lie over the picture, in pixels.
  covers: List<Rect>,
}

pub fn Scene.paint(self, pen: Pen) {
  @fit(pen.canvas)
  brush.look_through(pen, @camera, @density)
  hall.paint(pen, @camera, @course, @picked)
  if @shadow is some(shadow) { shading.paint(pen, shadow, @camera) }
  if @guide is some(guide) { guide.paint(pen) }
  @marks.paint_traces(pen, @camera)
  coils.paint(pen, @coils)
  if @marks.verdict is some(verdict) {
    flag.paint(pen, verdict, @camera, @covers, @marks.badge_boxes(@camera))
  }
}

// Setting a canvas's size is slow, so that's done only when it has changed.
fn Scene.fit(self, canvas: HTMLCanvasElement) {
  width = (@camera.size.x * @density).round().to_int_clamped(1, 8192)
  height = (@camera.size.y * @density).round().to_int_clamped(1, 8192)
  if canvas.width != width { canvas.width = width }
  if canvas.height != height { canvas.height = height }
}
