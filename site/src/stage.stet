// The canvas, and the loop that moves the game on and paints it.
import browser
import icons { Icon }
import page { Rect }
import ./camera { Camera }
import ./clearance
import ./framing
import ./game
import ./handle { Handle }
import ./last_walk
import ./paint/guide
import ./paint/marks { Marks }
import ./paint/picking
import ./paint/scene { Scene }
import ./plane { Vector, vector }
import ./playback
import ./windup
import ./workshop

// A hidden tab gets no frames, so a long gap counts as a short one.
const longest_gap_ms = 100.0

var eye: Camera? = none

// A browser that resets its graphics hands the canvas back empty.
var is_wiped = false

fn camera_goal(size: Vector) -> Camera {
  if framing.is_wide {
    wide = camera.whole(game.stairs, game.shown_coils(), size)
    if not game.course.needs_fitting() { return wide }
    return clearance.back_away(wide, covers(), game.stairs)
  }

  if playback.run is none { return camera.close_on(vector(-6.0, 4.0), size) }
  coils = game.shown_coils()
  middle = vector(coils.sum(coil => coil.center.x), coils.sum(coil => coil.center.y))
  camera.close_on(middle / F64(coils.size), size)
}

fn can_grab() -> Bool { not windup.is_throwing }

// The cards and the button for the view lie over the canvas, wherever the styles put them.
// A card that's as wide as the canvas lies below it, even when it has been scrolled behind it.
fn covers() -> List<Rect> {
  canvas = page.rect(".stage canvas") else return []
  [".verdict", ".search-card", ".zoom"]
    .filter_map(selector => page.rect(selector))
    .filter(it => it.width < canvas.width - 1.0)
    .map(it => Rect { ..it, x: it.x - canvas.x, y: it.y - canvas.y })
}

fn scene_from(camera: Camera) -> Scene {
  Scene {
    camera,
    density: min(window.device_pixel_ratio, 2.0),
    course: game.course,
    picked: if workshop.is_editing { workshop.picked } else { none },
    coils: game.shown_coils(),
    guide: if can_grab() { guide.toward(game.poses, game.throw.arch) } else { none },
    marks: if playback.run is some(run) {
      marks.left_by(run, playback.shown_frame())
    } else {
      Marks {}
    },
    shadow: if last_walk.is_shown { game.shadow } else { none },
    covers: if playback.is_over { covers() } else { [] },
  }
}

fn animate(canvas: HTMLCanvasElement) {
  pen = canvas.get_context("2d") else return
  canvas.on_contextrestored(_ => @is_wiped = true)
  var painted: Scene? = none
  var last_frame = await Window.next_frame()
  loop {
    now = await Window.next_frame()
    seconds = (now - last_frame).clamp(0.0, longest_gap_ms) / 1000.0
    last_frame = now
    game.advance(seconds)

    size = vector(F64(max(1, canvas.client_width)), F64(max(1, canvas.client_height)))
    goal = camera_goal(size)
    moved = (@eye else goal).toward(goal, seconds)
    @eye = moved
    shown = scene_from(moved)
    if painted != shown or @is_wiped { shown.paint(pen) }
    painted = shown
    @is_wiped = false
  }
}

fn pick_step(click: PointerEvent) {
  (some(camera), some(canvas)) = (@eye, page.rect(".stage canvas")) else return
  pixel = vector(click.client_x - canvas.x, click.client_y - canvas.y)
  if picking.step_at(game.stairs, camera.to_hall(pixel)) is some(step) { workshop.pick(step) }
}

pub view Stage() {
  // The editor's row of numbers does the same for the keyboard.
  <div class="picker" role="presentation" on.click={if workshop.is_editing { pick_step(event) }}>
    <canvas
      role="img"
      aria-label="The spring on the stairs"
      on.mount={await animate(element)}
    ></canvas>
  </div>

  // These would be in the way of a click on a step.
  if workshop.is_editing { return }
  if can_grab() and @eye is some(eye) { <div class="overlay"><Handle camera={eye}/></div> }
  <button class="small zoom" on.click={framing.toggle()}>
    if framing.is_wide {
      <Icon name={icons.zoom_in}/>"Close up"
    } else {
      <Icon name={icons.zoom_out}/>"Whole staircase"
    }
  </button>
}
