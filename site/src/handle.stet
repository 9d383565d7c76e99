// The place on top of the spring where a pointer takes hold of it.
import ./camera { Camera }
import ./game
import ./plane { Vector, vector }
import ./windup

// The tip takes this many pixels to the left of the spring and above it, and the view's button
// takes this many in the corner.
const room_for_tip = vector(112.0, 80.0)
const room_for_button = vector(128.0, 44.0)

// If it doesn't fit, it goes on the right.
fn tip_fits(at: Vector) -> Bool {
  corner = at - room_for_tip
  corner.x >= 0.0
    and corner.y >= (if corner.x < room_for_button.x { room_for_button.y } else { 0.0 })
}

fn pixel_of(event: PointerEvent) -> Vector { vector(event.client_x, event.client_y) }

pub view Handle(camera: Camera) {
  at = camera.to_pixels(game.held_pose().head().center)

  <div
    class="handle"
    class.held={windup.drag is not none}
    style.left="{at.x}px"
    style.top="{at.y}px"
    on.pointerdown={
      if event.button == 0 {
        windup.grab(event.id, pixel_of(event), event.time_stamp, camera.scale)
      }
    }
    on.pointermove={windup.pull(event.id, pixel_of(event), event.time_stamp)}
    on.pointerup={
      (arch, flick) = windup.lift(event.id, pixel_of(event), event.time_stamp) else return
      game.throw_by_hand(arch, flick)
    }
    on.pointercancel={if windup.drag?.pointer == event.id { windup.drop() }}
  >
    <span class="tip" class.ahead={not tip_fits(at)}>
      if windup.drag is some(drag) { "Arch {drag.arch()}%" } else { "Drag the top over, and flick" }
    </span>
  </div>
}
