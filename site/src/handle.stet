// The place on top of the spring where a pointer takes hold of it.
import ./camera { Camera }
import ./game
import ./plane { Vector, vector }

// With fewer pixels than this to the left of the spring, its tip goes on the right.
const room_for_tip = 112.0

fn pixel_of(event: PointerEvent) -> Vector { vector(event.client_x, event.client_y) }

pub view Handle(camera: Camera) {
  at = camera.to_pixels(game.held_pose().head().center)

  <div
    class="handle"
    class.held={game.drag is not none}
    style.left="{at.x}px"
    style.top="{at.y}px"
    on.pointerdown={
      if event.button == 0 {
        game.grab(event.id, pixel_of(event), event.time_stamp, camera.scale)
      }
    }
    on.pointermove={game.pull(event.id, pixel_of(event), event.time_stamp)}
    on.pointerup={game.flick(event.id, pixel_of(event), event.time_stamp)}
    on.pointercancel={if game.drag?.pointer == event.id { game.drop() }}
  >
    <span class="tip" class.ahead={at.x < room_for_tip}>
      if game.drag is some(drag) { "Arch {drag.arch()}%" } else { "Drag the top over, and flick" }
    </span>
  </div>
}
