// The place on top of the spring where a pointer takes hold of it.
import ./camera { Camera }
import ./game
import ./plane { Vector, vector }

// With fewer pixels than this to the left of the spring, its tip goes on the right.
const room_for_tip = 112.0

// A drag only goes by differences, so it doesn't matter where the window's corner is in the hall.
fn point_of(event: PointerEvent, camera: Camera) -> Vector {
  vector(event.client_x, -event.client_y) / camera.scale
}

pub view Handle(camera: Camera) {
  at = camera.to_pixels(game.held_pose().head().center)

  <div
    class="handle"
    class.held={game.drag is not none}
    style.left="{at.x}px"
    style.top="{at.y}px"
    on.pointerdown={
      if event.button == 0 {
        game.grab(event.id, point_of(event, camera), event.time_stamp)
      }
    }
    on.pointermove={game.pull(event.id, point_of(event, camera), event.time_stamp)}
    on.pointerup={game.flick(event.id, point_of(event, camera), event.time_stamp)}
    on.pointercancel={if game.drag?.pointer == event.id { game.drop() }}
  >
    <span class="tip" class.ahead={at.x < room_for_tip}>
      if game.drag is some(drag) { "Arch {drag.arch()}%" } else { "Drag the top over, and flick" }
    </span>
  </div>
}
