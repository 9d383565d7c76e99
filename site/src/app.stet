import browser
import ./camera
import ./houses { House }
import ./paint/brush
import ./paint/coils
import ./paint/hall
import ./plane { vector }
import ./spring { Spring }

fn paint(canvas: HTMLCanvasElement) {
  pen = canvas.get_context("2d") else return
  house = House.moving_day
  brush.look_through(pen, camera.whole(house.stairs(), vector(1200.0, 700.0)), 1.0)
  hall.paint(pen, house)
  coils.paint(pen, Spring(house.hint().design).coils)
}

view Page() {
  <main>
    <canvas
      width="1200"
      height="700"
      role="img"
      aria-label="The stairs"
      on.mount={paint(element)}
    ></canvas>
  </main>
}
