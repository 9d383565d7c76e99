import page { Rect }
import ../houses { House }
import ../layout { Layout, drawn_layout, extremes }

fn box(corner: Vector, size: Vector) -> Rect {
  Rect { x: corner.x, y: corner.y, width: size.x, height: size.y }
}

fn expect_tidy(layout: Layout) {
  treads = layout.treads()
  rail = rail_over(treads)
  for tread in treads[..treads.size - 1] {
    expect 45.0 < height_along(rail, F64(tread.right) - 3.0) - F64(tread.height) < 80.0
  }

  picture = box(picture_place(treads), picture_size)
  expect not picture.overlaps(box(door_place(treads), door_size))
  for i in 1..rail.size {
    for share in 0..=100 {
      point = rail[i - 1].mix(rail[i], F64(share) / 100.0)
      expect not picture.overlaps(box(point - vector(2.0, 2.0), vector(4.0, 4.0)))
    }
  }
}

test "the rail stays at hand height, and the picture is clear of it and of the door" (seed: u64) {
  expect_tidy(drawn_layout(seed))
}

test "so they do on the most extreme layouts" { expect_tidy(each(extremes())) }

test "the six keep their straight rails" {
  expect rail_over(each(House.all).stairs().treads()).size == 2
}
