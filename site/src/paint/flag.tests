import ./marks { Marks }
import ../camera
import ../clearance
import ../layout { Layout, drawn_layout, extremes }
import ../walk { Contact, Footfall }

const button = Rect { x: 12.0, y: 12.0, width: 95.0, height: 28.0 }

// The picture's sizes in the windows of ../flag.tests. In the last three, the tallest card is on
// it.
const pictures: List<(F64, F64, Bool)> = [
  (336.0, 364.0, false), (776.0, 187.0, false), (520.0, 220.0, false), (520.0, 310.0, false),
  (644.0, 380.0, false), (750.0, 482.0, true), (986.0, 482.0, true), (900.0, 632.0, true),
]

fn square(middle: Vector, radius: F64) -> Rect {
  Rect { x: middle.x - radius, y: middle.y - radius, width: 2.0 * radius, height: 2.0 * radius }
}

// A walk comes down on the middle of each step in turn, and stalls there. Every other one is a hop.
fn expect_all_in_sight(layout: Layout) {
  contacts = layout.treads().map(surface => {
    x = if surface.step == 0 { -8.0 } else { F64(surface.left) + 12.0 }
    Contact { touch: :landing(:head), surface, x, frame: 0 }
  })

  for (width, height, has_card) in pictures {
    card = Rect { x: width - 328.0, y: 16.0, width: 312.0, height: 320.0 }
    covers: List<Rect> = if has_card { [button, card] } else { [button] }
    wide = clearance.back_away(camera.whole(layout, [], vector(width, height)), covers, layout)
    for i, contact in contacts {
      footfalls = contacts[1..i + 1].map(it => Footfall {
        contact: it,
        gait: if it.surface.step % 2 == 0 { :hop } else { :stride(1) },
      })

      badges = Marks { footfalls }.badge_boxes(wide)
      foot = wide.to_pixels(vector(contact.x, F64(contact.surface.height)))
      label = place_label(foot, 188.0, wide, covers, badges)
      for box in [label, square(foot, 7.0)] + badges {
        expect 0.0 <= box.x <= width - box.width and 0.0 <= box.y <= height - box.height
        expect not covers.any(it => it.overlaps(box))
      }

      expect not badges.any(it => it.overlaps(label))
    }
  }
}

test "on any layout, a flag and the badges before it are all in sight" (seed: u64) {
  expect_all_in_sight(drawn_layout(seed))
}

test "so they are on the most extreme layouts" { expect_all_in_sight(each(extremes())) }
