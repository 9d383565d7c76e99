// The books, the slippers and the doormat, each drawn to the size of the surface that it makes.
import browser
import ./brush { Pen, depth, disc, face, lettering, line, oval, panel }
import ../plane { vector }
import ../stairs { Surface, book_thickness }

const covers: List<Text> = ["#b8433a", "#2f6f73", "#d99a2b", "#5b4b8a", "#3f7a45"]

pub fn paint(pen: Pen, surfaces: [Surface], treads: [Surface]) {
  for i, surface in surfaces {
    base = treads[surface.step].height
    match surface.material {
      :wood => continue
      :book => for level in 0..(surface.height - base) / book_thickness {
        cover = covers[(surface.step + 2 * level) % covers.size]
        paint_book(pen, surface, F64(base + level * book_thickness), cover)
      }
      :slipper => if surfaces[i - 1].material != :slipper or surfaces[i - 1].step != surface.step {
        paint_slipper(pen, surface, surfaces[i + 1], F64(base))
      }
      :doormat => paint_doormat(pen, surface, F64(base))
    }
  }
}

// The spine faces the viewer.
fn paint_book(pen: Pen, surface: Surface, base: F64, cover: Str) {
  (left, right, top) = (F64(surface.left), F64(surface.right), base + F64(book_thickness))
  face(pen, cover, vector(left, top), vector(right, top), -11.0, 12.0)
  face(pen, "#ffffff30", vector(left, top), vector(right, top), -11.0, 12.0)
  face(pen, cover, vector(right, top), vector(right, base), -11.0, 12.0)
  face(pen, "#f7eed8", vector(right, top - 0.45), vector(right, base + 0.45), -10.0, 11.5)

  corner = vector(left, base) + depth * -11.0
  panel(pen, cover, corner, right - left, top - base, rounding: 0.4)
  for band in [1.5, 2.5, 15.9, 16.9] {
    panel(pen, "#f3d27e", corner + vector(band, 0.1), 0.45, 2.8)
  }

  panel(pen, "#f3d27e", corner + vector(6.0, 1.15), 7.0, 0.7, rounding: 0.3)
}

fn paint_slipper(pen: Pen, heel: Surface, toe: Surface, base: F64) {
  (left, right) = (F64(heel.left), F64(toe.right))
  (sole, top) = (F64(heel.height), F64(toe.height))
  middle = (left + right) / 2.0
  oval(pen, "#00000026", vector(middle, base - 0.9), (right - left) / 2.0 + 0.6, 2.0)
  panel(pen, "#7a3b52", vector(left, base - 2.0), right - left, 3.4, rounding: 1.7)
  panel(pen, "#e58aa6", vector(left, base - 1.2), right - left, 4.6, rounding: 2.3)
  oval(pen, "#fdeee6", vector(middle - 2.0, sole), (right - left) / 2.0 - 2.4, 1.5)

  toe_left = F64(toe.left)
  pen.begin_path()
  pen.move_to(toe_left - 2.2, base - 1.0)
  pen.quadratic_curve_to(toe_left - 1.0, top, toe_left + 0.6, top + 1.2)
  pen.bezier_curve_to(right - 1.0, top + 1.0, right + 1.6, sole, right - 0.8, base - 1.0)
  pen.fill_style = "#d9668b"
  pen.fill()
  for tuft in 0..6 {
    disc(
      pen,
      "#fff8f2",
      vector(toe_left - 1.9 + 0.48 * F64(tuft), base - 0.4 + 1.05 * F64(tuft)),
      0.95,
    )
  }
}

fn paint_doormat(pen: Pen, mat: Surface, base: F64) {
  (left, right, top) = (F64(mat.left), F64(mat.right), F64(mat.height))
  face(pen, "#5d7f4a", vector(left, top), vector(right, top), -14.0, 19.0)
  face(pen, "#89a865", vector(left + 1.5, top), vector(right - 1.5, top), -11.0, 16.0)
  face(pen, "#3c5631", vector(right, top), vector(right, base), -14.0, 19.0)
  corner = vector(left, base) + depth * -14.0
  panel(pen, "#46633a", corner, right - left, top - base)
  for x in 1..mat.right - mat.left {
    bristle = corner + vector(F64(x), 0.3)
    line(pen, "#7b9b5c", 0.2, [bristle, bristle + vector(0.2, 1.7)])
  }

  lettering(pen, "#fbf5e8", "WELCOME", vector((left + right) / 2.0, top + 0.5), 4.4)
}
