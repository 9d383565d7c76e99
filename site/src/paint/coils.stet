// The spring, drawn as one wire that winds from its red tail to its blue head.
import browser
import ./brush { Pen, depth }
import ../coil { Coil, radius }
import ../plane { Vector }

fn hue(number: Int, length: Int) -> F64 { 25.0 + 240.0 * F64(number) / F64(length - 1) }

// Half a turn of wire, from one edge of the spring to the other.
data Sweep { from: Vector, to: Vector, hue: F64 }

pub fn paint(pen: Pen, coils: [Coil]) {
  (fronts, backs) = sweeps(coils)
  for sweep in backs {
    trace(pen, sweep, 1.0)
    stroke(pen, "oklch(0.52 0.15 {sweep.hue})", 0.42)
  }

  for sweep in fronts {
    trace(pen, sweep, -1.0)
    stroke(pen, "oklch(0.44 0.14 {sweep.hue})", 0.56)
    stroke(pen, "oklch(0.72 0.2 {sweep.hue})", 0.38)
  }
}

// A faint outline, for where the spring has been or is going to be.
pub fn paint_ghost(pen: Pen, coils: [Coil], opacity: F64) {
  (fronts, backs) = sweeps(coils)
  for i, sweep in backs + fronts {
    trace(pen, sweep, if i < backs.size { 1.0 } else { -1.0 })
    stroke(pen, "oklch(0.6 0.19 {sweep.hue} / {opacity})", 0.3)
  }
}

// The halves in front and the halves behind, each from the lowest up, so that a pile overlaps as
// it should whichever end it's standing on.
fn sweeps(coils: [Coil]) -> (List<Sweep>, List<Sweep>) {
  var fronts = List<Sweep>(), backs = List<Sweep>()
  for i, coil in coils {
    next = coils[min(i + 1, coils.size - 1)]
    far_edge = edge(coil, radius).mix(edge(next, radius), if i == 0 { 0.0 } else { 0.5 })
    shade = hue(coil.number, coils.size)
    fronts.push(Sweep { from: edge(coil, -radius), to: far_edge, hue: shade })
    backs.push(Sweep { from: far_edge, to: edge(next, -radius), hue: shade })
  }

  fronts.sort_by(sweep => sweep.from.y + sweep.to.y)
  backs.sort_by(sweep => sweep.from.y + sweep.to.y)
  (fronts, backs)
}

fn edge(coil: Coil, offset: F64) -> Vector { coil.center + coil.across * offset }

// `side` is 1 for the half that bows away from the viewer, and -1 for the near one.
fn trace(pen: Pen, sweep: Sweep, side: F64) {
  bow = depth * (side * radius * 4.0 / 3.0)
  (first, second) = (sweep.from + bow, sweep.to + bow)
  pen.begin_path()
  pen.move_to(sweep.from.x, sweep.from.y)
  pen.bezier_curve_to(first.x, first.y, second.x, second.y, sweep.to.x, sweep.to.y)
}

fn stroke(pen: Pen, color: Str, width: F64) {
  pen.stroke_style = color
  pen.line_width = width
  pen.stroke()
}
