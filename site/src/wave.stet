// The wave that runs through a walking spring, which is the stretch of coils that has opened up.
import ./spring { Spring }

// Coils that are further apart than this have left the pile.
const open_gap = 0.8

const frames_a_bar = 3

// The first and the last open coil, in percent of the way from the tail to the head.
fn open_stretch(spring: Spring) -> (Int, Int)? {
  gaps = spring.coils.size - 1
  is_open = List.filled_by(
    gaps,
    i => (spring.coils[i + 1].center - spring.coils[i].center).length() > open_gap,
  )
  first = try is_open.find_where(it => it)
  last = try is_open.find_last_where(it => it)
  (first * 100 / gaps, (last + 1) * 100 / gaps)
}

// An SVG path of bars. Its x is the frame, and its y runs from 0 at the head to 100 at the tail.
pub fn outline(frames: [Spring]) -> Text {
  var path = ""
  for frame in 0..frames.size by frames_a_bar {
    (first, last) = open_stretch(frames[frame]) else continue
    path.add("M{frame} {100 - last}h{frames_a_bar}V{100 - first}H{frame}z")
  }

  path
}
