// Reads an arch and a flick from a drag. A pixel is one of the window's, a point is in the hall's
// centimeters, and times are in milliseconds.
import ./hand { Percent, full_flick }
import ./plane { Vector, vector }

// Dragging this far to the right arches the spring fully.
const full_drag = 36.0

// The flick is how fast the pointer moved in this last part of the drag.
const flick_window = 90.0

// Letting go with less of an arch than this just puts the spring back.
const least_thrown_arch = 10

data Sample { time: F64, point: Vector }

// `scale` is the camera's when the drag began. It's kept, or a zoom would move a still pointer.
pub type Drag { pub readonly pointer: Int, scale: F64, samples: List<Sample> }
  claim not @samples.is_empty()

pub fn Drag.new(pointer: Int, pixel: Vector, time: F64, scale: F64) -> Drag {
  Drag { pointer, scale, samples: [sample_of(pixel, time, scale)] }
}

pub fn Drag.move(edit self, pixel: Vector, time: F64) {
  @samples.push(sample_of(pixel, time, @scale))
}

// A drag only goes by differences, so it doesn't matter where the window's corner is in the hall.
fn sample_of(pixel: Vector, time: F64, scale: F64) -> Sample {
  Sample { time, point: vector(pixel.x, -pixel.y) / scale }
}

fn Drag.latest(self) -> Sample { @samples[@samples.size - 1] }

pub fn Drag.arch(self) -> Percent {
  percent((@latest().point.x - @samples[0].point.x) / full_drag)
}

// The arch and the flick of a drag that has ended, unless it was called off.
pub fn Drag.outcome(self) -> (Percent, Percent)? {
  // However the pointer got there, the arch is the one that the tip shows. Under 10 is no throw.
  claim if result is some((arch, _)) { arch == @arch() >= 10 } else { @arch() < 10 }

  if @arch() < least_thrown_arch { return none }
  end = @latest()
  window = ((end.time - @samples[0].time) / 2.0).clamp(1.0, flick_window)

  // A pointer that's still sends nothing, so it was wherever it was last heard of.
  from = @samples.last_where(sample => sample.time <= end.time - window) else @samples[0]
  swipe = end.point - from.point
  is_onward = swipe.x - swipe.y > 0.0
  speed = if is_onward { swipe.length() / window * 1000.0 } else { 0.0 }
  (@arch(), percent(speed / full_flick))
}

fn percent(share: F64) -> Percent { (share * 100.0).round().to_int_clamped(0, 100) }
