// A twang for each footfall, a note lower each time, and a chime for getting home.
import storage
import ./playback
import ./speaker { Speaker }

// Semitones down a pentatonic scale.
const scale: List<F64> = [0.0, 3.0, 5.0, 8.0, 10.0]

// A picture is at most six frames on from the last. A footfall that's longer ago was jumped over.
const recent_frames = 12

live preference = storage.slot("is_muted", false)
pub live is_muted = @preference.value

var footfalls_heard = 0

live footfalls_shown =
  playback.walk?.footfalls.count(it => 0 < it.contact.frame <= playback.shown_frame()) else 0

live is_home = playback.is_over and playback.walk?.verdict() is some(:home(_))

pub fn toggle() {
  @preference.set(not @is_muted)
  wake()
}

// A browser only lets sound start in the handler of a click or a key.
pub fn wake() {
  if not @is_muted { Speaker.wake() }
}

task twang {
  restart on @footfalls_shown

  footfalls = playback.walk?.footfalls else []
  for number in @footfalls_heard..@footfalls_shown {
    // The first footfall is the start, which is silent.
    if playback.shown_frame() - footfalls[number + 1].contact.frame > recent_frames { continue }
    below = 12.0 * F64(number / scale.size) + scale[number % scale.size]
    play(880.0 * (-below / 12.0).exp2(), swoop: 3.0)
  }

  @footfalls_heard = @footfalls_shown
}

task chime {
  run while @is_home

  for pitch in [523.3, 659.3, 784.0, 1046.5] {
    play(pitch)
    await sleep(110ms)
  }
}

// High notes run fastest through a spring, so its twang swoops down from a multiple of the pitch.
fn play(pitch: F64, swoop: F64 = 1.0) {
  if not @is_muted { Speaker.play(pitch, swoop) }
}
