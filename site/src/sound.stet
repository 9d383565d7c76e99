// A twang for each footfall, a note lower each time, and a chime for getting home.
import browser
import storage
import ./game

// Semitones down a pentatonic scale.
const scale: List<F64> = [0.0, 3.0, 5.0, 8.0, 10.0]

live preference = storage.slot("is_muted", false)
pub live is_muted = @preference.value

var audio: AudioContext? = none
var footfalls_heard = 0

live footfalls_shown =
  game.walk?.footfalls.count(it => 0 < it.contact.frame <= game.shown_frame()) else 0

live is_home = game.is_over and game.walk?.verdict() is some(:home(_))

pub fn toggle() { @preference.set(not @is_muted) }

// A browser only lets sound start in the handler of a click or a key.
pub fn wake() {
  if @audio is none and not @is_muted and window.supports("AudioContext") {
    @audio = AudioContext()
  }
}

task twang {
  restart on @footfalls_shown

  if @footfalls_shown == @footfalls_heard + 1 {
    below = 12.0 * F64(@footfalls_heard / scale.size) + scale[@footfalls_heard % scale.size]
    play(880.0 * (-below / 12.0).exp2(), swoop: 3.0)
  }

  @footfalls_heard = @footfalls_shown
}

task chime {
  run while @is_home

  for pitch in [523.3, 659.3, 784.0, 1046.5] {
    play(pitch)
    await sleep(110ms)
  }
}

// High notes run fastest through a spring, so its twang swoops down from a multiple of the pitch.
fn play(pitch: F64, swoop: F64 = 1.0) {
  if @is_muted { return }
  context = @audio else return
  now = context.current_time
  tone = OscillatorNode(context, type: :triangle)
  tone.frequency.set_value_at_time(pitch * swoop, now)
  tone.frequency.exponential_ramp_to_value_at_time(pitch, now + 0.06)
  volume = GainNode(context)
  volume.gain.set_value_at_time(0.12, now)
  volume.gain.exponential_ramp_to_value_at_time(0.001, now + 0.6)
  tone.connect(volume)
  volume.connect(context.destination)
  tone.start(now)
  tone.stop(now + 0.6)
}
