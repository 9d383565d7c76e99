// What makes the page's sounds. It's a port so that a test can listen.
import browser

pub port Speaker {
  // A browser only lets sound start in the handler of a click or a key. Until then, notes are lost.
  wake()

  // The note swoops down from a multiple of its pitch.
  play(pitch: F64, swoop: F64)
}

var audio: AudioContext? = none

pub data BrowserSpeaker {}

pub BrowserSpeaker is Speaker {
  fn wake(self) {
    if speaker.audio is none and window.supports("AudioContext") { speaker.audio = AudioContext() }
  }

  fn play(self, pitch: F64, swoop: F64) {
    context = speaker.audio else return
    now = context.current_time
    tone = OscillatorNode(context, type: :triangle)
    tone.frequency.set_value_at_time(pitch * swoop, now)
    tone.frequency.exponential_ramp_to_value_at_time(pitch, now + 0.06)
    volume = GainNode(context)
    volume.gain.set_value_at_time(0.12, now)
    volume.gain.exponential_ramp_to_value_at_time(0.001, now + 0.6)
    tone.connect(volume)
    volume.connect(context.destination)
    tone.start(now)
    tone.stop(now + 0.6)
  }
}
