// The keyboard's shortcuts.
import widgets/shortcuts { Command }
import ./framing
import ./game
import ./playback
import ./windup

pub type Action = let_go | reset | replay | slow | zoom

pub const commands: List<Command<Action>> = [
  Command { id: :let_go, label: "Let go", keys: "l" },
  Command { id: :reset, label: "Back to the top", keys: "b" },
  Command { id: :replay, label: "Replay or pause", keys: "r" },
  Command { id: :slow, label: "Slow motion", keys: "s" },
  Command { id: :zoom, label: "Whole staircase or close up", keys: "w" },
]

var listener = shortcuts.Listener()

pub fn press(event: KeyEvent) {
  if event.key == "Escape" { windup.drop() }
  chosen = @listener.press(event, commands) else return

  // A held key acts once. The listener still hears its repeats, to keep them from the browser.
  if event.repeat { return }
  match chosen {
    :let_go => game.let_go()
    :reset => game.reset()
    :replay => playback.toggle_replay()
    :slow => playback.toggle_slow_motion()
    :zoom => framing.toggle()
  }
}
