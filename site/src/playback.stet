// The walk that's in the picture, and which moment of it is shown. It's played as it happens, and
// can be played again once it's over.
import ./framing
import ./run { Run, frames_a_second }

const slow_motion_speed = 0.25

// A replay of a mishap starts this many frames before it.
const lead_up = 45

pub var run: Run? = none

// The moment of the run that's shown, in frames.
pub var playhead = 0.0

// The player's switch, which slows a walk and a replay alike.
pub var is_slow_motion = false

// A finished run is being played again, up to a frame. A lead-up is slow whatever the switch says.
data Replay { until: Int, is_lead_up: Bool }
var replay: Replay? = none

pub live walk = @run?.walk
pub live is_over = @run is some(run) and run.is_over
pub live is_replaying = @replay is not none

tested claim if @run is some(run) { 0.0 <= @playhead <= F64(run.last_frame()) }

pub fn shown_frame() -> Int { @playhead.to_int_clamped(0, @run?.last_frame() else 0) }

// Puts a run in the picture, at its start, or takes the last one away.
pub fn show(take run: Run?) {
  @run = run
  @playhead = 0.0
  @replay = none
}

pub fn toggle_slow_motion() { @is_slow_motion = not @is_slow_motion }

// Shows one moment of a finished run.
pub fn seek(frame: Int) {
  if not @is_over { return }
  @playhead = F64(frame)
  @replay = none
}

pub fn toggle_replay() {
  if not @is_over { return }
  if @is_replaying { return seek(shown_frame()) }
  last = @run?.last_frame() else return
  if shown_frame() == last { seek(0) }
  @replay = Replay { until: last, is_lead_up: false }
}

// Plays the lead-up to a moment, slowly and close up, and stops there.
pub fn replay_up_to(frame: Int) {
  if not @is_over { return }
  seek(max(0, frame - lead_up))
  @replay = Replay { until: frame, is_lead_up: true }
  framing.follow(:lead_up_replayed)
}

fn frames_in(seconds: F64) -> F64 {
  is_slowed = @is_slow_motion or @replay?.is_lead_up == true
  seconds * F64(frames_a_second) * (if is_slowed { slow_motion_speed } else { 1.0 })
}

// Works out as much more of an unfinished run as has to be shown.
pub fn advance_walk(seconds: F64) {
  wanted = @playhead + frames_in(seconds)
  if edit @run is some(run) {
    while not run.is_over and F64(run.last_frame()) < wanted { run.advance() }
    @playhead = if run.is_over { F64(run.last_frame()) } else { wanted }
  }
}

pub fn advance_replay(seconds: F64) {
  until = @replay?.until else return
  @playhead += frames_in(seconds)
  if @playhead >= F64(until) { seek(until) }
}
