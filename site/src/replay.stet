// The strip below the stage. It charts the wave, and plays a finished walk again.
import icons { Icon }
import ./playback
import ./run { Run }
import ./wave
import ./words

// While a walk is going on, the chart leaves room for at least this many frames.
const frames_expected = 480

pub view ReplayStrip() {
  <section class="replay" aria-label="Replay">
    <button
      class="icon"
      aria-label={if playback.is_replaying { "Pause" } else { "Replay" }}
      disabled={not playback.is_over}
      on.click={playback.toggle_replay()}
    >
      <Icon name={if playback.is_replaying { icons.pause } else { icons.play }}/>
    </button>
    <div class="chart">
      if playback.run is some(run) {
        <Chart run={run}/>
      } else {
        <p>"The wave that runs through the coils will be charted here."</p>
      }
      if playback.is_over and playback.run is some(run) {
        <input
          type="range"
          aria-label="Moment"
          aria-valuetext={words.seconds(playback.shown_frame())}
          min="0"
          max={run.last_frame()}
          value={playback.shown_frame()}
          on.input={playback.seek(value)}
        />
      }
    </div>
    <b class="clock">{words.seconds(playback.shown_frame())}</b>
    <button
      class="icon"
      aria-label="Slow motion"
      data-tip="Slow motion"
      data-tip-keys="S"
      aria-pressed={playback.is_slow_motion}
      on.click={playback.toggle_slow_motion()}
    >
      <Icon name={icons.snail}/>
    </button>
  </section>
}

view Chart(run: Run) {
  live outline = wave.outline(run.frames)
  span = if run.is_over { run.last_frame() } else { max(frames_expected, run.last_frame()) }

  <svg
    viewBox="0 0 {span} 100"
    preserveAspectRatio="none"
    role="img"
    aria-label="Which coils were open at each moment"
  >
    <linearGradient id="coils" gradientUnits="userSpaceOnUse" x1="0" y1="0" x2="0" y2="100">
      <stop offset="0" stop-color="#4f86f7"/>
      <stop offset="0.25" stop-color="#00b9d1"/>
      <stop offset="0.5" stop-color="#43bd54"/>
      <stop offset="0.75" stop-color="#dba000"/>
      <stop offset="1" stop-color="#f4594f"/>
    </linearGradient>
    <path d={@outline} fill="url(#coils)" shape-rendering="crispEdges"/>
    for footfall in run.walk.footfalls[1..] key footfall.contact.surface.height {
      <line class="tick" x1={footfall.contact.frame} x2={footfall.contact.frame} y1="0" y2="100"/>
    }
    <line class="playhead" x1={playback.playhead} x2={playback.playhead} y1="0" y2="100"/>
  </svg>
}
