// The search for a throw that works, and the news of how far it has got.
import worker
import ./hand { Throw }
import ./search
import ./stairs { Staircase }

pub type Progress =
  | idle
  | walking(done: Int)
  // This throw gets home, and the game puts it on the sliders.
  | found(Throw)
  | none_got_home
  // The browser couldn't load the worker's script.
  | unavailable

pub var progress = Progress.idle

// Each throw is walked on another core, so the page stays usable.
pub action start(stairs: Staircase) {
  skip if running

  for done, throw in search.throws {
    @progress = :walking(done)
    is_home = await worker.run(() => search.gets_home(stairs, throw)) else {
      @progress = :unavailable
      return
    }

    if is_home {
      @progress = :found(throw)
      return
    }
  }

  @progress = :none_got_home
}

// This also takes back what a finished search said, which was of one layout and one throw.
pub fn stop() {
  start.stop()
  @progress = :idle
}

pub view SearchNews() {
  total = search.throws.size

  match @progress {
    :idle => return
    :walking(done) => {
      <div class="searching">
        // A screen reader would read the whole card again at each new number.
        <span aria-hidden="true">"Trying {done + 1} of {total}"</span>
        <progress aria-label="Throws tried" max={total} value={done}></progress>
        <button class="small" id="stop-search" on.click={stop()}>"Stop"</button>
      </div>
    }
    :found(_) => <p class="news">
      "Found a throw that gets home. It's on the sliders, so press Let go."
    </p>
    :none_got_home => <p class="news">"None of {total} throws got home."</p>
    :unavailable => <p class="news">"The search couldn't start. Check your connection."</p>
  }
}
