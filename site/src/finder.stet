// The search for a throw that works, and how far it has got.
import worker
import ./game
import ./search

pub type Progress =
  | idle
  | walking(done: Int)
  // The throw that's on the sliders gets home.
  | found
  | none_got_home
  // The browser couldn't load the worker's script.
  | unavailable

pub var progress = Progress.idle

// Each throw is walked on another core, so the page stays usable.
pub action start() {
  skip if running

  stairs = game.stairs
  for done, throw in search.throws {
    @progress = :walking(done)
    is_home = await worker.run(() => search.gets_home(stairs, throw)) else {
      @progress = :unavailable
      return
    }

    if is_home {
      game.choose(throw)
      @progress = :found
      return
    }
  }

  @progress = :none_got_home
}

// This also takes back what a finished search said, which was of one layout and one throw.
pub fn stop() {
  start.stop()
  @progress = :idle
}
