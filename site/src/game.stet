// The course and the throw that the player has chosen, and the moves that begin or end a walk. Each
// move tells the parts that it concerns, and none of those imports this file.
import ./coil { Coil }
import ./course { Course }
import ./finder
import ./framing
import ./ground { Ground }
import ./hand { Percent, Throw }
import ./houses { House }
import ./last_walk
import ./notebook { Try }
import ./playback
import ./results
import ./run { Run }
import ./spring { Spring }
import ./windup
import ./workshop

// This only changes along with `reset`, so a walk is never shown or counted on another course.
pub var course = Course.house(:first_flight)
pub var throw = House.first_flight.hint()

// What the tabs offer, in order.
pub live courses: List<Course> =
  House.all.map(it => Course.house(it)) + [Course.own(workshop.layout)]

pub live next_course: Course? = if @course is :house(house) {
  @courses[Int(house) + 1]
} else {
  none
}

pub live tries = results.tries_on(@course)
pub live shadow = last_walk.shadow_on(@course)

pub live stairs = @course.stairs()
live design = @throw.design
pub live poses = hand.arches(@design, Ground(@stairs))

// A walk is always of the throw and the stairs that are shown, which its try will name.
tested claim if playback.run is some(run) { run.throw == @throw }
tested claim if playback.run is some(run) { run.is_on(@stairs) }

// No pointer can take hold of a spring that has been let go.
tested claim if playback.run is not none { windup.is_throwing }

pub fn held_pose() -> Spring { @poses[windup.shown_arch()] }

pub fn shown_coils() -> List<Coil> {
  if playback.run is some(run) { run.coils_at(playback.playhead) } else { held_pose().coils }
}

// Puts the spring back on the top step. This is the only way that a walk leaves the picture.
pub fn reset() {
  if playback.run is some(run) {
    last_walk.keep(run, @course)
    framing.follow(:walk_cleared)
  }

  windup.reset()
  playback.show(none)
}

pub fn visit(chosen: Course) {
  finder.stop()
  reset()
  @course = chosen
  if chosen is :house(_) { workshop.close_editor() }
  framing.follow(:course_chosen)
}

// A change of layout, in this window or another, is a move to a new course.
task follow_layout {
  restart on workshop.layout

  if @course is :own(shown) and shown != workshop.layout { visit(:own(workshop.layout)) }
}

pub fn choose(chosen: Throw) {
  finder.stop()
  reset()
  @throw = chosen
}

// This is `choose`, except that the search's news stays.
task set_up_found_throw {
  run while finder.progress is :found(found)

  reset()
  @throw = found
}

pub fn let_go() {
  reset()
  begin_throw()
}

// The spring goes on from wherever the drag left it, so there's no reset.
pub fn throw_by_hand(arch: Percent, flick: Percent) {
  @throw = Throw { ..@throw, arch, flick }
  begin_throw()
}

fn begin_throw() {
  finder.stop()
  windup.begin_throw()
  framing.follow(:throw_begun)
}

// Moves the game on by the time between two pictures.
pub fn advance(seconds: F64) {
  if playback.is_over {
    playback.advance_replay(seconds)
  } else if playback.run is not none {
    playback.advance_walk(seconds)
    if playback.is_over { finish() }
  } else if windup.is_about_to_let_go(@throw.arch) {
    playback.show(Run(@stairs, @throw, @poses))
  } else {
    windup.advance(seconds, @throw.arch)
  }
}

fn finish() {
  results.add(Try(@course, @throw, playback.walk else return))
  framing.follow(:walk_finished)
}
