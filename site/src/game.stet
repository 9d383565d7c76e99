// What the player has chosen, and how far the spring has got.
import storage
import ./coil { Coil }
import ./course { Course }
import ./finder
import ./framing
import ./gesture { Drag }
import ./ground { Ground }
import ./hand { Throw }
import ./houses { House }
import ./notebook { Notebook, Try }
import ./plane { Vector }
import ./run { Run, frames_a_second }
import ./shadow { Shadows }
import ./spring { Spring }
import ./workshop

// The most that the hand arches the spring in a second, in percent.
const arching_speed = 180.0

const slow_motion = 0.25

// A replay of a mishap starts this many frames before it.
const lead_up = 45

type Phase =
  // The spring stands on the top step.
  | ready
  // A pointer has hold of it.
  | held(Drag)
  // The throw is settled, and the hand is carrying the spring to its arch.
  | arching
  | thrown(Run)

// This only changes along with `reset`, so a walk is never shown or counted on another course.
pub var course = Course.house(:first_flight)
pub var throw = House.first_flight.hint()
var phase = Phase.ready

// How far over the hand has the spring, in percent, until it's thrown.
var arched = 0.0

// The moment of the run that's shown, in frames.
pub var playhead = 0.0
pub var is_slow = false

// While a finished run is being played again, this says where that stops and whether it's slowed.
data Replay { until: Int, is_slow: Bool }
var replay: Replay? = none

var shadows = Shadows()
pub live last_walk = @shadows.on(@course)
pub var shows_last_walk = true

live saved = storage.slot("notebook", Notebook {})
pub live tries = @saved.value.tries_on(@course)

// What the tabs offer, in order.
pub live courses: List<Course> =
  House.all.map(it => Course.house(it)) + [Course.own(workshop.layout)]

pub live next_course: Course? = if @course is :house(house) {
  @courses[Int(house) + 1]
} else {
  none
}

pub live stairs = @course.stairs()
live design = @throw.design
pub live poses = hand.arches(@design, Ground(@stairs))

pub live is_ready = @phase is :ready
pub live drag: Drag? = if @phase is :held(drag) { drag } else { none }
pub live run: Run? = if @phase is :thrown(run) { run } else { none }
pub live walk = @run?.walk
pub live is_over = @run is some(run) and run.is_over

pub live is_replaying = @replay is not none

// A walk is always of the throw and the stairs that are shown, which its try will name.
tested claim if @phase is :thrown(run) { run.throw == @throw }
tested claim if @phase is :thrown(run) { run.is_on(@stairs) }
tested claim if @phase is :thrown(run) { 0.0 <= @playhead <= F64(run.last_frame()) }

pub fn has_finished(offered: Course) -> Bool { @saved.value.has_finished(offered) }

pub fn held_pose() -> Spring { @poses[@arched.round().to_int_clamped(0, 100)] }

pub fn shown_frame() -> Int { @playhead.to_int_clamped(0, @run?.last_frame() else 0) }

pub fn shown_coils() -> List<Coil> {
  if @run is some(run) { run.coils_at(@playhead) } else { held_pose().coils }
}

// Puts the spring back on the top step. This is the only way that a walk leaves the picture.
pub fn reset() {
  if @phase is :thrown(run) {
    @shadows.keep(run, @course)
    framing.follow(:walk_cleared)
  }

  @phase = :ready
  @arched = 0.0
  @playhead = 0.0
  @replay = none
}

pub fn visit(chosen: Course) {
  finder.stop()
  reset()
  @course = chosen
  if chosen is :house(_) { workshop.close_editor() }
  framing.follow(:course_chosen)
}

// A change of layout, in this window or another, is a move to a new course.
task follow_layout {
  restart on workshop.layout

  if @course is :own(shown) and shown != workshop.layout { visit(:own(workshop.layout)) }
}

pub fn choose(chosen: Throw) {
  finder.stop()
  reset()
  @throw = chosen
}

// This is `choose`, except that the search's news stays.
task set_up_found_throw {
  run while finder.progress is :found(found)

  reset()
  @throw = found
}

pub fn toggle_last_walk() { @shows_last_walk = not @shows_last_walk }

pub fn let_go() {
  reset()
  begin_throw()
}

fn begin_throw() {
  finder.stop()
  @phase = :arching
  framing.follow(:throw_begun)
}

pub fn grab(pointer: Int, pixel: Vector, time: F64, scale: F64) {
  if @phase is :ready { @phase = :held(Drag(pointer, pixel, time, scale)) }
}

pub fn pull(pointer: Int, pixel: Vector, time: F64) {
  if edit @phase is :held(drag) and drag.pointer == pointer { drag.move(pixel, time) }
}

pub fn flick(pointer: Int, pixel: Vector, time: F64) {
  if @drag?.pointer != pointer { return }
  pull(pointer, pixel, time)
  (arch, flick) = @drag?.outcome() else return drop()
  @throw = Throw { ..@throw, arch, flick }
  begin_throw()
}

// Calls off a drag, and lets the spring stand up again.
pub fn drop() {
  if @phase is :held(_) { @phase = :ready }
}

pub fn toggle_slow() { @is_slow = not @is_slow }

// Shows one moment of a finished run.
pub fn seek(frame: Int) {
  if not @is_over { return }
  @playhead = F64(frame)
  @replay = none
}

pub fn toggle_replay() {
  if not @is_over { return }
  if @is_replaying { return seek(shown_frame()) }
  last = @run?.last_frame() else return
  if shown_frame() == last { seek(0) }
  @replay = Replay { until: last, is_slow: false }
}

// Plays the lead-up to a moment, slowly and close up, and stops there.
pub fn replay_up_to(frame: Int) {
  if not @is_over { return }
  seek(max(0, frame - lead_up))
  @replay = Replay { until: frame, is_slow: true }
  framing.follow(:lead_up_replayed)
}

// Moves the game on by the time between two pictures.
pub fn advance(seconds: F64) {
  match @phase {
    :ready => move_hand(0, seconds)
    :held(drag) => move_hand(drag.arch(), seconds)
    :arching if @arched == F64(@throw.arch) => @phase = :thrown(Run(@stairs, @throw, @poses))
    :arching => move_hand(@throw.arch, seconds)
    :thrown(run) if run.is_over => play_again(seconds)
    :thrown(_) => play(seconds)
  }
}

fn move_hand(goal: Int, seconds: F64) {
  reach = arching_speed * seconds
  @arched = F64(goal).clamp(@arched - reach, @arched + reach)
}

fn frames_in(seconds: F64, is_slow: Bool) -> F64 {
  seconds * F64(frames_a_second) * (if is_slow { slow_motion } else { 1.0 })
}

fn play_again(seconds: F64) {
  Replay { until, is_slow: is_slowed } = @replay else return
  @playhead += frames_in(seconds, is_slowed or @is_slow)
  if @playhead >= F64(until) { seek(until) }
}

fn play(seconds: F64) {
  if edit @phase is :thrown(run) {
    wanted = @playhead + frames_in(seconds, @is_slow)
    while not run.is_over and F64(run.last_frame()) < wanted { run.advance() }
    @playhead = if run.is_over { F64(run.last_frame()) } else { wanted }
  }

  if @is_over { finish() }
}

fn finish() {
  entry = Try(@course, @throw, @walk else return)
  @saved.change(notebook => notebook.add(entry))
  framing.follow(:walk_finished)
}
