// The throws that a search walks on a layout, and how it judges each one.
import ./ground { Ground }
import ./hand { Throw }
import ./houses { House }
import ./run { Run }
import ./spring { Design, fewest_coils, most_coils, stiffest }
import ./stairs { Staircase }

const most_throws = 100

// With less of an arch than this, a spring seldom leaves the top step.
const least_searched_arch = 50

pub const throws: List<Throw> =
  House.all.map(it => it.hint()) + List.filled_by(most_throws - House.all.size, i => spread(i + 1))

// Each slider goes round its range by a stride of its own. These four strides never fall into step,
// so the throws are spread more evenly than random ones would be.
fn spread(number: Int) -> Throw {
  length = setting(number, 0.856675, fewest_coils, most_coils)
  stiffness = setting(number, 0.733892, 1, stiffest)
  Throw {
    design: Design { length, stiffness },
    arch: setting(number, 0.628707, least_searched_arch, 100),
    flick: setting(number, 0.538597, 0, 100),
  }
}

fn setting(number: Int, stride: F64, least: Int, most: Int) -> Int {
  turns = 0.5 + F64(number) * stride
  notches = (turns - turns.floor()) * F64(most - least + 1)
  least + (notches.floor().to_int() else panic("it's less than the slider's range"))
}

// Walks a throw to its end, just as the player's would be walked.
pub fn gets_home(stairs: Staircase, throw: Throw) -> Bool {
  var run = Run(stairs, throw, hand.arches(throw.design, Ground(stairs)))
  while not run.is_over { run.advance() }
  run.walk.verdict() is :home(_)
}
