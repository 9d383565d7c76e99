// A layout as the end of a link, such as "stairs=20.24-18.26.slipper-20.44". Each step is its rise,
// its tread and whatever is on it. The last pair is the last rise and the doormat's width.
import ./layout { Layout }
import ./stairs { Clutter, Rise, Staircase, Step, Tread }

const prefix = "stairs="

pub fn write(layout: Layout) -> Text {
  steps = layout.steps.map(write_step).join("-")
  "{prefix}{steps}-{layout.last_rise}.{layout.doormat_width}"
}

fn write_step(step: Step) -> Text {
  lengths = "{step.rise}.{step.tread}"
  if step.clutter == :nothing { lengths } else { "{lengths}.{step.clutter.name}" }
}

// No tread is as wide as a doormat, so a link that's been cut short is never read as a shorter one.
pub fn read(text: Str) -> Layout? {
  (listed, some(bottom)) = (try text.strip_prefix(prefix)).cut_last('-') else return none
  (last_rise, some(doormat)) = bottom.cut('.') else return none
  var steps = List<Step>()
  for part in listed.split('-') { steps.push(try read_step(part)) }
  Layout.of(Staircase {
    steps,
    last_rise: try Rise.of(try last_rise.to_int()),
    doormat_width: try doormat.to_int(),
  })
}

fn read_step(text: Str) -> Step? {
  (rise, some(rest)) = text.cut('.') else return none
  (tread, clutter) = rest.cut('.')
  Step {
    rise: try Rise.of(try rise.to_int()),
    tread: try Tread.of(try tread.to_int()),
    clutter: try Clutter.from_name(clutter else "nothing"),
  }
}
