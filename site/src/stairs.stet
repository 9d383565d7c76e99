// A staircase, and the surfaces that it gives a spring to land on. Lengths are in centimeters. The
// nose of the top step is at (0, 0), the stairs go down to the right, and y points up.
import json { Json }

pub const top_step_width = 60
pub const floor_width = 200
pub const doormat_thickness = 2

pub const least_rise = 14
pub const most_rise = 28
pub const least_tread = 22
pub const most_tread = 28

const book_width = 19
pub const book_thickness = 3
const slipper_heel_width = 15
const slipper_toe_width = 6

// A soft material soaks up the wave in a spring that stands on it, at the rate `softness`.
pub table Material | grip: F64 | softness: F64 {
  wood             | 0.28      | 0.0
  book             | 0.2       | 0.0
  slipper          | 0.9       | 0.6
  doormat          | 1.2       | 5.0
}

pub type Clutter = nothing | book | books | slipper
pub Clutter is Json

pub type Rise = Int where least_rise <= it <= most_rise
pub type Tread = Int where least_tread <= it <= most_tread

// `rise` is how far the step lies below the one before it.
pub data Step { rise: Rise, tread: Tread, clutter: Clutter = :nothing }
pub Step is Json

// The doormat lies against the last riser, which is `last_rise` high.
pub data Staircase { steps: List<Step>, last_rise: Rise, doormat_width: Int }
pub Staircase is Json

// A level stretch of the stairs' outline, which is solid below `height`. The top step is step 0,
// and the floor is the one after the last.
pub data Surface { left: Int, right: Int, height: Int, material: Material, step: Int }

// Everything on a later step is lower than everything on an earlier one. The referee goes by
// heights, and this is what makes its hops and strides go down the stairs.
pub spec fn descends(surfaces: [Surface]) -> Bool {
  every earlier in surfaces {
    every later in surfaces {
      if earlier.step < later.step { later.height < earlier.height }
    }
  }
}

pub fn Staircase.floor_step(self) -> Int { @steps.size + 1 }

// The woodwork alone, with one surface for each step from the top one to the floor.
pub fn Staircase.treads(self) -> List<Surface> {
  claim every i, tread in result { tread.step == i }
  claim every later in 0..result.size {
    every earlier in 0..later { result[later].height + least_rise <= result[earlier].height }
  }

  var last = Surface { left: -top_step_width, right: 0, height: 0, material: :wood, step: 0 }
  var treads: List<Surface> = [last]
  for step in @steps {
    invariant treads.last() == last

    last = last.next_tread(step.rise, step.tread)
    treads.push(last)
  }

  treads.push(last.next_tread(@last_rise, floor_width))
  treads
}

// These two take a staircase's `treads`.
pub fn floor_of(treads: [Surface]) -> Surface { treads[treads.size - 1] }
pub fn above_floor(treads: [Surface]) -> [Surface] { treads[..treads.size - 1] }

fn Surface.next_tread(self, rise: Int, width: Int) -> Surface {
  Surface { ..self, left: @right, right: @right + width, height: @height - rise, step: @step + 1 }
}

// The outline from left to right, with whatever lies on each step.
pub fn Staircase.surfaces(self) -> List<Surface> {
  claim descends(result)

  var surfaces = List<Surface>()
  treads = @treads()
  for tread in treads {
    invariant every surface in surfaces { lies_on_its_tread(surface, treads) }

    var left = tread.left
    for pad in @pads_on(tread.step) {
      height = tread.height + pad.thickness
      surfaces.push(Surface {
        ..tread,
        left,
        right: left + pad.width,
        height,
        material: pad.material,
      })

      left += pad.width
    }

    surfaces.push(Surface { ..tread, left })
  }

  surfaces
}

// Nothing that lies on a step is as thick as a riser is high.
spec fn lies_on_its_tread(surface: Surface, treads: [Surface]) -> Bool {
  treads.get(surface.step) is some(tread) and 0 <= surface.height - tread.height < least_rise
}

// Something that lies on a step. A step's pads lie end to end, starting from its riser.
data Pad { width: Int, thickness: Int, material: Material }

fn Staircase.pads_on(self, step: Int) -> List<Pad> {
  if step == 0 { return [] }
  if step == @floor_step() {
    return [Pad { width: @doormat_width, thickness: doormat_thickness, material: :doormat }]
  }

  match @steps[step - 1].clutter {
    :nothing => []
    :book => [Pad { width: book_width, thickness: book_thickness, material: :book }]
    :books => [Pad { width: book_width, thickness: 2 * book_thickness, material: :book }]
    :slipper => [
      Pad { width: slipper_heel_width, thickness: 2, material: :slipper },
      Pad { width: slipper_toe_width, thickness: 4, material: :slipper },
    ]
  }
}

// What a person would call a surface, as in "the book on step 3".
pub fn Staircase.name_of(self, surface: Surface) -> Text {
  match surface.material {
    :doormat => "the doormat"
    :slipper => "the slipper on step {surface.step}"
    :book if @steps[surface.step - 1].clutter == :books => "the books on step {surface.step}"
    :book => "the book on step {surface.step}"
    :wood if surface.step == 0 => "the top step"
    :wood if surface.step == @floor_step() => "the floor"
    :wood => "step {surface.step}"
  }
}
