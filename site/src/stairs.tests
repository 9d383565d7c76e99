fn cluttered() -> Staircase {
  steps: List<Step> = [
    Step { rise: 20, tread: 24, clutter: :books },
    Step { rise: 15, tread: 26, clutter: :slipper },
    Step { rise: 18, tread: 22, clutter: :book },
  ]
  Staircase { steps, last_rise: 14, doormat_width: 40 }
}

test "books, slippers and the doormat raise the outline where they lie" {
  outline = cluttered().surfaces().map(it => (it.left, it.right, it.height))
  expect outline == [
    (-60, 0, 0),
    (0, 19, -14),
    (19, 24, -20),
    (24, 39, -33),
    (39, 45, -31),
    (45, 50, -35),
    (50, 69, -50),
    (69, 72, -53),
    (72, 112, -65),
    (112, 272, -67),
  ]
}

test "every surface has a name" {
  stairs = cluttered()
  expect stairs.surfaces().map(surface => stairs.name_of(surface)) == [
    "the top step",
    "the books on step 1",
    "step 1",
    "the slipper on step 2",
    "the slipper on step 2",
    "step 2",
    "the book on step 3",
    "step 3",
    "the doormat",
    "the floor",
  ]
}

test "the outline has no gaps, and each step lies below all of the one before" (steps: List<Step>) {
  surfaces = Staircase { steps, last_rise: 14, doormat_width: 40 }.surfaces()
  for i in 1..surfaces.size {
    (before, surface) = (surfaces[i - 1], surfaces[i])
    expect before.right == surface.left and surface.left < surface.right
    expect surface.step == before.step or surface.height < before.height
  }
}
