# Spring Down the Stairs

Tip a coil spring off the top step, and see whether it walks, stalls or tumbles on its way to the
doormat. There are six staircases, with uneven steps, books and slippers. The walk isn't animated by
hand: each coil is simulated, and the gait comes from gravity and the wire.

It's a web page written in Stet. Stet's pages are experimental, and this one has been tried only in
Chromium.

    stet run --watch    # serves it at http://127.0.0.1:8080, and needs Node 22.15 or later
    stet test           # the page's tests need Chromium
    stet prove
    stet release        # writes the site to site/dist

## Playing

Choose a length and a stiffness. Drag the top of the spring to the right and let go with a flick, or
set the Arch and Flick sliders and press **Let go**. The aim is to finish standing on the doormat.

Each footfall is marked on the stairs, in the color of the end that made it. A stride has a solid
badge with its number, and a hop has a hollow one that says "hop". The strip below charts the wave in
the coils, with a tick for each footfall, and replays a finished walk. After a stall or a tumble, a
flag marks where it began, and **Show where it began** replays that in slow motion. **How to play**
lists the keys.

## The rules

- The number and the order of the coils never change.
- A stride counts only when the opposite end lands on a lower surface.
- A **hop** is the end that made the last footfall landing on a lower step, before any tumble. The
  floor and its doormat are one step. A hop is a footfall, but not a stride, so it has no number.
- Until a tumble begins, each lower step that an end comes down on has a footfall marked. The same
  end bouncing, or settling lower on the same step, is still one footfall.
- Each drop in the list is measured from the footfall before it, and the advice after a miss goes by
  the last footfall, whether that's a stride or a hop.
- A stall or a tumble is called from the recorded contacts, and the page shows where it began.

The brief leaves the rest open, so these are this page's own choices.

- An end has landed when it touches a surface within about 25° of level, with its center over the
  same step.
- "Lower" means below every landing so far. A stride or a hop can skip a step. If the other end then
  trails onto the step that was skipped, that's neither a stride nor a hop, and it isn't marked.
  Whether it should be is an open question. Bedtime with 60, 3, 74 and 93 does it on step 2.
- A hop twangs, and leaves a faint picture of the spring, as a stride does.
- A **tumble** begins at the first crash. That's the spring's side hitting the stairs with neither
  end down, or the spring coming down after a sixth of a second in the air. No stride counts after
  it, and it stays a tumble even if the spring ends up on the doormat.
- Any other walk that doesn't end upright on the doormat is a **stall**, which began at its lowest
  landing.
- A walk is over when the spring has been still for half a second, or has got no lower for five
  seconds. Halfway through those five, extra drag helps it to settle.
- Slippers and the doormat damp the whole spring while an end is on them. That's kinder than life.
- Changing a slider or the staircase abandons a walk, and only finished walks count as tries. The
  browser keeps the last 200 tries, and which staircases have been finished. After three misses on a
  staircase, the page offers a throw that works.

## What's proved

These hold for every input.

- In every frame, and at every moment between frames, the spring has exactly the chosen number of
  coils, numbered in order from its tail (spring.stet, run.stet).
- A recorded contact adds a stride exactly when it's a landing by the other end from the last
  footfall's, lower than every earlier landing, with no crash before it. So the ends take turns to
  stride, no surface counts twice, and each stride's number is the count so far (walk.stet).
- A recorded contact adds a hop exactly when it's a landing by the same end as the last footfall's,
  on another step and lower than every earlier landing, with no crash before it. Nothing else adds a
  footfall (walk.stet).
- Until the first crash, each recorded landing that's lower than every earlier one is on a step that
  has a footfall (walk.stet).
- A walk is called a tumble exactly when a crash was recorded, and that began at the first one. It's
  called home exactly when there was no crash and its last contact is standing on the doormat.
  Otherwise it's a stall, which began at a recorded landing that no other got below (walk.stet).
- Adding a try to the notebook ticks its staircase if it got home, and changes no other tick
  (notebook.stet).

## What's only tested

- The physics. On generated throws, no coil's center passes its neighbor's, and no coil's edge sinks
  more than a centimeter into the stairs. The proof above covers the coils' numbers, and not their
  places.
- Finding the contacts in the moving spring, which the proofs take as given. They go by heights, so
  it's also only tested that a later step is always lower.
- That each staircase's hint gets home, and that a throw repeats exactly. Another browser might
  round differently, which could change a close call.
- Reading an arch and a flick from a drag, and what the page says, lists and draws. The tests read
  back some of the canvas's pixels, and not all of the picture.

The advice after a miss is a rule of thumb, and can be wrong. Nothing tests how the sounds sound.

## The code

It's all in site/src.

| Part | Files |
|-|-|
| The referee | walk.stet |
| The stairs | stairs.stet, houses.stet |
| The physics | coil.stet, wire.stet, ground.stet, spring.stet, hand.stet |
| One trip down, and its contacts | run.stet |
| The page's state | game.stet, with notebook.stet and gesture.stet |
| The canvas | stage.stet, camera.stet, paint/ |
| The other views | app.stet, and the files that it imports |

The page uses Stet's look, tabs, dialogs, tooltips, shortcuts, icons and data table. It leaves out
extra/zoomable and extra/gestures, which pan and zoom a picture by hand. Here the camera follows the
spring, and the only drag is the throw.
