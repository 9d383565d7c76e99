# Spring Down the Stairs

This is a game for the browser. You tip a coil spring off the top step, and see whether it walks,
stalls or tumbles on its way to the doormat. There are six staircases, with uneven steps, books and
slippers, and a seventh that you build yourself. Each coil is simulated, so the walk comes from
gravity and the wire.

It's written in Stet. Stet's pages are experimental, and this one has been tried only in Chromium.

## Try it

You need Stet, and Node 22.15 or later. Run this, and open http://127.0.0.1:8080.

    stet run --watch

The page opens on First flight. Leave the sliders as they are, and press **Let go**. The spring
walks down, and a card says:

> **Standing on the doormat!**
> It took 6 strides, and reached the doormat at 5.2 s.

Now change the spring's length and stiffness, or the throw's arch and flick, and try to get home
again. You can also throw by hand, by dragging the top of the spring to the right and letting go
with a flick.

Each footfall is marked on the stairs, in the color of the end that made it. A stride has a solid
badge with its number, and a hop has a hollow one that says "hop". The strip below the picture
charts the wave in the coils, with a tick for each footfall, and replays a finished walk. After a
stall or a tumble, a flag marks where it began, and **Show where it began** replays that in slow
motion. **How to play** lists the keys.

From here on, a throw is written as its length, stiffness, arch and flick. The one that you just
made is 44, 5, 80, 45.

## Rules that always hold

**The spring and its footfalls**

- The number and the order of the coils never change. That's their order along the wire, so coils
  that aren't neighbors may pass through each other, as with Library 54, 6, 50, 91 at 4.2 s.
- An end has **landed** when it touches a surface within about 25° of level, with its center over
  the same step. Any other touch is a **scrape**, which has no mark and isn't a footfall. That's why
  Moving day 50, 5, 92, 89 begins with a hop of 84 cm.
- A **stride** counts only when the opposite end lands on a lower surface.
- A **hop** is the end that made the last footfall landing on a lower step, before any tumble. It's
  a footfall, but it has no number. The floor and its doormat are one step.
- Until a tumble begins, each step that an end lands on is marked. The same end bouncing, or
  settling lower on the same step, is still one footfall.
- An end that trails onto a step that the other skipped makes no footfall, so drops, hops and advice
  pass over it. It has a print and a plain dot, but no line, tick or twang. Bedtime 60, 3, 74, 93
  does that on step 2.
- Each drop in the list is measured from the footfall before it.

**The end of a walk**

- A walk is over when the spring has been still for half a second, to within 6 mm. That holds even
  for a pile that would have crept off an edge, and Cellar 45, 10, 63, 72 wins that way.
- It's also over when neither end has landed lower for five seconds. Halfway through those, extra
  drag helps it to settle. That can stop a slow walk that would have got home, such as Cottage 45,
  3, 86, 30.
- A stall or a tumble is called from the recorded contacts, and the page shows where it began. If a
  tumble's last contact is standing on the doormat, the card says so, and that it doesn't count.
- The advice after a miss goes by the last stride or hop. It leaves out each suggestion whose slider
  is already at that end, and if none is left, it says "Try another mix of arch and flick."

**Shadows and layouts**

- A shadow's rings and cross are just where its walk's own footfalls and flag were. It changes
  nothing about any walk, verdict, try or tick.
- A try, a tick, a shadow or a found throw is only ever shown for the exact layout that it was
  walked on.
- Every layout is within the limits, whether it was edited, saved or linked.
- A slider changes only what it names, and never takes back another edit.
- A found throw gets home when the player lets it go.

## The other rules

**Throwing.** A throw by hand has the arch that the tip shows where it's let go, however fast the
pointer got there. So a flick that carries on to the right adds to the arch, up to 100. Letting go
under 10% just puts the spring back. A shortcut acts once, when its key goes down, but a held arrow
keeps moving a slider or the replay's moment.

**The screen.** Changing a slider clears the card and the marks, but never moves that slider by more
than 2 pixels, however the page is scrolled. On a phone or a tablet, the card is just below the
picture, so it leaves an empty frame until the next throw, another tab, or the editor opening or
closing. If a card arrives while a finger rests on a slider, the page scrolls to keep the slider
still. If the browser resets its graphics, the picture comes back by itself, just as it was.

**The shadow.** When a finished walk's marks leave the picture, it becomes a gray shadow, behind the
spring and the next walk's marks. That has the paths of the two ends, a ring for each stride or hop,
and a cross where a stall or a tumble began. An abandoned walk leaves the old shadow in place. A
replay doesn't wind a shadow back, and it shows with the editor open too.

Each of the seven tabs has one shadow, which windows don't share and a reload forgets. On Your
stairs it returns with its layout, unless a later walk there has taken its place. While there's a
shadow, a line by the Footfalls list gives its throw and its headline. **Show last walk** hides and
shows the shadow, but not the line. It's one setting for all the tabs, and is on whenever the page
loads. A hidden shadow is still replaced by later walks.

**Your stairs.** The seventh tab starts as a copy of First flight, and is played by the same rules.
A win on Moving day leads to it. A layout has 2 to 12 steps between the top step and the floor. Each
has a rise of 14 to 28 cm, a tread of 22 to 28 cm, and nothing, a book, books or a slipper on it.
The last rise is 14 to 28 cm, and the doormat is 30 to 60 cm wide. Lengths are whole centimeters.

- **Edit stairs** opens the editor, and the picture then stays on the whole staircase. Pick a step
  there, or by its number. **Add a step** puts a copy just below it, **Remove step** takes it out,
  and **Start from** copies one of the six.
- **Undo** takes back the last 50 edits, one at a time. The browser keeps the layout and what can be
  undone, and its windows share them. Any change of layout, in any window, abandons a walk on Your
  stairs and clears its marks and its card.
- One use of a slider is one edit, and the picture follows it on the way. A use is a drag, which
  keeps its value even if it's interrupted, or one press of a key, until that comes up or the focus
  leaves. Two sliders that are moved at once both keep their values.
- Tries and ticks return with their layout, and are never shared with the six. The browser remembers
  the 100 layouts that were finished most recently, even after their tries are dropped.
- **Find a throw that works** is offered after three misses on a layout. It walks up to 100 throws
  unseen, always in the same order, starting with the six hints. The first that gets home is put on
  the sliders, with the spring back on top. It adds no try or tick. **Stop** ends it with nothing
  set, and so does letting go, or changing the layout, the staircase or a slider.
- **Copy link** copies a link that holds the layout alone. If the browser won't copy it, the page
  shows it until the next edit. Opening it shows Your stairs with that layout, as one edit, which a
  reload doesn't make again. A link that can't be read, or that breaks a limit, changes nothing, and
  the page says so.

## The page's own choices

SPEC.md and the owner's later requests left these open.

**Judging a walk**

- To touch is to come within 3 mm, however briefly. A touch between two frames belongs to the later
  one, which may show the spring already clear.
- "Lower" means below every landing so far, so a stride or a hop can skip a step. Both make a twang,
  and leave a faint picture of the spring.
- A **tumble** begins at the first crash. No stride counts after it, and it stays a tumble wherever
  the spring ends up. A crash is the side hitting the stairs with neither end down, or the spring
  coming down after a sixth of a second in the air.
- The side has hit when a coil from the middle half, more than 60° from level, has its edge on a
  surface. The spring is in the air when no coil's edge is on a surface, and neither end is on one
  or across its corner. So tipping over a step's nose isn't a fall, and sliding down a riser is.
- Any other walk that doesn't end upright on the doormat is a **stall**, which began at its lowest
  landing. A spring that's upright when its five seconds run out is standing, even if it sways.
- Slippers and the doormat damp the whole spring while an end is on them, which is kinder than life.

**Tries and ticks**

- Only a finished walk is a try, and changing a slider or the staircase abandons one. The browser
  keeps the last 200 tries from all seven tabs, and which staircases have been finished. A saved try
  keeps its result, even if a later version of the page would walk it differently.
- After three misses on one of the six, the page offers a throw that works.
- Finishing a layout again makes it the most recent. One that's no longer among the 100 has no tick,
  even if its winning try is still listed.

**Editing and searching**

- Opening the editor or picking a step changes nothing, and a step that's added is then picked. With
  the editor open, the picture is for picking steps, so you let go by the button or the key.
- A held arrow is one edit on the choice of what's on a step, too. Two drags at once are two edits,
  and Undo first takes back the one that moved last. Whatever leaves the layout as it was isn't an
  edit, such as a drag that ends where it began, or a link to the layout that's showing.
- A link ends like `#stairs=20.24-18.26.slipper-20.44`. That's each step's rise, tread and clutter,
  and then the last rise and the doormat. Anything else after a `#` isn't a staircase.
- If the saved layout, or one that Undo holds, can't be read or breaks a limit, Your stairs starts
  again as First flight.
- A search goes on after **Try again** or **Back to the top**, and still shows its progress. After
  the hints, it tries a spread of throws with an arch of 50 or more.

**The picture**

- The camera takes no notice of the shadow. After **Try again** it's close up, and **Whole
  staircase** shows the rest, though a path that goes far past the doormat can leave the picture.
  The cross is wider than the spring, so that its arms show when the spring stands on it.
- On Your stairs, the handrail bends to follow uneven steps, and the camera backs away to keep every
  step clear of the card. In a small picture, a badge moves left if it would hide another.

## Known limits

- The advice is a rule of thumb, and can point the wrong way when an end is stuck in a slipper on
  the last step. On `#stairs=14.25-28.22.slipper-28.57`, it tells 43, 7, 90, 91 to be softer, but
  stiffness 8 gets home.
- A stall can be named for a brief touch of the floor. Cellar 46, 7, 90, 17 says "Stalled on the
  floor", though its last stride is on the doormat.
- A search that couldn't start isn't offered again until another miss.
- On a touch screen, a scroll that starts on a slider moves it.
- Saved data that can't be read starts afresh, with no message.
- In a small picture, the shadow's cross can be past the edge, and badges can hide its rings.

## What's proved

These hold for every input, unless the code panics. They're about the rules, and not the page that
uses them. That the page gives the rules the right walk or edit, that it saves and shows their
answers, and that nothing panics, are only tested.

- **The coils.** In every frame, and between frames, the spring has the chosen number of coils,
  numbered in order from its tail. This is about their numbers, and not their places.
- **A throw by hand.** A drag throws the arch that it shows, or nothing exactly when that arch is
  under 10. Working the arch out from the pointer, and putting it on the tip, are only tested.
- **Footfalls.** Given the recorded contacts, a stride or a hop is added exactly when the rules
  above say so, and nothing else adds a footfall. So the ends take turns to stride, no surface
  counts twice, and each stride's number is the count so far. Every contact is with the chosen
  staircase, a hop is always on a later step, and no stride goes back up. Until the first crash,
  every step that an end lands on gets a footfall or a trailing end's dot.
- **The verdict.** A walk is a tumble exactly when a crash was recorded, and it began at the first.
  It's home exactly when there was none, and its last contact is standing on the doormat. Otherwise
  it's a stall, which began at the first of its lowest landings.
- **A walk's time.** A walk is over exactly when it has been still for half a second, or five
  seconds have passed since it last landed lower. Every walk ends, within five seconds for each
  surface of its staircase. The contacts and the footfalls are in order of time, each has its frame
  in the replay, and standing can only come last, in the last frame. Nothing changes once it's
  recorded.
- **Extra drag** is chosen exactly when the five seconds are more than half gone, or an end was last
  seen on a slipper or the doormat. What drag does to the spring is only tested.
- **The card's words.** The card says that standing on the doormat doesn't count exactly when a
  tumble ended that way. Every miss gets something to try, and a win gets no advice. The advice
  never asks for a setting past a slider's end. That it leaves out nothing else is only tested.
- **Tries and ticks.** A try has its walk's outcome, its count of strides, and the step where it
  ended or went wrong. Adding one keeps the last 200 in order, and ticks its own staircase or layout
  if it got home, and nothing else. None of the six loses its tick, and the ticked layouts are the
  last 100 to be finished. A staircase or a layout lists each of its own tries, and none of
  another's. The order and the count of that list are only tested.
- **The shadow** has its own walk's throw, verdict and paths, and a ring for each stride and hop and
  nothing else. It has a cross exactly when the walk stalled or tumbled, for the contact where that
  began. A finished walk replaces only its own tab's shadow, and an abandoned one changes none. A
  shadow is never given for another staircase or layout. Where it falls in the picture is only
  tested.
- **Layouts** are always within the limits, which are checked when a saved or a linked one is read.
  Each edit changes just what it names, and so does a move of a slider, whatever came before it.
  Adding or removing a step is refused only at its limit, or for a step that isn't there.
- **Undo** takes back the last 50 edits, one at a time, starting with the latest. One use of a
  slider is one edit, unless another edit or use overlaps it. Telling which use a move belongs to is
  only tested, and so is what Undo holds after two that overlap.

## What's only tested

- **The recorded contacts are the real ones.** On generated throws and layouts, contacts.tests
  follows every tick with a second opinion, witness.tests, which has geometry of its own. Whatever
  the witness is sure of has to be recorded. Whatever is recorded has to have happened in its frame,
  in its order and where it's marked. The witness's doubt is a degree at most, and 0.2 mm.
  lookout.tests tries posed springs on either side of each limit.
- **The coils stay in order in space.** No coil's center passes its neighbor's, at any eighth of a
  frame of generated throws, or at any percent of any spring's arch.
- **The spring stays out of the stairs.** No coil's edge sinks more than 1 cm in a frame of a
  generated throw, though the picture can cut a corner by a little more between frames. The end of a
  pile that's dropped on a corner never gets 2 cm in. Nothing limits how far a step's nose gets in
  between the other coils, which has been seen to reach 2 cm.
- **Each hint gets home, and a throw repeats exactly.** Another browser might round differently,
  which could change a close call.
- **The page follows the rules.** The tests cover when a walk becomes a try or a shadow, a change of
  layout in another window, the shortcuts, links, and tries that an older page saved. They read back
  what the page says and lists. They check which notes are played, but nobody has listened to them.
- **The search** keeps its order, stops when it should, and finds a throw that gets home. It runs
  the same code as a player's walk, in a worker that the tests only simulate. The message for a
  worker that won't load isn't tested.
- **The picture** is read back at some of its pixels, for the stairs, the spring, the marks and the
  shadow. A miss's flag is whole and in sight in eight sizes of window. The rail, the picture on the
  wall, the badges and the flag are clear of each other on generated and extreme layouts. Each kind
  of still picture comes back, pixel for pixel, when test/graphics_reset.mjs restarts Chromium's
  graphics.
- **A slider stays still** in six sizes of window. Touches are Chromium's emulation, and no real
  phone has been tried.

That the hand's pose is of the chosen spring is checked as each walk starts. The indexes and ranges
that aren't proved safe are checked at run time too.

## The code

    stet test --scripts    # runs the tests, which need Chromium and take about ten minutes
    stet prove             # proves the claims
    stet release           # writes the site to site/dist

It's all in site/src. Start with app.stet, which lays out the page, and game.stet, which begins and
ends each walk. The tests are in the .tests files, and those of the page share helpers.tests.

| Part | Files |
|-|-|
| The stairs | stairs.stet, houses.stet, course.stet |
| The physics | coil.stet, wire.stet, ground.stet, spring.stet, hand.stet |
| One trip down | run.stet, with lookout.stet to find the contacts and walk.stet to judge them |
| Before a throw | controls.stet, handle.stet, gesture.stet, windup.stet |
| Watching and replaying | playback.stet, replay.stet, wave.stet |
| The card and the list | report.stet, words.stet, ends.stet |
| Tries and ticks | notebook.stet, kept by results.stet and shown by tries.stet |
| The shadow | shadow.stet, kept by last_walk.stet and painted by paint/shading.stet |
| Your stairs | layout.stet and draft.stet, kept by workshop.stet and shown by editor.stet with adjustable.stet |
| Finding a throw | search.stet, run by finder.stet |
| Links | link.stet, sharing.stet |
| The picture | stage.stet, framing.stet, camera.stet, clearance.stet, paint/ |
| Keeping the sliders still | steady.stet, steady/ |
| Sounds, keys and help | sound.stet, speaker.stet, keys.stet, help.stet |

The page uses Stet's look, tabs, dialogs, menus, toasts, tooltips, shortcuts, icons and data table.
It leaves out extra/zoomable and extra/gestures, which pan and zoom a picture by hand. Here the
camera follows the spring, and the only drag in the picture is the throw. It also leaves out
extra/undo, whose history lives in one window's memory. This one is saved, and shared by windows.
