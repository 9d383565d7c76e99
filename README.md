# Spring Down the Stairs

Tip a coil spring off the top step, and see whether it walks, stalls or tumbles on its way to the
doormat. There are six staircases, with uneven steps, books and slippers, and a seventh that you
build yourself. The walk isn't animated by hand: each coil is simulated, and the gait comes from
gravity and the wire.

It's a web page written in Stet. Stet's pages are experimental, and this one has been tried only in
Chromium.

    stet run --watch    # serves it at http://127.0.0.1:8080, and needs Node 22.15 or later
    stet test           # the page's tests need Chromium, and --scripts runs test/ too
    stet prove
    stet release        # writes the site to site/dist

## Playing

Choose a length and a stiffness. Drag the top of the spring to the right and let go with a flick, or
set the Arch and Flick sliders and press **Let go**. The aim is to finish standing on the doormat.

A throw by hand has the arch that the tip shows at the place where it's let go, however fast the
pointer got there. So a flick that carries on to the right adds to the arch, up to 100. Letting go
under 10% just puts the spring back.

Each footfall is marked on the stairs, in the color of the end that made it. A stride has a solid
badge with its number, and a hop has a hollow one that says "hop". The strip below charts the wave
in the coils, with a tick for each footfall, and replays a finished walk. After a stall or a tumble,
a flag marks where it began, and **Show where it began** replays that in slow motion. **How to
play** lists the keys. Each of those acts once, when it goes down, however long it's held. A held
arrow key keeps moving a slider or the replay's moment.

Using a slider never moves it on the screen by more than 2 pixels, however the page is scrolled.
Changing one clears the card and the marks. On a phone or a tablet, where the card is just below the
picture, it leaves an empty frame until the next throw, another tab, or the editor opening or
closing. If a card arrives while a finger rests on a slider, the page scrolls to keep that slider
where it is.

If the browser resets its graphics, the picture comes back by itself, just as it was.

## The rules

A throw is given here as its length, stiffness, arch and flick.

- The number and the order of the coils never change. That's their order along the wire, so coils
  that aren't neighbors may pass through each other, as with Library 54, 6, 50, 91 at 4.2 s.
- A stride counts only when the opposite end lands on a lower surface.
- A **hop** is the end that made the last footfall landing on a lower step, before any tumble. The
  floor and its doormat are one step. A hop is a footfall, but not a stride, so it has no number.
- Until a tumble begins, each step that an end lands on is marked on the stairs. The same end
  bouncing, or settling lower on the same step, is still one footfall.
- An end that trails onto a step that the other skipped makes neither a stride nor a hop. It has a
  print and a plain dot on the stairs, and no line, tick or twang. Drops, hops and advice pass over
  it. Bedtime 60, 3, 74, 93 does it on step 2.
- An end has landed when it touches a surface within about 25° of level, with its center over the
  same step. A touch that's more tilted, or has its center past the nose, is a **scrape**, which
  isn't a footfall and has no mark. Moving day 50, 5, 92, 89 begins with an 84 cm hop for that
  reason.
- Each drop in the list is measured from the footfall before it, and the advice after a miss goes by
  the last footfall, whether that's a stride or a hop.
- The advice leaves out each suggestion whose slider is already at that end, such as a longer spring
  at 60 coils. If none is left, it says "Try another mix of arch and flick."
- A stall or a tumble is called from the recorded contacts, and the page shows where it began.
- When a tumble's last recorded contact is standing on the doormat, the card says so, and that it
  doesn't count.
- A walk is over when the spring has been still for half a second, to within 6 mm. That holds even
  for a pile that would have crept off an edge, and Cellar 45, 10, 63, 72 wins that way.
- A walk is also over when neither end has landed lower for five seconds. Halfway through those,
  extra drag helps it to settle. That can stop a slow walk that would have got home, such as Cottage
  45, 3, 86, 30.

The brief leaves the rest open, so these are this page's own choices.

- To touch is to come within 3 mm, however briefly. A touch between two frames belongs to the later
  one, which may show the spring already clear.
- "Lower" means below every landing so far. A stride or a hop can skip a step.
- A hop twangs, and leaves a faint picture of the spring, as a stride does.
- A **tumble** begins at the first crash. That's the spring's side hitting the stairs with neither
  end down, or the spring coming down after a sixth of a second in the air. No stride counts after
  it, and it stays a tumble even if the spring ends up on the doormat.
- The side has hit when a coil from the middle half, more than 60° from level, has its edge on a
  surface. The spring is in the air when no coil's edge is on a surface, and neither end is on one
  or across its corner. So tipping over the nose of a step isn't a fall, and sliding down a riser
  is.
- Any other walk that doesn't end upright on the doormat is a **stall**, which began at its lowest
  landing.
- A spring that's upright when its five seconds run out is standing, even if it's still swaying.
- Slippers and the doormat damp the whole spring while an end is on them. That's kinder than life.
- Changing a slider or the staircase abandons a walk, and only finished walks count as tries. The
  browser keeps the last 200 tries, and which staircases have been finished. After three misses on
  one of the six, the page offers a throw that works.
- A saved try keeps the result that it had, even if a later version of the page would walk it
  differently.

## The shadow

The last finished walk leaves a gray **shadow** in the picture, behind the spring and the current
walk's marks. It has the paths of the two ends, a ring where each stride or hop landed, and a cross
where a stall or a tumble began. These always hold:

- A shadow's rings and cross are just where that walk's own footfalls and flag were.
- A shadow changes nothing about any walk, verdict, try or tick.

A finished walk becomes the shadow when its own marks leave the picture, so the next walk is seen
together with it. An abandoned walk never does, and the old shadow stays. A replay doesn't wind a
shadow back, and it shows with the editor open too. Each of the seven tabs has its own. A reload
forgets them all, and windows don't share them.

On Your stairs, the shadow and its line show only on the exact layout that was walked, as a try
does. An edit puts them away, and they return with that layout, unless a later walk on Your stairs
has taken their place.

While there's a shadow, a line by the Footfalls list gives its throw and its card's headline. Beside
that, **Show last walk** hides and shows the shadow in the picture, and the line stays. It's one
setting for all the tabs, and is on whenever the page is loaded. A hidden shadow is still replaced
by later walks.

These are the page's own choices.

- The camera takes no notice of the shadow. After **Try again** it's close up, as ever, and **Whole
  staircase** shows the rest. The path of a spring that flew far past the doormat can leave the
  picture.
- The cross is wider than the spring, so that its arms show when the spring is standing on it.

## Your stairs

The seventh tab starts as a copy of First flight, and is played by the same rules. A win on Moving
day leads to it. These always hold:

- A try, a tick or a found throw is only ever shown for the exact layout that it was walked on.
- Every layout is within the limits, whether it was edited, saved or linked.
- A slider changes only what it names, and never takes back another edit.
- A found throw gets home when the player lets it go.

**Editing.** A layout has 2 to 12 steps between the top step and the floor. Each has a rise of 14 to
28 cm, a tread of 22 to 28 cm, and nothing, a book, books or a slipper. The last rise is 14 to 28
cm, and the doormat is 30 to 60 cm wide. Lengths are whole centimeters.

- **Edit stairs** opens the editor, and the picture then stays on the whole staircase. Pick a step
  by clicking it there, or by its number. **Add a step** puts a copy just below it, and **Remove
  step** takes it out. **Start from** copies one of the six.
- **Undo** takes back the last 50 edits, one at a time. The browser keeps the layout and what can be
  undone, and its windows share them.
- One drag of a slider is one edit. An interrupted drag keeps its value, and the next is another
  edit. When two sliders are moved at once, both keep their values.
- A held key on a slider is one edit, until it comes up or the focus leaves the slider. The slider
  and the picture move with each repeat. Separate presses are separate edits.
- Any change of layout, in any window, abandons a walk on Your stairs and clears its marks and card.

**Tries and ticks** go by the layout that's showing, and return when it does. The tries share the
limit of 200 with the others. The browser remembers the 100 layouts most recently finished, even
after their tries are dropped. Your stairs and the six never share tries or ticks.

**Find a throw that works** is offered after three misses on a layout. It walks up to 100 throws
unseen, always in the same order: the six hints, and then a spread of others. The first that gets
home is put on the sliders, with the spring back on top. A search adds no try or tick. **Stop** ends
it, and so does letting go, or changing the layout, the staircase or a slider. It then sets nothing.

**Copy link** copies a link that holds the layout alone. If the browser won't copy, it shows the
link until the next edit. Opening it shows Your stairs with that layout, as one edit, and a reload
doesn't apply it again. A link that can't be read, or that breaks a limit, changes nothing, and the
page says so.

These are the page's own choices.

- Opening the editor or picking a step changes nothing. You can let go while it's open, by the
  button or the key, since the picture is then for picking steps.
- A step that's added is then the picked one.
- A held arrow key is one edit on the choice of what's on a step, too.
- Two drags at once are two edits, and Undo first takes back the one that moved last.
- Whatever leaves the layout as it was isn't an edit, such as a drag that ends where it began, or a
  link to the layout that's showing.
- Finishing a layout again makes it the most recent. One that's no longer among the 100 has no tick,
  even if its winning try is still listed.
- A search goes on after **Try again** or **Back to the top**, and still shows its progress. After
  the hints, its throws all have an arch of 50 or more.
- A link ends like `#stairs=20.24-18.26.slipper-20.44`. That's each step's rise, tread and clutter,
  and then the last rise and the doormat. Anything else after a `#` isn't a staircase.
- If the saved layout, or one that Undo holds, can't be read or breaks a limit, Your stairs starts
  again as First flight.
- The handrail bends to follow uneven steps, and the camera backs away to keep every step clear of
  the card. In a small picture, a badge moves left if it would hide another.

## What's proved

These hold for every input, unless the code panics. They're about the rules, and not the page that
uses them. That the page gives the rules the right walk or edit, that it saves and shows their
answers, and that nothing panics, are only tested.

**The coils** (spring.stet, run.stet)

- In every frame, and at every moment between frames, the spring has exactly the chosen number of
  coils, numbered in order from its tail. This is about their numbers, and not their places.

**A throw by hand** (gesture.stet)

- A drag that's let go throws the arch that it shows, or nothing exactly when that's under 10.
  Working that arch out from the pointer, and putting it on the tip, are only tested.

**The referee** (walk.stet, stairs.stet, run.stet). These start from the recorded contacts. That
those are the real ones is only tested.

- A contact adds a stride exactly when it's a landing by the other end from the last footfall's,
  lower than every earlier landing, with no crash before it. So the ends take turns to stride, no
  surface counts twice, and each stride's number is the count so far.
- A contact adds a hop exactly when it's a landing by the same end as the last footfall's, on
  another step and lower than every earlier landing, with no crash before it. Nothing else adds a
  footfall.
- Every contact is with a surface of the chosen staircase, and everything on a later step is lower
  than everything on an earlier one. So a hop is always on a later step, and no stride goes back up.
- Until the first crash, every step that an end lands on gets a mark. That's a footfall, or a
  trailing end's dot if the spring had already landed on a later step.
- A walk is called a tumble exactly when a crash was recorded, and that began at the first one. It's
  called home exactly when there was no crash and its last contact is standing on the doormat.
  Otherwise it's a stall, which began at the first of its lowest landings.

**A walk's time** (run.stet)

- A walk is over exactly when its last half second of frames is still, or five seconds have passed
  since it first landed as low as it has got.
- Every walk ends, within five seconds for each surface of its staircase.
- The contacts and the footfalls are in order of time, and each has its frame in the replay.
  Standing can only be the last contact, in the last frame. No frame or contact changes once it's
  recorded, and nor does a walk that's over.
- Extra drag is chosen exactly when the five seconds are more than half gone, or an end was last
  seen on a slipper or the doormat. What drag does to the spring is only tested.

**The card's words** (words.stet)

- The account ends with "It ended up standing on the doormat, but that doesn't count after a
  tumble." exactly when a crash was recorded and the last contact is standing on the doormat.
- Every miss gets advice with something to try, and a win gets none.
- The advice never says "longer" at 60 coils, "stiffer" at stiffness 10, "softer" at 1, "harder" at
  flick 100, "gentler" at 0, or "further" at arch 100. That it leaves out nothing else is only
  tested.

**The notebook** (notebook.stet)

- A try has its walk's outcome, its count of strides, and the step where it ended or went wrong.
- Adding a try keeps the last 200, in order. It ticks its staircase or its exact layout if it got
  home, and ticks nothing else. It never takes a tick from one of the six, and the ticked layouts
  are the last 100 to be finished. But if what's saved can't be read, every try and tick is gone.
- A staircase or a layout lists each of its own tries, and none of another's. Their order and their
  count are only tested.

**The shadow** (shadow.stet)

- A shadow has a ring for each stride and hop, and no others. It has a cross exactly when its walk
  stalled or tumbled, for the contact where that began. Where they fall in the picture is only
  tested.
- Its throw, its verdict and the paths of its ends are that walk's own.
- A finished walk replaces its own tab's shadow, and no other's. An abandoned one changes none.
- A shadow belongs to one staircase, or one exact layout, and is never given for another.

**Your stairs** (layout.stet, draft.stet)

- Every layout is within the limits. They're part of its type, which is checked when a saved or a
  linked one is read.
- Each edit changes just what it names. Adding puts a copy just below the step, and adding or
  removing is refused only at its limit, or for a step that isn't there.
- Undo takes back the last 50 edits, one at a time, starting with the latest.
- A move of a slider changes just what it names in the layout as it then is, whatever came before.
- One drag of a slider, or one held key, is one edit, unless another edit or drag overlaps it.
  Telling one from the next is only tested, and so is what Undo holds after two that overlap.

## What's only tested

- **Finding the contacts.** On generated throws and layouts, contacts.tests follows every tick of
  the motion with a second opinion, witness.tests, which has geometry of its own. Each landing, side
  hit, fall and upright finish that the witness is sure of has to be recorded. Each one that's
  recorded has to have happened in its frame, in its order, and where it's marked. The witness's
  doubt is a degree at most, and 0.2 mm. lookout.tests tries posed springs on either side of each
  limit.
- **The coils' order in space.** No coil's center passes its neighbor's, at every eighth of a frame
  of generated throws, and at every percent of every spring's arch.
- **The rest of the physics.** At each frame of generated throws, no coil's edge has sunk more than
  a centimeter into the stairs. Between frames, the picture can cut the corner of a nose by a little
  more. When a pile is dropped on any corner, no part of its end gets 2 cm into the stairs.
  Nothing limits how far a nose gets in between the other coils, which has been seen to reach 2 cm.
- That each staircase's hint gets home, and that a throw repeats exactly. Another browser might
  round differently, which could change a close call.
- That only a finished walk becomes a try, once, and under the throw and the layout that were
  walked. That a change of layout, in this window or another, abandons a walk.
- That a walk is kept as the shadow when its marks go, under the stairs that it was on, and that
  this changes no walk, card, try or tick. That a reload forgets the shadows, and that windows don't
  share them. What the line says, and what the checkbox does. The rings and the cross are read back
  from the canvas, some of them at a phone's size too.
- The search: its order, each way of stopping it, and that the throw it finds gets home. It runs the
  same code as a player's walk, in a worker. The tests only simulate that worker, and the message
  for one that won't load isn't tested.
- That a link gives back its layout, on drawn layouts, and that one that's cut short is refused.
- That tries and ticks that were saved before there was a seventh tab are still read.
- That the rail, the picture on the wall, the badges and the flag are clear of each other, on drawn
  layouts and the most extreme ones.
- That a slider stays where it is while it's used, in six sizes of window. Touches are Chromium's
  emulation, and no real phone has been tried.
- That each kind of still picture comes back after a reset, pixel for pixel. test/graphics_reset.mjs
  restarts Chromium's graphics process under the built site.
- That each shortcut acts on a new press, and never on a held key's repeats.
- Where the steps, books and slippers lie, reading an arch and a flick from a drag, and what the
  page says, lists and draws. The tests read back some of the canvas's pixels, and not all of the
  picture. In eight sizes of window, they check that a miss's flag is whole and in sight.

That the hand's pose is of the chosen spring is checked at run time, as each walk starts. So are the
indexes and ranges that aren't proved safe.

The advice after a miss is a rule of thumb, and can be wrong. The tests check which notes are played
and when, but nobody has listened to them.

## The code

It's all in site/src.

| Part | Files |
|-|-|
| The referee | walk.stet |
| The stairs | stairs.stet, houses.stet, course.stet |
| Your stairs | layout.stet and draft.stet, kept by workshop.stet, and shown by editor.stet with hold.stet |
| Finding a throw | search.stet, run by finder.stet |
| Links | link.stet, sharing.stet |
| The physics | coil.stet, wire.stet, ground.stet, spring.stet, hand.stet |
| Finding the contacts | lookout.stet |
| One trip down | run.stet |
| The shadow | shadow.stet, kept by game.stet, and painted by paint/shading.stet |
| The card's words | words.stet |
| The page's state | game.stet, with notebook.stet and gesture.stet |
| The canvas | stage.stet, camera.stet, paint/ |
| Keeping the sliders still | room.stet |
| The sounds | sound.stet, speaker.stet |
| The other views | app.stet, and the files that it imports |

The page uses Stet's look, tabs, dialogs, menus, toasts, tooltips, shortcuts, icons and data table.
It leaves out extra/zoomable and extra/gestures, which pan and zoom a picture by hand. Here the
camera follows the spring, and the only drag in the picture is the throw. It also leaves out
extra/undo, whose history lives in one window's memory. This one is saved, and shared by windows.
