# Reviews

## 2027-01-09, of b591148

One bug, in the editor. A throw is given as its length, stiffness, arch and flick. Phones were
Chromium's emulation, with touches sent by its `Input.dispatchTouchEvent`.

### Bug: moving one of the editor's sliders can erase another's edit, and Undo can't bring it back

Each input starts on a fresh page, at 375 by 667 with a touch screen. Go to Your stairs, and press
Edit stairs.

**After an interrupted drag**

1. Drag step 1's Rise from 20 to 28. End the touch with `touchCancel`, as a phone does when a call
   or one of its own gestures interrupts it. The rise is 28, and that's saved.
2. Optionally, press Done and let go of 44, 5, 80, 45. It gets home, and the layout is ticked. Open
   the editor again.
3. Drag Doormat from 44 to 60, and lift the finger as usual.

The right answer is a rise of 28 and a doormat of 60, and one Undo should go back to 28 and 44.
README.md says that one drag is one edit, that each edit changes just what it names, and that Undo
takes them back one at a time. The page does that if the first drag ends with `touchEnd`.

Instead, **step 1's rise goes back to 20**, without a word. One Undo gives First flight's layout,
and Undo is then disabled. So Undo can't reach the layout that was won, or its try and tick.

**With two fingers**

Drag Rise from 20 to 28. Before that finger lifts, touch the right end of Tread with another. The
step should have a rise of 28 and a tread of 28. Instead the rise goes back to 20, and stays there
after both fingers lift. Undo holds only one edit.

### For the owner to decide

Each of these was seen. README.md allows it, or doesn't say.

1. **Should a shadow outlast an edit?** On Your stairs, walk 44, 5, 20, 45, and make the doormat 45.
   There's no shadow or line, though the walk never left the top step. This is README.md's open
   question.
2. **Should Whole staircase take in the shadow?** README.md says that a path can leave the picture,
   but the cross can too. At 375 by 667, walk Cellar 49, 10, 99, 19, and press Try again and Whole
   staircase. The cross's middle is past the right edge, and only its left tips show. That was 1
   walk in 18,000.
3. **May badges hide the rings?** At 667 by 375, on 12 steps of rise 28 and tread 22, with a last
   rise of 28 and a doormat of 30, walk 36, 2, 80, 45 and then 40, 2, 80, 45. The new badges cover
   most of every ring, so the two walks' landings can't be compared.
4. **Should a scroll that starts on a slider move it?** On a phone, swiping up from the right end of
   Length sets 58 coils, and clears the finished walk's card and marks. In the editor, such a swipe
   edits the layout. A plain slider in Chromium does the same.
5. **Should the page say when it can't read what was saved?** With the saved notebook cut short,
   every try and tick is gone. With a doormat of 61 in one layout that Undo holds, the good layout
   that was showing is gone too. Neither gets a message. Both took changing the storage by hand.

### What was tried, with nothing else wrong

- 18,000 random throws in a native build of the rules, half on the six staircases and half on random
  layouts. None panicked or left the hall. The strides, hops, verdicts and the advice's limits all
  agreed with the recorded contacts. Twenty were repeated on the built page, with the same card
  and number of footfalls.
- 960 random steps on the page, against a separate model of the shadow's line, the card and the
  count of tries: walking, abandoning, replaying, changing tabs, editing and undoing.
- Pictures of the shadow on a desktop, in a short window, and on a phone both ways up.
- A throw by touch, a canceled one, and the same throw again from the sliders.
- A search that's stopped, started again and then walked. Shortcuts with a dialog or a menu open.
- Two windows: an edit and Undo in one under the other's card, and both walking at once.
- Links past the limits, cut short or 300 KB long, and Back and Forward after opening one.
- The 201st try, 55 edits and then Undo to its end, and full storage, which the page warns of.

## 2027-01-09, a second review, of a214050

One new bug, a small one, which loses no data. The code hasn't changed since the review above, so
its bug is still open, and is the worse of the two. This review used the release build in Chromium,
and phones were its emulation.

### Bug: the picture stays blank after the browser resets its graphics

A browser can lose a canvas's pixels and hand it back empty, as when its graphics process restarts.

1. Start Chromium with an accelerated canvas. With no GPU, these flags do that:
   `--use-angle=swiftshader --enable-unsafe-swiftshader --ignore-gpu-blocklist
   --enable-gpu-rasterization --enable-gpu`.
2. On First flight, walk 44, 5, 80, 10, which tumbles on step 2. Wait until the camera is still.
3. Send the DevTools command `Browser.crashGpuProcess`. The canvas gets `contextlost` and then
   `contextrestored`.

The picture should come back, as the rest of the page does. SPEC.md has the page mark every
footfall and show where a tumble began.

Instead, **the card lies on an empty panel**, with no stairs, spring, footfalls or flag, and no
message. The first screen does the same, and was still blank after 30 seconds, and after opening and
closing How to play. Anything that changes the picture brings it back, such as Close up or a slider.
The reset was forced, so this doesn't show how often a player would meet one.

### For the owner to decide

Each of these was seen. README.md allows it, or doesn't say.

1. **Should a held arrow key be one edit?** On Your stairs, make step 1's rise 28. Open a link that
   ends `#stairs=20.24-18.26.slipper-20.30`. In the editor, hold the right arrow on Doormat until
   it's 60, and then the left until it's 30. Those two presses take two seconds and count as 60
   edits, so Undo can never bring back your own layout. README.md says that each press is one edit,
   and doesn't say whether a repeat is a press. The same moves by dragging are two edits.
2. **Should a swipe throw the arch that it shows?** At 1280 by 800, press the top of the spring,
   wait 0.3 s, and swipe 152 pixels to the right in 80 ms. The tip says "Arch 80%" as you let go,
   but the throw has arch 0 and flick 82. It stalls on the top step, and the card says "Try arching
   it further". A swipe of 160 ms gives arch 36. A touch screen does the same. The arch is taken
   from where the flick began, on purpose, but neither README.md nor How to play says so.
3. **May the advice point the wrong way when an end is stuck upstairs?** On
   `#stairs=14.25-28.22.slipper-28.57`, walk 43, 7, 90, 91. It stops with one end on the doormat
   and the other still in the slipper. The card says "It arrived too fast. Try a softer spring."
   Every softer spring stalls too, and every stiffer one gets home. 100 of 18,000 walks on random
   layouts ended like that, 99 of them with a slipper on the last step. Some stiffer spring gets
   home for 78 of them, and some softer one for 18. None was on the six staircases.
4. **Should the sliders stay put on a phone or a tablet?** At 768 by 1024, walk 44, 5, 20, 45, and
   touch Arch. The card goes, and the slider jumps 217 pixels up from under the finger. It does so
   at 375 by 667 too, unless the page is scrolled to its end.
5. **Should a stall be named for a brief touch?** Cellar 46, 7, 90, 17 says "Stalled on the floor",
   though its last footfall is "The doormat" and it ends with both ends on the doormat. One end
   had tipped onto the floor for a moment. 7 walks in 36,000 said that and ended so.
6. **Should a search that couldn't start offer to try again?** With the worker's script out of
   reach, the page says "The search couldn't start. Check your connection." Once the connection is
   back, there's no button for it until another walk has missed. It then works.

### What was tried, with nothing else wrong

- 36,000 random throws in a native build of the rules, with each card checked against where the
  spring really ended up. Every win ended over the doormat and nearly still, no stall ended upright
  on it, and no coil's center sank more than 1.5 cm into the stairs.
- The keyboard alone: the tabs, the editor, letting go, the replay's moment, and the focus after
  Try again.
- That a slider's thumb follows a throw by hand, another picked step and another window's edit.
- Leaving for another page and coming Back, with an edit and a try in a second window meanwhile.
- Your tries with 200 rows, sorted and then set up, on a desktop and a phone.
- The browser's own audio: each twang and the chime, a replay, muting, and a first key that doesn't
  allow sound. The notes were counted, and not heard.
- Storage that's blocked, which the page warns of, and Copy link with the real clipboard.
- A search that ends in the middle of a drag, and one that fails all 100 throws on 12 steps, in 22
  seconds. Moving day's hint with the processor slowed six times.
- Fifteen sizes of window from 320 pixels wide, on each tab: the page never scrolls sideways, and
  the spring's top can always be grabbed. Dark mode, and forced colors.
