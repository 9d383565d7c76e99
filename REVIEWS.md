# Reviews

## 2027-01-09, of b591148

One bug, in the editor. A throw is given as its length, stiffness, arch and flick. Phones were
Chromium's emulation, with touches sent by its `Input.dispatchTouchEvent`.

### Bug: moving one of the editor's sliders can erase another's edit, and Undo can't bring it back

Each input starts on a fresh page, at 375 by 667 with a touch screen. Go to Your stairs, and press
Edit stairs.

**After an interrupted drag**

1. Drag step 1's Rise from 20 to 28. End the touch with `touchCancel`, as a phone does when a call
   or one of its own gestures interrupts it. The rise is 28, and that's saved.
2. Optionally, press Done and let go of 44, 5, 80, 45. It gets home, and the layout is ticked. Open
   the editor again.
3. Drag Doormat from 44 to 60, and lift the finger as usual.

The right answer is a rise of 28 and a doormat of 60, and one Undo should go back to 28 and 44.
README.md says that one drag is one edit, that each edit changes just what it names, and that Undo
takes them back one at a time. The page does that if the first drag ends with `touchEnd`.

Instead, **step 1's rise goes back to 20**, without a word. One Undo gives First flight's layout,
and Undo is then disabled. So Undo can't reach the layout that was won, or its try and tick.

**With two fingers**

Drag Rise from 20 to 28. Before that finger lifts, touch the right end of Tread with another. The
step should have a rise of 28 and a tread of 28. Instead the rise goes back to 20, and stays there
after both fingers lift. Undo holds only one edit.

### For the owner to decide

Each of these was seen. README.md allows it, or doesn't say.

1. **Should a shadow outlast an edit?** On Your stairs, walk 44, 5, 20, 45, and make the doormat 45.
   There's no shadow or line, though the walk never left the top step. This is README.md's open
   question.
2. **Should Whole staircase take in the shadow?** README.md says that a path can leave the picture,
   but the cross can too. At 375 by 667, walk Cellar 49, 10, 99, 19, and press Try again and Whole
   staircase. The cross's middle is past the right edge, and only its left tips show. That was 1
   walk in 18,000.
3. **May badges hide the rings?** At 667 by 375, on 12 steps of rise 28 and tread 22, with a last
   rise of 28 and a doormat of 30, walk 36, 2, 80, 45 and then 40, 2, 80, 45. The new badges cover
   most of every ring, so the two walks' landings can't be compared.
4. **Should a scroll that starts on a slider move it?** On a phone, swiping up from the right end of
   Length sets 58 coils, and clears the finished walk's card and marks. In the editor, such a swipe
   edits the layout. A plain slider in Chromium does the same.
5. **Should the page say when it can't read what was saved?** With the saved notebook cut short,
   every try and tick is gone. With a doormat of 61 in one layout that Undo holds, the good layout
   that was showing is gone too. Neither gets a message. Both took changing the storage by hand.

### What was tried, with nothing else wrong

- 18,000 random throws in a native build of the rules, half on the six staircases and half on random
  layouts. None panicked or left the hall. The strides, hops, verdicts and the advice's limits all
  agreed with the recorded contacts. Twenty were repeated on the built page, with the same card
  and number of footfalls.
- 960 random steps on the page, against a separate model of the shadow's line, the card and the
  count of tries: walking, abandoning, replaying, changing tabs, editing and undoing.
- Pictures of the shadow on a desktop, in a short window, and on a phone both ways up.
- A throw by touch, a canceled one, and the same throw again from the sliders.
- A search that's stopped, started again and then walked. Shortcuts with a dialog or a menu open.
- Two windows: an edit and Undo in one under the other's card, and both walking at once.
- Links past the limits, cut short or 300 KB long, and Back and Forward after opening one.
- The 201st try, 55 edits and then Undo to its end, and full storage, which the page warns of.
