# Reviews

## 2027-01-09, at 5f13462

**Tried,** on the built page in Chromium:

- Whole days and single meals by a scripted player, careful and random, at 20 to 60 frames a second. The
  smoothness, the pay, the takings and each row's cut were worked out again from the lumps that were drawn.
- A mouse, two buttons at once, a pen, one finger and two. Flicks of 33 to 100 ms, at the thud and after it.
- The chop bar's screens in nine sizes of window, from 320 by 568 to 1280 by 720.
- Each of the pause menu's ways out pressed twice, Escape many times, two tabs, and storage that's blocked.

No stroke landed on the hand, every sum and cut agreed, and no best was lost. I didn't listen to the sounds.

### One bug

Places are in the yard's units.

**On a touch screen, a quick flick's fold can be dropped or cut short.** README.md, as the owner asked, says
that a flick which has ended before the hand arrives "is still carried out". Start a cassava meal in a window of
390 by 700, and tap the bowl. Take a lump at the back left, near (-90, -90), and flick it to the middle. It should
end in the ring and be struck, for 1% or more and a beat of 35 a minute. In each of these it doesn't:

1. With the pestle up, flick for 80 ms, and tap the bowl 50 or 100 ms after the finger lifts, as a second thumb
   would. The lump stays where it was, or moves about 20 units. The stroke misses it, and the gauges show 0% and
   32 a minute. With the tap 150 ms after, the lump stops just outside the ring. From 200 ms it's right.
2. Flick just as a stroke lands, and touch nothing else. README.md says that a hand which comes early waits "at no
   cost". A flick of 33 ms moves the lump from 130 units out to 112, for 0% and 32 a minute. One of 50 ms leaves it
   80 out, for 0%. The same flicks are right 400 ms later, and so is one of 67 ms or more at the thud.

### For the owner to decide

- **A drag that's let go on the move stops short of the pointer.** With a mouse, rest on a lump that's 89 units out,
  drag 35 units inward in 100 ms, let go at once, and leave. The lump moves 29 and is struck, but there's no exit,
  and the beat stays at 32. Held 200 ms longer, the same drag is clean. A drag of 67 ms left its lump just outside
  the ring, though the pointer ended 8 units inside. The rule goes by the hand's path, so this may be meant.
- **A finger that comes down before the last one has lifted never takes hold.** Hold one finger on the bowl, put
  another on a lump, lift the first, and drag to the middle. The hand follows all the way, open, and the lump stays.
- **On a small phone on its side, the results can open with the verdict scrolled out of sight.** After a smooth meal
  at 568 by 320, "Smooth as silk" is hidden above the panel's top. At 667 by 375 it's in view.
- **The clocks run slow under 10 frames a second.** At 5, a meal still has 30 s left after a minute.
- **A beat can run a few milliseconds long,** as the last closing note said. With frames of 16 ms, the 31st stroke
  of the ticket's first case lands at 59.02 s and not 58.9 s. The results are the same.

## 2027-01-09, at efd9e44

**Tried,** on the built page in Chromium, where the review above didn't look:

- Whole meals at 60 to 500 frames a second, and about 1,500 random runs of moves and presses round the mortar.
  The hand always ended at the pointer, or outside if the pointer was behind the mortar.
- Thirty cocoyam doughs with their lumps dragged into a heap. Each cut had them apart and on its face.
- The sound, measured but not heard: one thud for each stroke, no clipping, and muting that outlasts a reload.
- Saved bests that are cut short or of the wrong shape, and storage that's full. Unreadable bests are set aside,
  and a save that fails says so.
- The menus and the list of plates by keyboard, leaving the page and coming back, and turning the window mid-meal.
- On an emulated phone, pinching to zoom, and the short windows that a browser's own bars leave.

The sums and the rules gave no wrong answer. No code has changed since the review above, so its findings stand.

### One bug

**On a phone, a player who zooms in on a menu can't zoom out again once play starts.** They should be able to get
the whole yard back, since they can't play without the bowl, or leave without the Pause button. In a touch window
of 390 by 700:

1. On the first screen, pinch the text to about twice its size, slide to the bottom left, and tap *Start turning*.
   The meal opens still zoomed, on the left half of the mortar. The bowl, the gauges and Pause are all off the
   screen. Pinching, sliding and double taps don't change the view, so she never begins.
2. Open the chop bar, tap the bowl, and pause. Pinch the menu's heading to about 1.5 times its size, and tap
   *Keep turning*. The bowl, the plate, the takings and Pause are off the screen, and the view is stuck in the same
   way, while the day's clock runs.

Nothing on the screen gets the player out. They can reload, which drops the day, or leave the page and come back,
which brings up the pause menu. Either shows a menu, where pinching works again. I didn't try a real phone.

### For the owner to decide

- **In a very short upright window, a meal's results cover the cut.** At 320 by 454, about what a phone of 320 by
  568 has left under its browser's bars, serve cocoyam after three clean exits. The results say 18 lumps, and
  8 of them are wholly behind the panel. At 375 by 553 a smooth cassava's cut is clear, and a day's cut is at both.
- **A tap on the bowl's white side doesn't wet the hand.** Only the water counts, though she says "in the bowl".
  In the yard's units, a tap at (262, 380) wets it, and one at (262, 395) or (262, 420) leaves it dry.
