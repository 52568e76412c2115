# Reviews

## 2027-01-09, at 5f13462

**Tried,** on the built page in Chromium:

- Whole days and single meals by a scripted player, careful and random, at 20 to 60 frames a second. The
  smoothness, the pay, the takings and each row's cut were worked out again from the lumps that were drawn.
- A mouse, two buttons at once, a pen, one finger and two. Flicks of 33 to 100 ms, at the thud and after it.
- The chop bar's screens in nine sizes of window, from 320 by 568 to 1280 by 720.
- Each of the pause menu's ways out pressed twice, Escape many times, two tabs, and storage that's blocked.

No stroke landed on the hand, every sum and cut agreed, and no best was lost. I didn't listen to the sounds.

### One bug

Places are in the yard's units.

**On a touch screen, a quick flick's fold can be dropped or cut short.** README.md, as the owner asked, says
that a flick which has ended before the hand arrives "is still carried out". Start a cassava meal in a window of
390 by 700, and tap the bowl. Take a lump at the back left, near (-90, -90), and flick it to the middle. It should
end in the ring and be struck, for 1% or more and a beat of 35 a minute. In each of these it doesn't:

1. With the pestle up, flick for 80 ms, and tap the bowl 50 or 100 ms after the finger lifts, as a second thumb
   would. The lump stays where it was, or moves about 20 units. The stroke misses it, and the gauges show 0% and
   32 a minute. With the tap 150 ms after, the lump stops just outside the ring. From 200 ms it's right.
2. Flick just as a stroke lands, and touch nothing else. README.md says that a hand which comes early waits "at no
   cost". A flick of 33 ms moves the lump from 130 units out to 112, for 0% and 32 a minute. One of 50 ms leaves it
   80 out, for 0%. The same flicks are right 400 ms later, and so is one of 67 ms or more at the thud.

### For the owner to decide

- **A drag that's let go on the move stops short of the pointer.** With a mouse, rest on a lump that's 89 units out,
  drag 35 units inward in 100 ms, let go at once, and leave. The lump moves 29 and is struck, but there's no exit,
  and the beat stays at 32. Held 200 ms longer, the same drag is clean. A drag of 67 ms left its lump just outside
  the ring, though the pointer ended 8 units inside. The rule goes by the hand's path, so this may be meant.
- **A finger that comes down before the last one has lifted never takes hold.** Hold one finger on the bowl, put
  another on a lump, lift the first, and drag to the middle. The hand follows all the way, open, and the lump stays.
- **On a small phone on its side, the results can open with the verdict scrolled out of sight.** After a smooth meal
  at 568 by 320, "Smooth as silk" is hidden above the panel's top. At 667 by 375 it's in view.
- **The clocks run slow under 10 frames a second.** At 5, a meal still has 30 s left after a minute.
- **A beat can run a few milliseconds long,** as the last closing note said. With frames of 16 ms, the 31st stroke
  of the ticket's first case lands at 59.02 s and not 58.9 s. The results are the same.
