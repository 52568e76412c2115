# Between the Pestle Strokes

A rhythm game on a 2D canvas. Auntie Esi pounds fufu, and you turn it between her strokes. You have
one minute to get it smooth, and then it's cut open to show the lumps that are left.

1. **Wet** your hand by moving it to the bowl. She begins once you have.
2. **Drag** a lump into the ring in the middle, and let go.
3. **Slip out** before the light on the rim burns down.

Clean exits quicken her beat, strengthen her blow and bring in the music. A long drag, a big handful
or a dry hand makes the dough cling, which slows your way out. On a touch screen, the hand leaves by
itself when you lift your last finger. Escape pauses. There are three dishes, and the browser keeps your
best with each. There's also a chop bar, with a day of orders. It needs a mouse, a pen or a finger,
and can't be played by keyboard.

It's written in Stet, whose pages are experimental, and it has been tried only in Chromium.

    stet run --watch    # serves it at http://127.0.0.1:8080, and needs Node 22.15 or later
    stet test --scripts # the page tests and test/zoom.mjs need Chromium
    stet prove
    stet release        # writes the site to site/dist

## The last stroke

As time runs out she brings down one last stroke, and the dough is served straight after it. That goes
for a single meal's minute, a dough's minute at the chop bar, and the end of the day. Two that run out
together bring just one.

- She needs half a second to lift the pestle. So there's none if less than 500 ms have passed since a
  stroke landed, or since the dough started. A check or a resumed stroke doesn't restart that count.
- It's a stroke like any other. It takes her usual blow off the lumps in the ring, spreads the dough,
  thuds and counts among the strokes, and the fold before it is judged as usual. The smoothness, the
  pay, the bests and the cut are all of the dough as it left it.
- **She checks it too, if the hand is underneath.** That's a late exit, and costs the rhythm. There's no
  time to wait for the hand, so the dough is served unstruck. If she's already holding a stroke, there's
  no second check.
- The light on the rim burns down to it, as to any other stroke, but the pestle drops all at once. In a
  single meal, it then stays down in the dough until the cut appears.
- *Serve it as it is* and *Close for the day* bring no last stroke.

## The chop bar

*Open the chop bar* starts a day of nine orders: each dish firm, medium and soft. Medium cassava comes
first, and the rest are shuffled. The day lasts three minutes from when she begins, or until all nine
are served.

- **Water.** A fully wet hand holds 100 drops, and whatever dragging takes off it goes into the dough.
  That's firm under 150 drops, medium from 150, soft from 250 and soggy from 350. Water makes it
  glossier, and changes neither its flow nor its cling. She complains of a dry hand only while the
  dough is firmer than ordered, and says so once it's too soft.
- **Serving.** Once she has begun, a press on the plate calls for the dough, for good, and it's served
  just after the next stroke lands. It's also served after a stroke that leaves it no lump, unless it's
  still firmer than ordered. When its own minute or the day's time is up, it's served after the last
  stroke, or as it stands if none lands.
- **Between doughs.** Each plate is shown cut open for two seconds, while the clocks and the hand stand
  still. The next dough starts a whole beat, with the hand at its resting place, free of cling and as
  wet as it was. Her last four exits and the rhythm carry over. Dragging and calls don't.
- **Pay.** Cassava costs 20 cedis, yam 30 and cocoyam 40. A plate earns all of that at 100% smooth,
  seven tenths from 85%, four tenths from 60%, and otherwise nothing. The wrong softness halves the
  pay, rounded down.
- **Closing.** *Close for the day*, in the pause menu, serves any dough in the mortar and ends the day.
  Going back to the first screen drops it unscored. The browser keeps the best takings as soon as a day
  ends, and the last screen lists each plate and shows the cut of any. Only more replaces them, 0 sets
  no best, and a day never changes a dish's best. The row whose cut is shown has a mark of its own, and
  is in view when the screen opens.

The finer points:

- A dough's clock shows the day's time left, once that's less than its own.
- Any finger can press the plate, even while another guides the hand. A press during a cut calls nothing.
- The pointer is still followed during a cut, so the hand sets off for it when the next dough starts.
  A button or a finger that's still down has to press again to take hold.
- The rings that call the hand to the bowl show only when she would ask for water.
- A day ends as its last plate is served, so that plate's cut can't be paused. Closing from the pause
  menu goes straight to the last screen, and serves the first dough even if she hasn't begun.

## Finishing a fold

A quick drag can be over before the hand has caught up. If it was let go on the dough, the hand finishes it.
One that's let go on the mortar's wall, or outside it, ends there and then.

- The hand drags to within 2 units of where you let go, or as near as it can reach, unless cling slows it
  so much that its time runs out.
- It has 250 ms to get to where the drag began, and 250 ms to drag. Only time in the mortar counts, so
  waiting at the rim for the pestle uses none. Before she begins there's nothing to wait for, and the
  time runs wherever the hand is.
- It finishes before it answers the next press. If several come meanwhile, it answers the latest, and a
  tap on the bowl that's already over still wets it. A press on the plate calls at once.
- A second drag that's let go meanwhile waits, and is carried out next. It's kept through any tap, and
  gives way only to a later such drag.
- A tap on the dough is no drag, so the next press is answered at once.
- A pause, or serving the dough, drops every unfinished fold.

## On a phone

- Menus can be pinched larger, and play then opens at that size. **A pinch brings it back to normal
  size,** anywhere on any screen. Meanwhile the clocks run, and its fingers count as presses where they
  land. At normal size, fingers on the yard never zoom or slide the page.
- A second finger can't move the hand while the first is down. When the guiding finger lifts, the one
  that came down last takes over, as if it had just pressed where it now is. That never calls for the
  dough. A finger that's held through a cut or a pause has to press again to take hold.
- In any window from 320 by 454 upright, or from 568 by 300 on its side, the whole cut face is clear. If
  the results don't fit, their figures scroll, and the verdict and both buttons stay in view.

## Where the brief was silent

- A hand anywhere inside the mortar counts as underneath. It can't reach behind the mortar, so its
  arm is never under the pestle while the hand is outside.
- Whenever the pointer is outside the mortar, in any direction, the hand leaves. If the pointer is
  behind the mortar, the hand leaves by the side that the pointer is on, or by the right if it's dead
  center. That exit is slowed by cling, and judged like any other. If the press is still held, the
  hand first drags as far as it can reach. It then opens, and drags no dough on its way out.
- A hand that's outside stays outside while the pointer does. While the pointer is behind the mortar,
  the hand waits on the side where it is. To get to the other side, it goes round the front. The one
  exception is a quick flick that has ended before the hand arrives, whose fold is still carried out.
  That's a drag that was let go on the dough, or one from the mortar that's still held behind it.
- *Behind the mortar* is wherever the nearest place that the hand could reach is inside it. Further to
  either side, the hand follows the pointer as nearly as it can.
- While the pestle is down in the dough, a hand that comes early waits at the rim, at no cost.
- After a press, the hand goes to that place before it takes hold. But for such a flick, a press in
  the mortar is called off once the pointer and the hand are both outside. A button that's still held
  takes hold again when it comes back over the dough.
- If the pointer leaves the picture, or the game is paused, a hand that's aimed into the mortar is
  sent out, as when a finger lifts. Any other keeps its aim.
- She holds a checked stroke until the hand is out, and the clock keeps running.
- An exit is *clean* if the hand made a real fold and was out 200 ms before the stroke landed, and
  *close* if it had less to spare. It's *late* if she had to check, however little the hand dragged.
- A real fold is 30 units or more, along the gripping hand's path, since the last stroke landed or
  she resumed. Several drags add up. (The mortar is 400 units across.) A shorter drag still moves the
  dough, clings and dries the hand, but a hand that's then out in time has sat the stroke out.
- Sitting out a stroke, say to wet the hand, is no exit. The stroke lands, and her beat, the rhythm
  and the count of clean exits stay as they were.
- Her beat is 1.9 s, less 0.2 s for each clean exit among the last four, plus 0.3 s for each late one,
  and at most 2.3 s.
- The rhythm is the number of clean exits since the last check. A blow takes 2 off the size of each
  lump under the pestle, plus the rhythm, up to 6 in all.
- A single meal ends early if the last lump goes, or if you serve it from the pause menu. Time
  counts toward a best only at 100%.

## The rules that it keeps

The game is played in steps of at most 10 ms, so a stroke can land up to 9 ms after its beat is up.
What's proved holds in every step, whatever the pointer does, unless the code panics.

**The proofs cover the game's rules, and not the page around them.** So for every rule below, these are
only tested:

- How the mouse and the fingers reach the game, and that a pause stops it.
- How the browser's clock reaches it. All times are the game's own, which runs slow under 10 frames a second.
- What you see and hear: the picture, the gauges, her remarks, the results, the list of plates and the
  sounds. The one exception is which lumps are drawn, as the table says.
- That a pinch brings the whole yard back, and that nothing covers the cut face.
- That the right score or takings are saved, as soon as a meal or a day ends, and that another tab's
  bests are kept.

| Rule | Proved | Only tested |
|-|-|-|
| She always checks the stroke if the hand is underneath | When a stroke is due, she holds it if the hand is in the mortar, and lands it if not. She holds it until the hand is out, and no longer. While the hand is in the mortar, the pestle is at least a hand's height up. Once the hand is out, a straight arm is clear too | That the arm as it's drawn, which leans a little, is clear |
| A check costs the rhythm | The rhythm goes to 0, so her next blow is her gentlest. A check never quickens the beat | |
| She sets her pace from the last few exits | Each exit is judged as above, and nothing else changes her pace. Her beat comes from the last four, by the sum above, and a clean exit never slows it. A stroke is due a whole beat after the one before, or a beat less 130 ms after she resumes. Only the last stroke comes sooner | The counts of clean exits and of the best run |
| Time runs out with a last stroke | It's due as the time runs out, unless less than 500 ms have passed since a stroke landed or the dough started. It's checked, judged and struck like any other, and the dough is served at once. A hand that she has already checked isn't judged again. No two strokes land less than 500 ms apart. Unless she's holding the pestle, the countdown for the rim's light ends just as a stroke is due. Serving early and closing change no lump | |
| A clean exit needs a real fold | Only the gripping hand's path counts, since a stroke last landed or she resumed. With less than 30 units, the beat never quickens, and neither the rhythm nor the count of clean exits grows. If the hand is then out in time, her pace stays as it was | That the hand drags as far as the pointer did, or to within 2 units if it's let go on the move |
| The hand leaves when the pointer does | Only that it stays out. A hand that's outside the mortar doesn't go in while it's sent to a place outside, unless it has yet to get to a press in the mortar | That it's sent where the pointer is, that it gets out at all, and by which side. That a held press drags as far as the hand can reach, and no more. That the hand waits on its own side, and goes round the front. Which presses and flicks are still carried out |
| Lumps move with the dough | The hand takes hold only after it has got to the place that was pressed, or as near as it can reach. It then folds the dough by just its own movement. Each fold and blow carries every lump along with the dough, and nothing else moves a lump | That a press does take hold. Which way the dough flows, that its creases and edge go with it, and that no lump leaves it |
| Lumps shrink only when struck | No lump is added or grows, and none shrinks unless a stroke lands. A stroke takes 2 plus the rhythm, and at most 6, off each lump under the pestle, and nothing off the others | How far the pestle reaches |
| A greedy fold slows the retreat | Each fold adds cling, until the hand is full. In all but the slowest drags, a longer one, a bigger handful or a drier hand adds more. Only leaving the mortar takes it off. The hand never goes over its top speed, and more cling never raises that speed or takes it below a crawl | That cling does slow the hand, and by how much. How much clings, how wide a handful is, and how the hand dries. That the hand reaches its top speed, and gets out |
| A single meal lasts a minute | The clock starts once the hand is wet, and runs through a check. The meal ends by itself when the minute is up or the last lump goes, and no sooner. It's 100% smooth if no lump is left, and never otherwise | The other percentages |
| The cut shows the remaining lumps | The cut of a dough draws each lump that's left once, at its size, and no others. In the mortar, as many lumps are drawn as are left, and each is one of the dough's | That the dough that's cut is the one you made. How large a lump looks, and that the lumps are apart and on the cut face |
| A fold is finished | No press, move or lift changes the drag that the hand is finishing. The hand is sent on it until it's within 2 units of the end, or as near as it can reach, or its time is up. That time runs while the hand is in the mortar, and not while it waits outside, once she has begun | That a drag which is let go on the dough is taken up at all, and that the time is enough for it. What becomes of a second drag, and of the other presses that come meanwhile. That a pause or a serving drops it |
| The hand leaves when the last finger lifts | If another finger is known to be down, one takes over. Otherwise the hand's aim, for when it has finished its folds, is a place outside the mortar | That it gets there, and soon. That the finger which takes over is the latest, takes hold where it now is, and calls nothing. That the hand is also sent out at a pause, and when the pointer leaves the picture |
| A best is kept | A score replaces its dish's best if it's smoother, or quicker with both at 100%, and never otherwise. No other dish's best changes | |

Each dough of a day is such a meal, so the rules of the stroke, the pace, the hand and the lumps hold
all day. These are the chop bar's own.

| Rule | Proved | Only tested |
|-|-|-|
| A dough's water is what the hand lost to it | It starts with none, gains exactly what a gripping hand loses, and never falls. An open hand loses none and gives none. The softness changes at 150, 250 and 350 drops | That dragging takes water off the hand, at about 17 drops for 100 units |
| She asks for water only while it's needed | She wants the hand dipped if it's dry and the dough is firmer than ordered, and never otherwise | When a hand counts as dry |
| A day has nine orders | It has each dish firm, medium and soft, once each, with medium cassava first. The doughs are made in the order of that list | That the rest are shuffled |
| A day lasts three minutes | Its clock runs with the dough's, and stands still during a cut. A dough gets its minute or what's left of the day, whichever is less. The day closes after the cut of the ninth plate, or of the one that uses up its time, and no sooner unless you close it | |
| An order is served at the right time | A press on the plate calls for it, for good, but only while she's pounding. It's served as a stroke lands if it was called for, or if it has no lump and isn't too firm. Otherwise only its minute, the day's end or closing serves it. The plate is clear of the mortar and the bowl | |
| The next dough starts afresh | For two seconds the served dough, the hand and the clocks stand still. The next dough then has all its lumps, a whole beat, and no water, dragging or call. The hand is at its resting place, free of cling and as wet as it was. Her exits and the rhythm carry over | That a press which is still held is dropped, and that the pointer is followed meanwhile |
| Each plate is paid once, for its own dough | Each dough gets one plate as it's served, and that plate never changes. Closing adds one only for a dough that's in the mortar. A plate pays as given above, and never the full price with a lump left. The takings are the sum of the plates' pay | The percentage that it's paid by, when that's under 100 |
| The best takings are kept | Recording a day leaves the larger of its takings and the best | That a dropped day isn't recorded, and that a day leaves each dish's best alone |

Three things are checked as it runs: that the cut is given no lump that's gone, that the hand never
glides past the pointer, and that the water's gauge is never asked to show a soggy order.

Page tests read back the gauges, the results and the canvas. One measures each lump on the cut face,
and some play a whole meal or sell a plate going only by what's drawn. They use a mouse and fingers,
but no pen. Pinching is tested on Chromium's emulated phone, and not on a real one. The tests run
the code that makes the sounds, but nobody has listened to them. The difficulty was tuned against a scripted player, and not people.

## The code

- `site/src/rules/` has the game, with no vars or views. Start at `meal.stet`, where `Meal.step` states
  the rules. `day.stet` strings meals into a day at the chop bar. `laws.stet` and `replay.stet` are
  only for their proofs. `game.tests` plays a meal by pointer with nothing drawn, for `leaving.tests`,
  `folding.tests`, `finishing.tests`, `water.tests` and `last_stroke.tests`.
- `site/src/picture/` draws it. Start at `scene.stet`.
- `session.stet` holds the page's state, `stage.stet` has the canvases and the pointer, and
  `speaker.stet` makes the sounds. The other files in `site/src/` are views and page tests.
- `test/zoom.mjs` pinches the built page, which a page test can't do.

Of Stet's parts it uses the look, the icons, the dialog and the data table. It leaves
widgets/shortcuts, since its one key needs no palette or help sheet.
