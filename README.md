# Between the Pestle Strokes

A rhythm game on a 2D canvas. Auntie Esi pounds fufu, and you turn it between her strokes. You have
one minute to get it smooth, and then it's cut open to show the lumps that are left.

1. **Wet** your hand by moving it to the bowl. She begins once you have.
2. **Drag** a lump into the ring in the middle, and let go.
3. **Slip out** before the light on the rim burns down.

Clean exits quicken her beat, strengthen her blow and bring in the music. A long drag, a big handful
or a dry hand makes the dough cling, which slows your way out. On a touch screen, the hand leaves by
itself when you lift your finger. Escape pauses. There are three dishes, and the browser keeps your
best with each. There's also a chop bar, with a day of orders. It needs a mouse, a pen or a finger,
and can't be played by keyboard.

It's written in Stet, whose pages are experimental, and it has been tried only in Chromium.

    stet run --watch    # serves it at http://127.0.0.1:8080, and needs Node 22.15 or later
    stet test           # the page tests need Chromium
    stet prove
    stet release        # writes the site to site/dist

## The last stroke

As time runs out she brings down one last stroke, and the dough is served straight after it. That goes
for a single meal's minute, a dough's minute at the chop bar, and the end of the day. Two that run out
together bring just one.

- She needs half a second to lift the pestle. So there's none if less than 500 ms have passed since a
  stroke landed, or since the dough started. A check or a resumed stroke doesn't restart that count.
- It's a stroke like any other. It takes her usual blow off the lumps in the ring, spreads the dough,
  thuds and counts among the strokes, and the fold before it is judged as usual. The smoothness, the
  pay, the bests and the cut are all of the dough as it left it.
- **She checks it too, if the hand is underneath.** That's a late exit, and costs the rhythm. There's no
  time to wait for the hand, so the dough is served unstruck. If she's already holding a stroke, there's
  no second check.
- The light on the rim burns down to it, as to any other stroke, but the pestle drops all at once. In a
  single meal, it then stays down in the dough until the cut appears.
- *Serve it as it is* and *Close for the day* bring no last stroke.

## The chop bar

*Open the chop bar* starts a day of nine orders: each dish firm, medium and soft. Medium cassava comes
first, and the rest are shuffled. The day lasts three minutes from when she begins, or until all nine
are served.

- **Water.** A fully wet hand holds 100 drops, and whatever dragging takes off it goes into the dough.
  That's firm under 150 drops, medium from 150, soft from 250 and soggy from 350. Water makes it
  glossier, and changes neither its flow nor its cling. She complains of a dry hand only while the
  dough is firmer than ordered, and says so once it's too soft.
- **Serving.** Once she has begun, a press on the plate calls for the dough, for good, and it's served
  just after the next stroke lands. It's also served after a stroke that leaves it no lump, unless it's
  still firmer than ordered. When its own minute or the day's time is up, it's served after the last
  stroke, or as it stands if none lands.
- **Between doughs.** Each plate is shown cut open for two seconds, while the clocks and the hand stand
  still. The next dough starts a whole beat, with the hand at its resting place, free of cling and as
  wet as it was. Her last four exits and the rhythm carry over. Dragging and calls don't.
- **Pay.** Cassava costs 20 cedis, yam 30 and cocoyam 40. A plate earns all of that at 100% smooth,
  seven tenths from 85%, four tenths from 60%, and otherwise nothing. The wrong softness halves the
  pay, rounded down.
- **Closing.** *Close for the day*, in the pause menu, serves any dough in the mortar and ends the day.
  Going back to the first screen drops it unscored. The browser keeps the best takings as soon as a day
  ends, and the last screen lists each plate and shows the cut of any. Only more replaces them, 0 sets
  no best, and a day never changes a dish's best. The row whose cut is shown has a mark of its own, and
  is in view when the screen opens.

The finer points:

- A dough's clock shows the day's time left, once that's less than its own.
- Any finger can press the plate, even while another guides the hand. A press during a cut calls nothing.
- The pointer is still followed during a cut, so the hand sets off for it when the next dough starts.
  A button or a finger that's still down has to press again to take hold.
- The rings that call the hand to the bowl show only when she would ask for water.
- A day ends as its last plate is served, so that plate's cut can't be paused. Closing from the pause
  menu goes straight to the last screen, and serves the first dough even if she hasn't begun.

## Where the brief was silent

- A hand anywhere inside the mortar counts as underneath. It can't reach behind the mortar, so its
  arm is never under the pestle while the hand is outside.
- Whenever the pointer is outside the mortar, in any direction, the hand leaves. If the pointer is
  behind the mortar, the hand leaves by the side that the pointer is on, or by the right if it's dead
  center. That exit is slowed by cling, and judged like any other. If the press is still held, the
  hand first drags as far as it can reach. It then opens, and drags no dough on its way out.
- A hand that's outside stays outside while the pointer does. While the pointer is behind the mortar,
  the hand waits on the side where it is. To get to the other side, it goes round the front. The one
  exception is a quick flick that has ended before the hand arrives, whose fold is still carried out.
  That's a drag that was let go on the dough, or one from the mortar that's still held behind it.
- *Behind the mortar* is wherever the nearest place that the hand could reach is inside it. Further to
  either side, the hand follows the pointer as nearly as it can.
- While the pestle is down in the dough, a hand that comes early waits at the rim, at no cost.
- After a press, the hand goes to that place before it takes hold. But for such a flick, a press in
  the mortar is called off once the pointer and the hand are both outside. A button that's still held
  takes hold again when it comes back over the dough.
- If the pointer leaves the picture, or the game is paused, a hand that's aimed into the mortar is
  sent out, as when a finger lifts. Any other keeps its aim.
- She holds a checked stroke until the hand is out, and the clock keeps running.
- An exit is *clean* if the hand made a real fold and was out 200 ms before the stroke landed, and
  *close* if it had less to spare. It's *late* if she had to check, however little the hand dragged.
- A real fold is 30 units or more, along the gripping hand's path, since the last stroke landed or
  she resumed. Several drags add up. (The mortar is 400 units across.) A shorter drag still moves the
  dough, clings and dries the hand, but a hand that's then out in time has sat the stroke out.
- Sitting out a stroke, say to wet the hand, is no exit. The stroke lands, and her beat, the rhythm
  and the count of clean exits stay as they were.
- Her beat is 1.9 s, less 0.2 s for each clean exit among the last four, plus 0.3 s for each late one,
  and at most 2.3 s.
- The rhythm is the number of clean exits since the last check. A blow takes 2 off the size of each
  lump under the pestle, plus the rhythm, up to 6 in all.
- A single meal ends early if the last lump goes, or if you serve it from the pause menu. Time
  counts toward a best only at 100%.

## The rules that it keeps

A meal is played in steps of at most 10 ms. What's proved holds for every step, whatever the pointer
does, unless the code panics.

| Rule | Proved | Only tested |
|-|-|-|
| She always checks the stroke if the hand is underneath | A stroke that comes due is held if the hand is in the mortar, and lands if it isn't. She holds it just until the hand is out. While the hand is in the mortar, the pestle is at least a hand's height up. Once it's out, an arm that runs straight from it toward the turner is clear of the pestle too | That the arm as it's drawn, which leans a little, is clear too |
| A check costs the rhythm | It sets the rhythm to 0, so her next blow is her gentlest, and it never quickens the beat | That the music drops out |
| She sets her pace from the last few exits | Each exit is judged as above, and nothing else changes her pace. She remembers just the last four, and her beat is the sum that's given above. A clean exit never slows it. Each stroke comes due a whole beat after the last one landed, or 130 ms less than that after she resumes. Only the last stroke comes sooner | The counts of clean exits and of the best run |
| Time runs out with a last stroke | One comes due in the step that uses up the dough's time, just when 500 ms or more have passed since a stroke landed or the dough started. It's checked, judged and struck by the same rules as any other, and the dough is served in that step. A hand that she's already holding for isn't judged again. No stroke lands within 500 ms of the one before, and time never runs out on a longer wait unless she's holding the pestle. The time that the rim's light is given runs out just as a stroke comes due. Serving early and closing change no lump | Its thud, the light as it's drawn, that the pestle is seen down, and that the results and the bests are of the dough as it left it |
| A clean exit needs a real fold | What counts is just the gripping hand's path since a stroke last landed or she resumed. With less than 30 units of it, but for a millionth's rounding, the beat never quickens, and neither the rhythm nor the count of clean exits grows. A hand that's then out in time leaves her pace just as it was | That the hand goes the whole length of the pointer's drag |
| The hand leaves when the pointer does | A hand that's outside the mortar stays outside while it's aimed outside, unless it has yet to get to a press in the mortar | That it gets out, and by which side. That a held press drags to the end of its reach, and then drags no more. That it waits on its own side and goes round the front. Which presses and flicks it still has to get to |
| Lumps move with the dough | The hand grips only once it has been to the place that was pressed, or as near as it can reach. A gripping hand folds the dough by just its own movement. A fold or a blow puts every lump where the dough's flow carries it, and with neither, no lump moves. Over any stretch of time, the lumps end up where the flows that the page is told of would take them | The shape of that flow, that a press does take hold, that the creases and the edge follow the flow, and that no lump leaves the dough |
| Lumps shrink only when struck | No lump is added or grows, and none shrinks unless a stroke lands. A stroke takes 2 plus the rhythm, and at most 6, off just the lumps under the pestle | How far the pestle reaches |
| A greedy fold slows the retreat | A fold adds to the cling by its length, the hand's dryness and the lumps in the handful, and only leaving the mortar takes any off. In a step that drags a unit or more, one more lump, one more unit or a hand that's a tenth drier adds more, until the hand is full. The hand goes no faster than its top speed, but for rounding. More cling never raises that speed, or takes it below a crawl | How much each of those clings, how wide a handful is, how the hand dries, how much the cling slows it, and that it does reach its top speed and get out |
| A single meal lasts a minute | The clock starts once the hand is wet, and runs through a check. The meal ends by itself just when the minute is up or the last lump goes, and time then changes nothing. It's 100% smooth just when no lump is left | The other percentages, the pause, and serving early |
| The cut shows the remaining lumps | The cut's list has each lump that isn't gone, at its size, and no others. Each frame of the cut asks for each lump in the list that it's given to be drawn once, at that size and place. In the mortar, as many are drawn as are left, and each is one of the dough's | That the page gives it the list for the meal that was made, how large a lump's picture is, and that the lumps are apart and on the cut face |
| The hand leaves when a finger lifts | Unless another finger holds it, the hand is aimed at a place outside the mortar once its fold is done. The time for that fold runs down with each frame, and the hand then opens | That the hand gets there, or to any other place outside that it's aimed at. That the page does the same at a pause, and when the pointer leaves the picture |
| A best is kept | A score replaces its dish's best just when it's smoother, or quicker with both at 100%. No best is lost, and no other changes | Which score the page records, saving it as soon as the meal ends, and another tab's bests |

Each dough of a day is such a meal, so the rules of the stroke, the pace, the hand and the lumps hold
all day. These are the chop bar's own.

| Rule | Proved | Only tested |
|-|-|-|
| A dough's water is what the hand lost to it | It starts with none. In each step it gains exactly what a gripping hand loses, and an open hand loses none and gives none. It never falls. Its softness changes at 150, 250 and 350 drops | That 100 units take about 17 drops, the gauge, and the gloss |
| She asks for water only while it's needed | She wants the hand dipped just when it's dry and the dough is firmer than ordered | Which remark she then makes, that she says when it's too soft, and the rings round the bowl |
| A day has nine orders | It has each dish firm, medium and soft, once each, with medium cassava first. The doughs are made in that order | That the rest are shuffled, and the order and next order that are shown |
| A day lasts three minutes | Its clock runs just as the dough's does, and stands still during a cut. A dough's time is its minute or what's left of the day, whichever is less, so the day's end brings the last stroke and serves it. The day closes after the cut of that plate or the ninth, and no sooner unless the player closes it | The pause, and the dough's clock as it's shown |
| An order is served at the right time | A press on the plate calls for it just when she's pounding, and for good. It's served as a stroke lands if it was called for, or has no lump and isn't too firm. Otherwise only its minute, the day's end or closing serves it. No place on the plate is in the mortar or the bowl | That the plate is drawn where it's pressed, and shows the call |
| The next dough starts afresh | For two seconds the served dough, the hand and the clocks don't change. The next dough then has all its lumps, a whole beat, and no water, dragging or call. The hand is outside at its resting place, with no cling and as wet as it was, and her exits and rhythm are just as they were | That a press which is still held is dropped, and that the pointer is followed meanwhile |
| Each plate is paid once, for its own dough | A dough gets one plate as it's served, which holds that very dough and never changes. Closing adds a plate only for a dough that's in the mortar. The takings are the sum of the plates' pay. A plate pays as given above, and never the full price with a lump left | The percentage that it's paid by, when that's under 100. That the cut and the reason that are shown are that plate's, and that its row is marked and in view |
| The best takings are kept | Recording a day leaves the larger of its takings and the best | That the page records them as soon as a day ends, and not one that's dropped. That a dish's best is left alone, and another tab's best |

Three things are checked as it runs: that the cut is given no lump that's gone, that the hand's easing
never carries it past the pointer, and that the water's gauge is never asked for a soggy order's range.

The proofs stop at the page's edge. None covers how the pointer and the clock reach the meal, what a
view shows, or the pixels. Page tests read back the gauges, the results and the canvas, one measures
each lump on the cut face, and some play a whole meal or sell a plate going only by what's drawn. They
use a mouse and fingers, but no pen. The tests run the code that makes the sounds, but nobody has
listened to them. The difficulty was tuned against a scripted player, and not people.

## The code

- `site/src/rules/` has the game, with no vars or views. Start at `meal.stet`, where `Meal.step` states
  the rules. `day.stet` strings meals into a day at the chop bar. `laws.stet` and `replay.stet` are
  only for their proofs. `game.tests` plays a meal by pointer with nothing drawn, for `leaving.tests`,
  `folding.tests`, `water.tests` and `last_stroke.tests`.
- `site/src/picture/` draws it. Start at `scene.stet`.
- `session.stet` holds the page's state, `stage.stet` has the canvases and the pointer, and
  `speaker.stet` makes the sounds. The other files in `site/src/` are views and page tests.

Of Stet's parts it uses the look, the icons, the dialog and the data table. It leaves
widgets/shortcuts, since its one key needs no palette or help sheet.
