# Between the Pestle Strokes

This is a rhythm game that runs in a browser. Fufu is a West African staple that takes two people to
make: one pounds it in a mortar, and the other turns it by hand between the strokes. Auntie Esi
pounds, and you turn. You have one minute to get the dough smooth, and then it's cut open to show the
lumps that are left.

You need a mouse, a pen or a finger, since it can't be played by keyboard. It's written in Stet, whose
pages are experimental, and it has been tried only in Chromium.

## Play your first meal

Run this in the project's folder, with Node 22.15 or later, and open <http://127.0.0.1:8080>.

    stet run --watch

1. Leave Cassava chosen, and press **Start turning**.
2. Move the pointer to the water in the bowl, or tap it. Your hand gets wet, and she begins.
3. Press on a lump, drag it into the ring in the middle, and let go. That's a *fold*.
4. Move straight back to the bowl, well before the light on the mortar's rim burns down.

Her first stroke lands 1.9 seconds after she begins. She says "Good. I'm starting to trust that hand.",
and the gauges read:

    Smooth   Soup in   Hand   Beat
    1%       59 s      Wet    35/min

The clock ticks on to 58 s a moment later, and Smooth is a little higher if a second lump came along. The
beat has risen from 32 a minute, and a green dot under it marks your clean exit. Keep folding lumps in
until they're gone. Escape or the Pause button pauses the game.

## The rules of a meal

Distances are in the yard's own units. The mortar is 400 units across.

### The stroke

She begins once your hand is wet, and then strikes once every beat. **She always checks the stroke if
your hand is underneath,** which means anywhere inside the mortar. She holds it until the hand is out,
and the clock keeps running. While the pestle is down in the dough, a hand that comes early waits at
the rim, at no cost.

### Exits

She judges how you left the mortar at each stroke.

- The exit is *clean* if the hand made a real fold, and was out 200 ms before the stroke landed.
- It's *close* if the hand made a real fold, and had less time to spare.
- It's *late* if she had to check, however little the hand dragged.

A *real fold* is a drag of 30 units or more since the last stroke landed or she resumed. It's measured
along the gripping hand's path, and several drags add up. A shorter drag still moves the dough, clings
and dries the hand.

A hand that's out in time without a real fold has sat the stroke out, as you might to wet it. That's no
exit. The stroke lands, and her beat, the rhythm and the count of clean exits stay as they were.

### Her beat and her blow

Her beat comes from your last four exits. It's 1.9 s, less 0.2 s for each clean one, plus 0.3 s for each
late one, and it's never more than 2.3 s.

The *rhythm* is the number of clean exits since she last had to check. It brings in the music, and it
strengthens her blow. A blow takes 2 plus the rhythm, and at most 6, off the size of each lump under
the pestle. Lumps move with the dough, and they shrink only when they're struck.

### Cling

Dough clings to the hand as you drag it, and that slows your way out. A long drag, a big handful or a
dry hand makes more of it cling. It comes off when the hand leaves the mortar. Dragging also dries the
hand, so dip it again now and then.

### The end of a meal

A meal ends when its minute is up, when the last lump goes, or when you serve it from the pause menu.
There are three dishes, and the browser keeps your best with each. A smoother dough sets a new best.
Time counts only between two doughs that are both 100% smooth.

## The chop bar

*Open the chop bar* starts a day of nine orders, which ask for each dish firm, medium and soft. Medium
cassava comes first, and the rest are shuffled. The day lasts three minutes from when she begins, or
until all nine are served. Each dough is made by the rules of a meal, and has a minute at most.

**Water makes the dough soft.** A fully wet hand holds 100 drops, and whatever dragging takes off it
goes into the dough. The dough is firm under 150 drops, medium from 150, soft from 250 and soggy from
350. Water makes it glossier, and changes neither its flow nor its cling. She complains of a dry hand
only while the dough is firmer than ordered, and she tells you once it's too soft.

**Press the plate to call for the dough.** That works once she has begun, and it can't be taken back.
The dough is served just after the next stroke lands. It's also served after a stroke that leaves it no
lump, unless it's still firmer than ordered, and when its own minute or the day's time is up.

**Each plate is paid for as it's served.** Cassava costs 20 cedis, yam 30 and cocoyam 40. A plate earns
all of that at 100% smooth, seven tenths from 85%, four tenths from 60%, and otherwise nothing. The
wrong softness halves the pay, rounded down.

**The plate is then shown cut open for two seconds,** while the clocks and the hand stand still. The next
dough starts with a whole beat. The hand is at its resting place, free of cling and as wet as it was.
Her last four exits and the rhythm carry over, but dragging and calls don't.

**You can stop early from the pause menu.** *Close for the day* serves any dough that's in the mortar,
and ends the day. Going back to the first screen drops the day unscored.

**The browser keeps your best takings** as soon as a day ends. Only higher takings replace them, takings
of 0 set no best, and a day never changes a dish's best. The last screen lists the plates, and shows
the cut of any that you choose.

## The finer points

### The last stroke

As time runs out she brings down one last stroke, and the dough is served straight after it. That goes
for a single meal's minute, a dough's minute at the chop bar, and the end of the day. Two that run out
together bring just one stroke. *Serve it as it is* and *Close for the day* bring none.

- She needs half a second to lift the pestle. If less than 500 ms have passed since a stroke landed, or
  since the dough started, the dough is served as it stands. A check or a resumed stroke doesn't restart
  that count.
- It's a stroke like any other. It takes her usual blow off the lumps in the ring, spreads the dough,
  thuds and counts among the strokes, and the fold before it is judged as usual. The smoothness, the
  pay, the bests and the cut are all of the dough as that stroke left it.
- She checks it too if the hand is underneath, which is a late exit and costs the rhythm. There's no time
  to wait for the hand, so the dough is served unstruck. If she's already holding a stroke, there's no
  second check.
- The light on the rim burns down to it, as to any other stroke, but the pestle drops all at once. In a
  single meal, it then stays down in the dough until the cut appears.

### Where the hand goes

The hand can't reach behind the mortar, so its arm is never under the pestle while the hand is outside.
*Behind the mortar* is any place outside it where the nearest that the hand could get is inside. Further
to either side, the hand follows the pointer as nearly as it can.

- The hand leaves whenever the pointer is outside the mortar, in any direction. If the pointer is behind
  the mortar, the hand leaves by the pointer's side, or by the right if it's dead center. That exit is
  slowed by cling, and judged like any other. If the press is still held, the hand first drags as far as
  it can reach. It then opens, and drags no dough on its way out.
- A hand that's outside stays outside while the pointer does. While the pointer is behind the mortar,
  the hand waits on the side where it is. To get to the other side, it goes round the front.
- The one exception is a quick flick that has ended before the hand arrives, whose fold is still carried
  out. That's a drag that was let go on the dough, or one from the mortar that's still held behind it.
- After a press, the hand goes to that place before it takes hold. Except for such a flick, a press in
  the mortar is called off once the pointer and the hand are both outside. A button that's still held
  takes hold again when it comes back over the dough.
- If the pointer leaves the picture, the last finger lifts or the game is paused, a hand that's aimed
  into the mortar is sent out. Any other hand keeps its aim.

### Finishing a fold

A quick drag can be over before the hand has caught up. If it was let go on the dough, the hand finishes
it. One that's let go on the mortar's wall, or outside it, ends there and then.

- The hand drags to within 2 units of where you let go, or as near as it can reach, unless cling slows it
  so much that its time runs out.
- It has 250 ms to get to where the drag began, and 250 ms to drag. Only time in the mortar counts, so
  waiting at the rim for the pestle uses none. Before she begins there's nothing to wait for, and the
  time runs wherever the hand is.
- It finishes before it answers the next press. If several come meanwhile, it answers the latest, and a
  tap on the bowl that's already over still wets it. A press on the plate calls at once.
- A second flick that's let go meanwhile waits, and is carried out next. It's kept through any tap, and
  gives way only to a later flick.
- A tap on the dough is no drag, so the next press is answered at once.
- A pause drops every unfinished fold, and so does serving the dough.

### More on the chop bar

- A dough's clock shows the day's time left, once that's less than its own.
- The rings that call the hand to the bowl show only when she would ask for water.
- Any finger can press the plate, even while another guides the hand. A press during a cut calls nothing.
- The pointer is still followed during a cut, so the hand sets off for it when the next dough starts.
- A day ends as its last plate is served, so that plate's cut can't be paused.
- Closing from the pause menu goes straight to the last screen. It serves the first dough even if she
  hasn't begun.
- On the last screen, the row whose cut is shown has a mark of its own, and is in view when the screen
  opens.

### Fingers and phones

- A second finger can't move the hand while the first is down. When the guiding finger lifts, the one
  that came down last takes over, as if it had just pressed where it now is. That never calls for the
  dough.
- A finger or a button that's held through a cut or a pause has to press again to take hold.
- Menus can be pinched larger, and play then opens at that size. **A pinch brings it back to normal
  size,** anywhere on any screen. The clocks run meanwhile, and the pinching fingers count as presses
  where they land. At normal size, fingers on the yard never zoom or slide the page.
- The whole cut face is clear in any window from 320 by 454 upright, or from 568 by 300 on its side. If
  the results don't fit, their figures scroll, and the verdict and both buttons stay in view.

## What's proved, and what's only tested

The game is played in steps of at most 10 ms, so a stroke can land up to 9 ms after its beat is up.
What's proved holds in every step, whatever the pointer does, unless the code panics.

### The page is only tested

The proofs cover the game's rules, and not the page around them. That limits every rule below.

- It's only tested that the mouse and the fingers reach the game, and that a pause stops it.
- So is how the browser's clock reaches it. All times are the game's own, which runs slow under 10 frames
  a second.
- So is what you see and hear: the picture, the gauges, her remarks, the results, the list of plates and
  the sounds. The one exception is which lumps are drawn, which is given below.
- It's only tested that a pinch brings the whole yard back, and that nothing covers the cut face.
- It's only tested that the right score or takings are saved as soon as a meal or a day ends, and that
  another tab's bests are kept.

### In a meal

**The check**

- *Proved:* When a stroke is due, she holds it if the hand is in the mortar, and lands it if not. She holds
  it until the hand is out, and no longer. A check takes the rhythm to 0, and never quickens the beat.
- *Proved:* While the hand is in the mortar, the pestle is at least a hand's height up. Once the hand is
  out, a straight arm is clear too.
- *Only tested:* The arm as it's drawn, which leans a little, is clear.

**Exits and her beat**

- *Proved:* Each exit is judged as the rules say, and nothing else changes her pace. Her beat is the sum
  that they give, and a clean exit never slows it.
- *Proved:* A stroke is due a whole beat after the one before, or a beat less 130 ms after she resumes.
  Only the last stroke comes sooner.
- *Proved:* A real fold is measured as the rules say. Without one, the beat never quickens, and neither
  the rhythm nor the count of clean exits grows. If the hand is then out in time, her pace stays as it was.
- *Only tested:* The counts of clean exits and of the best run are right. The hand drags as far as the
  pointer did, or to within 2 units if it's let go on the move.

**The lumps**

- *Proved:* The hand takes hold only after it has got to the place that was pressed, or as near as it can
  reach. It then folds the dough by just its own movement. Each fold and blow carries every lump along
  with the dough, and nothing else moves a lump.
- *Proved:* No lump is added or grows, and none shrinks unless a stroke lands. A stroke takes her blow off
  each lump under the pestle, and nothing off the others.
- *Only tested:* A press does take hold. The dough flows the right way, its creases and edge go with it,
  and no lump leaves it. The pestle reaches as far as it should.

**Cling**

- *Proved:* Each fold adds cling, until the hand is full, and only leaving the mortar takes it off. In all
  but the slowest drags, a longer one, a bigger handful or a drier hand adds more.
- *Proved:* The hand never goes over its top speed, and more cling never raises that speed or takes it
  below a crawl.
- *Only tested:* Cling does slow the hand, and by the right amount. The hand reaches its top speed, and
  gets out. How much clings, how wide a handful is and how the hand dries are only tested too.

**The minute and the last stroke**

- *Proved:* The clock starts once the hand is wet, and runs through a check. A single meal ends by itself
  when the minute is up or the last lump goes, and no sooner.
- *Proved:* The last stroke is due just when the rules say. It's checked, judged and struck like any other,
  and the dough is served at once. A hand that she has already checked isn't judged again. Serving early
  and closing change no lump.
- *Proved:* No two strokes land less than 500 ms apart. Unless she's holding the pestle, the countdown for
  the rim's light ends just as a stroke is due.

**The cut, and the score**

- *Proved:* The cut of a dough draws each lump that's left once, at its size, and no others. In the mortar,
  as many lumps are drawn as are left, and each is one of the dough's.
- *Proved:* A dough is 100% smooth if no lump is left, and never otherwise. A score replaces its dish's best
  just when the rules say, and no other dish's best changes.
- *Only tested:* The dough that's cut is the one you made. Each lump looks the right size, and the lumps
  are apart and on the cut face. The percentages under 100 are right.

**Where the hand goes**

- *Proved:* A hand that's outside the mortar doesn't go in while it's sent to a place outside, unless it has
  yet to get to a press in the mortar.
- *Only tested:* The hand is sent where the pointer is. It gets out at all, and by the right side. A held
  press drags as far as the hand can reach, and no more. The hand waits on its own side, and goes round
  the front. The right presses and flicks are still carried out.

**Finishing a fold**

- *Proved:* No press, move or lift changes the drag that the hand is finishing. The hand is sent on it until
  it's within 2 units of the end, or as near as it can reach, or its time is up. Once she has begun, that
  time runs while the hand is in the mortar, and not while it waits outside.
- *Only tested:* A drag that's let go on the dough is taken up at all, and the time is enough for it. A
  second drag, and the other presses that come meanwhile, are treated as the rules say. A pause or a
  serving drops the fold.

**Lifting a finger**

- *Proved:* If another finger is known to be down, one takes over. Otherwise the hand's aim, for when it has
  finished its folds, is a place outside the mortar.
- *Only tested:* The hand gets there, and soon. The finger that takes over is the latest, takes hold where
  it now is, and calls nothing. The hand is also sent out at a pause, and when the pointer leaves the
  picture.

### At the chop bar

Each dough of a day is a meal, so what's proved of the stroke, the beat, the hand and the lumps holds all
day.

**Water**

- *Proved:* A dough starts with no water, gains exactly what a gripping hand loses, and never loses any. An
  open hand loses none and gives none. The softness changes just where the rules say.
- *Proved:* She wants the hand dipped if it's dry and the dough is firmer than ordered, and never otherwise.
- *Only tested:* Dragging does take water off the hand, at about 17 drops for 100 units. When a hand counts
  as dry is only tested too.

**The orders and the clock**

- *Proved:* A day has each of the nine orders once, with medium cassava first, and the doughs are made in
  the order of that list.
- *Proved:* The day's clock runs with the dough's, and stands still during a cut. A dough gets its minute or
  what's left of the day, whichever is less. The day closes after the cut of the ninth plate, or of the one
  that uses up its three minutes, and no sooner unless you close it.
- *Only tested:* The other eight orders are shuffled.

**Serving, and the next dough**

- *Proved:* A press on the plate calls for the dough, for good, but only while she's pounding. The plate is
  clear of the mortar and the bowl.
- *Proved:* A dough is served as a stroke lands if it was called for, or if it has no lump and isn't too
  firm. Otherwise only its minute, the day's end or closing serves it.
- *Proved:* For two seconds the served dough, the hand and the clocks stand still. The next dough then has
  all its lumps and no water, and it and the hand start just as the rules say.
- *Only tested:* A press that's still held is dropped, and the pointer is followed meanwhile.

**Pay**

- *Proved:* Each dough gets one plate as it's served, and that plate never changes. Closing adds one only
  for a dough that's in the mortar.
- *Proved:* A plate pays what the rules say, and never the full price with a lump left. The takings are the
  sum of the plates' pay, and recording a day leaves the larger of its takings and the best.
- *Only tested:* The percentage that a plate is paid by is right, when that's under 100. A dropped day isn't
  recorded, and a day leaves each dish's best alone.

### Other checks, and what nobody has tried

Three things are checked as the game runs: that the cut is given no lump that's gone, that the hand never
glides past the pointer, and that the water's gauge is never asked to show a soggy order.

Page tests read back the gauges, the results and the canvas. One measures each lump on the cut face, and
some play a whole meal or sell a plate going only by what's drawn. They use a mouse and fingers, but no
pen. Pinching is tested on Chromium's emulated phone, and not on a real one. The tests run the code that
makes the sounds, but nobody has listened to them. The difficulty was tuned against a scripted player,
and not against people.

## The code

    stet test --scripts  # the page tests and test/zoom.mjs need Chromium
    stet prove
    stet release         # writes the site to site/dist

**The game is in `site/src/rules/`,** which has no vars or views.

- Start at `meal.stet`, where `Meal.step` states the rules. `day.stet` strings meals into a day.
- `cooking.stet` holds either a single meal or a day. Its `play_frame` is one frame of play, for the page
  and the tests alike.
- `pointer.stet` turns the mouse and the fingers into a `Guide`, which `hand.stet` follows.
- `laws.stet` and `replay.stet` are only for the proofs. They state the rules a second time on purpose, so
  never merge them with the code that they check.

**The page is in `site/src/`.**

- `session.stet` holds the page's state, and plays each frame.
- `stage.stet` has the canvases and hears the pointer, and `picture/` draws on them. Start there at
  `scene.stet`. `speaker.stet` makes the sounds.
- `layout.stet` says how much of the window is left for the picture. It shares its sizes with the top of
  `site/style.css`, and `layout.tests` checks that they agree.
- `app.stet` puts the screens together, and the other `.stet` files are their views.

**The tests are beside the code,** and four `.tests` files hold only helpers.

- `rules/game.tests` plays a meal or a day by pointer, with nothing drawn.
- `player.tests` works the page as a person would, and `bar_player.tests` adds the chop bar's moves.
- `cut_face.tests` checks that nothing covers the cut.

`test/zoom.mjs` pinches the built page, which a page test can't do.

Of Stet's parts, the page uses the look, the icons, the dialog and the data table. It leaves
widgets/shortcuts, since its one key needs no palette or help sheet.
