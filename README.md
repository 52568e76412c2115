# Between the Pestle Strokes

A rhythm game on a 2D canvas. Auntie Esi pounds fufu, and you turn it between her strokes. You have
one minute to get it smooth, and then it's cut open to show the lumps that are left.

1. **Wet** your hand by moving it to the bowl. She begins once you have.
2. **Drag** a lump into the ring in the middle, and let go.
3. **Slip out** before the light on the rim burns down.

Clean exits quicken her beat, strengthen her blow and bring in the music. A long drag, a big handful
or a dry hand makes the dough cling, which slows your way out. On a touch screen, the hand leaves by
itself when you lift your finger. Escape pauses. There are three dishes, and the browser keeps your
best with each. It needs a mouse, a pen or a finger, and can't be played by keyboard.

It's written in Stet, whose pages are experimental, and it has been tried only in Chromium.

    stet run --watch    # serves it at http://127.0.0.1:8080, and needs Node 22.15 or later
    stet test           # the page tests need Chromium
    stet prove
    stet release        # writes the site to site/dist

## Where the brief was silent

- A hand anywhere inside the mortar counts as underneath. It can't reach behind the mortar, so its
  arm is never under the pestle while the hand is outside.
- While the pestle is down in the dough, a hand that comes early waits at the rim, at no cost.
- She holds a checked stroke until the hand is out, and the clock keeps running.
- An exit is *clean* if the hand gripped the dough and was out 200 ms before the stroke landed,
  *close* if it had less to spare, and *late* if she had to check. Sitting out a stroke, say to wet
  the hand, is no exit, and changes nothing.
- Her beat is 1.9 s, less 0.2 s for each clean exit among the last four, plus 0.3 s for each late one,
  and at most 2.3 s.
- The rhythm is the number of clean exits since the last check. A blow takes 2 off the size of each
  lump under the pestle, plus the rhythm, up to 6 in all.
- A meal ends early if the last lump goes, or if you serve it from the pause menu. Time counts toward
  a best only at 100%.

## The rules that it keeps

| Rule | Proved | Only tested |
|-|-|-|
| She always checks the stroke if the hand is underneath | A stroke that comes due is held if the hand is in the mortar, and lands if it isn't. While the hand is in the mortar, the pestle is at least a hand's height up | That the arm is clear too |
| A check costs the rhythm | It sets the rhythm to 0, and never quickens the beat | How much slower and gentler she gets |
| She sets her pace from the last few exits | She remembers just the last four, and her beat depends on nothing else. It stays between 1.1 and 2.3 s, and a clean exit never slows it | How an exit is judged, and how much each one moves the beat |
| Lumps move with the dough | A fold or a blow puts every lump just where the dough's flow carries it | The shape of that flow, that it follows the hand, and that no lump leaves the dough |
| Lumps shrink only when struck | No lump is added or grows, and none shrinks unless a stroke lands. A blow takes its force off just the lumps under the pestle | How strong the blow is, and how far the pestle reaches |
| A greedy fold slows the retreat | Folding never lessens the cling, more cling never raises the hand's top speed, and that speed never falls below a crawl | How much a fold clings, and how long the retreat takes |
| The cut shows the remaining lumps | The list that's drawn has each remaining lump at its size, and no others | That they're apart, and on the cut face |
| A best is kept | Recording a score never drops a best or makes it worse | Which score is the better, and saving it |

Nothing that's drawn is proved. Page tests read back the gauges, the results and the canvas's pixels,
and one plays a whole meal going only by what's drawn. The tests run the code that makes the sounds,
but nobody has listened to them. The difficulty was tuned against a scripted player, and not people.

## The code

- `site/src/rules/` has the game, with no vars or views. Start at `meal.stet`.
- `site/src/picture/` draws it. Start at `scene.stet`.
- `session.stet` holds the page's state, `stage.stet` has the canvases and the pointer, and
  `speaker.stet` makes the sounds. The other files in `site/src/` are views and page tests.

Of Stet's parts it uses the look, the icons and the dialog. It leaves widgets/shortcuts, since its one
key needs no palette or help sheet.
