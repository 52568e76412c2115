@import "stet/look";

/* Each part of the page has a section, which ends with how that part fits other windows. Three shapes
   come up again and again, and src/layout.stet goes by the first two as well.

     Upright, (orientation: portrait), puts a panel at the bottom.
     Narrow, (aspect-ratio <= 3/2), puts the gauges along the top.
     Small, (width < 600px) or (height < 640px), tightens the text and the spacing. */

@palette { color: #b4431e; gray: warm }

:root {
  --font-heading: "Iowan Old Style", "Palatino Linotype", Palatino, Georgia, serif;
  --radius: 12px;
  --cream: #fff6e2;
  --cocoa: #33190c;
  --clay: #a63d1a;
  --faded: #74523a;
  --edge: #e3c99c;
  color-scheme: light;
  background: #c0763f;
}

/* The room that's taken from the picture. src/layout.stet has each of these too, so change the two
   together. */
:root {
  /* The right edge of a panel at the left, and the most that shows above one at the bottom. */
  --panel-right: min(50vw, 500px);
  --above-panel: 46%;

  /* The furthest in, and the widest, that gauges at the left can be. */
  --gauges-left: 16px;
  --gauges-width: min(28vw, 250px);

  /* The heights of the gauges along the top. */
  --gauges-strip: 70px;
  --orders-strip: 91px;
}

/* ---- The whole page ---- */

main {
  position: fixed;
  inset: 0;
  overflow: hidden;
  color: var(--cocoa);
}

button:not(.primary) {
  background: #f3dfb6;
  color: var(--cocoa);

  &:hover { background: var(--edge) }
}

canvas {
  position: absolute;
  inset: 0;
  width: 100%;
  height: 100%;
  touch-action: none;
  user-select: none;
}

/* A menu can be pinched larger, and the picture may then be all that's left to pinch it back by. */
canvas.zoomed-in { touch-action: pinch-zoom }

/* The hand can lag behind the pointer, so a small cursor shows where it's headed. */
canvas.guiding { cursor: crosshair }

/* ---- Any panel ---- */

.panel {
  position: absolute;
  top: 50%;
  left: 3vw;
  translate: 0 -50%;
  display: flex;
  flex-direction: column;
  gap: 16px;
  width: calc(var(--panel-right) - 3vw);
  max-height: calc(100% - 24px);
  padding: 38px 30px 28px;
  overflow-y: auto;
  border-radius: 18px;
  /* The strip along the top is woven like kente. */
  background:
    repeating-linear-gradient(90deg, #f4b523 0 26px, #33190c 0 30px, #0e8074 0 56px, #33190c 0 60px, #c22f4a 0 86px, #33190c 0 90px) top / 100% 10px no-repeat local,
    var(--cream);
  box-shadow: 0 18px 50px #3a160559;

  & > * { flex: none; margin: 0 }
  h1 { font-size: 2.6rem; line-height: 1.05 }
  button { min-height: 48px; font-size: 1.05rem }
}

.aside { color: var(--faded); line-height: 1.4 }
.new-best { color: #0b6d63 }
.choices { display: grid; grid-template-columns: 3fr 2fr; gap: 10px }

@media (orientation: portrait) {
  .panel {
    inset: auto 0 0;
    translate: none;
    width: auto;
    min-height: calc(100% - var(--above-panel));
    padding-inline: max(20px, 50% - 240px);
    justify-content: safe center;
    border-radius: 18px 18px 0 0;
  }
}

@media (width < 600px), (height < 640px) {
  .panel {
    gap: 10px;
    padding-block: 22px 14px;

    h1 { font-size: 1.6rem }
    button { min-height: 44px }
  }

  .aside { font-size: 0.85rem }
}

@media (orientation: landscape) and (width < 700px) {
  .panel { padding-inline: 12px }
  .choices button { padding-inline: 8px }
}

/* ---- The first screen ---- */

.lead { font-size: 1.1rem; line-height: 1.4 }

.steps {
  display: grid;
  gap: 8px;
  padding: 0;
  list-style: none;
  font-size: 1.1rem;

  li { margin: 0; counter-increment: step }
  b { color: var(--clay) }

  li::before {
    content: counter(step);
    display: inline-grid;
    place-items: center;
    width: 1.7em;
    height: 1.7em;
    margin-right: 0.7em;
    border-radius: 50%;
    background: #f4b523;
    font-size: 0.85em;
    font-weight: 700;
  }
}

.dishes {
  display: grid;
  grid-template-columns: repeat(3, 1fr);
  gap: 8px;
  padding: 0;
  border: 0;
}

.dish {
  position: relative;
  display: flex;
  flex-direction: column;
  align-items: center;
  gap: 0;
  margin: 0;
  padding: 10px 4px;
  border: 2px solid var(--edge);
  border-radius: var(--radius);
  text-align: center;

  input { position: absolute; inset: 0; width: 100%; height: 100%; margin: 0; opacity: 0; cursor: pointer }
  small { color: var(--faded) }
  .best { color: #0b6d63; font-weight: 700 }
  &:has(:checked) { border-color: var(--clay); background: #fde6b8 }
  &:has(:focus-visible) { outline: 2px solid var(--cocoa); outline-offset: 2px }
}

.chop-bar {
  display: grid;
  grid-template-columns: auto 1fr;
  align-items: center;
  gap: 12px;

  p { margin: 0; color: var(--faded); font-size: 0.85rem; line-height: 1.3 }
  .best-day { color: #0b6d63; white-space: nowrap }
}

@media (width < 600px), (height < 640px) {
  .lead, .steps { font-size: 0.95rem }
  .steps { gap: 4px }
  .dish { padding-block: 5px }
  .chop-bar button { padding-inline: 10px; font-size: 0.9rem }
  .chop-bar p { font-size: 0.75rem }
}

@media (orientation: landscape) and (width < 700px) {
  .chop-bar { grid-template-columns: 1fr; gap: 4px }
}

/* Her remarks teach the same things, so this gives way to the button where there's no room for both. */
@media (orientation: portrait) and (height < 760px), (height < 460px) {
  .steps + .aside { display: none }
}

/* So do these, where there's less room still. */
@media (orientation: portrait) and (height < 640px), (height < 420px) {
  .lead { display: none }
}

@media (height < 380px) {
  .steps { display: none }
}

/* ---- A meal's results ---- */

.dish-name { color: var(--clay); font-size: 0.8rem; font-weight: 700; letter-spacing: 0.06em; text-transform: uppercase }
.quote { font: italic 1.25rem/1.3 var(--font-heading) }

.figures {
  display: grid;
  grid-template-columns: repeat(3, 1fr);
  gap: 14px 10px;
  padding-block: 16px;
  border-block: 1px solid var(--edge);

  dt { margin: 0; color: var(--faded) }
  dd { margin: 0; font-size: 1.7rem; font-weight: 700; line-height: 1.15 }
}

/* Where there's no room for it all, this scrolls, so that the verdict and the buttons stay in view. */
.results .details {
  display: grid;
  flex: 0 1 auto;
  gap: inherit;
  overflow-y: auto;
  /* A shadow says that there's more below, until the end scrolls up and covers it. */
  background:
    linear-gradient(var(--cream) 0 0) bottom / 100% 14px no-repeat local,
    linear-gradient(transparent, #74523a55) bottom / 100% 12px no-repeat;

  & > * { margin: 0 }
}

/* A panel may hide some of the soup, but the cut face ends 30% of the way down at most. */
@media (orientation: portrait) {
  .results { max-height: 66% }
}

@media (width < 600px), (height < 640px) {
  .quote { font-size: 1.05rem }
  .figures { gap: 6px 10px; padding-block: 8px }
  .figures dd { font-size: 1.25rem }
}

/* ---- A day's last screen ---- */

/* The list of plates scrolls, so that the takings and the buttons stay in view. */
.closing {
  h1 { font-size: 2rem }
  .sales { flex: 0 1 auto; min-height: 72px; overflow: auto }
  th, td { height: 34px; padding: 0 8px; white-space: nowrap }
  tr { height: auto; --row-background: var(--cream) }
  tr:hover { --row-background: #fdefd0 }
  tr:has([aria-current=true]) { --row-background: #f9d98c }
  th { background: var(--cream) }
  .reason { min-height: 2.8em }
  .row-link { min-height: 0; background: none; font-size: inherit }

  /* The chosen row's arrow hangs in the margin, so that no text shifts when it moves. */
  td:first-child { overflow: visible }
  .mark { width: 11px; height: 11px; margin-inline: -13px 2px; color: var(--clay); fill: currentColor }
}

/* This too stops short of the cut face. */
@media (orientation: portrait) {
  .closing { max-height: clamp(100% - var(--above-panel), 290px, 66%) }
}

@media (width < 600px), (height < 640px) {
  .closing {
    gap: 6px;

    h1 { font-size: 1.4rem }
    .sales { font-size: 0.8rem }
    th, td { height: 29px; padding-inline: 4px; font-size: inherit; line-height: 1.1 }
  }
}

/* ---- A meal's gauges ---- */

.gauges {
  position: absolute;
  top: 16px;
  left: var(--gauges-left);
  display: grid;
  grid-template-columns: 1fr 1fr;
  gap: 14px 20px;
  width: min(27vw, var(--gauges-width));
  margin: 0;
  padding: 14px 18px 18px;
  border-radius: 16px;
  background: var(--cream);
  box-shadow: 0 6px 20px #3a160540;
  pointer-events: none;
  user-select: none;

  dt { margin: 0; color: var(--faded); font-size: 0.75rem; font-weight: 600; letter-spacing: 0.05em; text-transform: uppercase; white-space: nowrap }
  dd { margin: 0; font-size: 1.7rem; font-weight: 700; font-variant-numeric: tabular-nums; line-height: 1.15; white-space: nowrap }
  small { font-size: 0.75rem; font-weight: 400 }
  .low dd { color: #c4261c }
  .time { --bar: var(--clay) }
  .hand { --bar: #2f8fb0 }
}

.bar {
  display: block;
  height: 8px;
  margin-top: 6px;
  overflow: hidden;
  border-radius: 4px;
  background: var(--edge);

  span { display: block; height: 100%; background: var(--bar, #d98a0b) }
}

/* Each kind of exit has a shape as well as a color. */
.exits {
  display: flex;
  gap: 5px;
  margin-top: 4px;

  span { flex: none; width: 12px; height: 12px; border-radius: 50%; background: var(--edge) }
  .exit-clean { background: #0e8074 }
  .exit-close { border: 3px solid #d98a0b; background: none }
  .exit-late { border-radius: 1px; background: #c4261c; rotate: 45deg; scale: 0.85 }
}

@media (aspect-ratio <= 3/2) {
  .gauges {
    inset: 0 0 auto;
    grid-template-columns: repeat(4, minmax(0, 130px));
    gap: 12px;
    width: auto;
    height: var(--gauges-strip);
    padding: 7px 64px 0 14px;
    border-radius: 0;

    dt { font-size: 0.65rem }
    dd { font-size: 1.2rem }
  }
}

@media (width < 600px), (height < 640px) {
  .gauges dd { font-size: 1.2rem }
}

@media (aspect-ratio > 3/2) and (width < 700px) {
  .gauges { gap: 10px; padding: 10px }
}

/* ---- A day's gauges, which go under the meal's ---- */

.counter {
  position: absolute;
  top: 16px;
  left: var(--gauges-left);
  border-radius: 16px;
  background: var(--cream);
  box-shadow: 0 6px 20px #3a160540;
  pointer-events: none;

  .gauges { position: static; background: none; box-shadow: none }
}

.counter .orders {
  row-gap: 10px;
  border-top: 1px solid var(--edge);
  border-radius: 0;

  dd { font-size: 1.2rem }
  .order, .next, .water { grid-column: 1 / -1 }
  .order dd { color: var(--clay) }
  .next dd { font-weight: 400 }
  .water { --bar: #2f8fb0 }
  .right dd { color: #0b6d63 }
}

/* This brackets the part of the water's bar that was ordered. */
.range {
  display: block;
  height: 14px;
  margin-top: -11px;
  border: 2px solid var(--cocoa);
  border-radius: 3px;
}

@media (aspect-ratio <= 3/2) {
  .counter { inset: 0 0 auto; border-radius: 0 }

  .counter .orders {
    grid-template-columns: minmax(0, 272px) auto auto;
    justify-content: start;
    gap: 2px 12px;
    height: var(--orders-strip);
    padding: 3px 14px 0;
    align-content: start;

    dd { font-size: 0.95rem }
    .order, .water { grid-column: 1 }
    .next { grid-column: 2 / -1; min-width: 124px }
    .bar { margin-top: 4px }
  }
}

@media (aspect-ratio > 3/2) and (height < 640px) {
  .counter {
    top: 6px;
    left: 6px;

    .gauges { gap: 3px 10px; width: var(--gauges-width); padding: 6px 10px }
    .gauges dt { font-size: 0.65rem }
    .gauges dd { font-size: 0.95rem }
    .bar { margin-top: 4px }
  }
}

/* ---- Her remarks ---- */

.speech {
  position: absolute;
  max-width: min(240px, 46vw);
  margin: 0;
  padding: 10px 14px;
  border-radius: 14px;
  background: var(--bubble, var(--cream));
  box-shadow: 0 4px 14px #3a160533;
  font: italic 1.2rem/1.25 var(--font-heading);
  pointer-events: none;
  user-select: none;

  &.alarmed { --bubble: #c4261c; color: white; font-weight: 700 }

  &::before {
    content: "";
    position: absolute;
    top: 10px;
    left: -17px;
    width: 18px;
    height: 18px;
    background: inherit;
    clip-path: polygon(0 0, 100% 20%, 100% 100%);
  }
}

@media (width < 600px), (height < 640px) {
  .speech { padding: 7px 10px; font-size: 1rem }
}

/* ---- A plate's receipt ---- */

.receipt {
  position: absolute;
  inset: auto 12px 3vh calc(var(--gauges-left) + var(--gauges-width) + 12px);
  display: grid;
  max-width: 420px;
  margin: 0 auto;
  padding: 10px 16px;
  border-radius: 14px;
  background: var(--cream);
  box-shadow: 0 4px 14px #06122b66;
  line-height: 1.3;
  text-align: center;
  pointer-events: none;
  user-select: none;

  b { color: var(--clay); font: 700 1.6rem/1.3 var(--font-heading) }
}

@media (aspect-ratio <= 3/2) {
  .receipt { left: 12px }
}

@media (width < 600px), (height < 640px) {
  .receipt { padding: 7px 10px; font-size: 0.85rem }
  .receipt b { font-size: 1.2rem }
}

/* Under both strips of gauges, a short window has little room for the cut and its receipt. */
@media (aspect-ratio <= 3/2) and (height < 450px) {
  .receipt { bottom: 4px; max-width: none; padding-block: 4px }
}

/* ---- The Pause and Sound buttons ---- */

.tools {
  position: absolute;
  top: 16px;
  right: 16px;
  display: flex;
  gap: 8px;

  button { width: 44px; height: 44px; border: 0; border-radius: 50% }
}

/* Pause is in the first strip of gauges, and Sound is under the last. */
@media (aspect-ratio <= 3/2) {
  .tools { top: 12px; right: 10px; flex-direction: column; gap: 22px }
  .at-bar .tools { gap: calc(22px + var(--orders-strip)) }
}

/* ---- The pause menu ---- */

.pause {
  display: grid;
  gap: 10px;
  width: 20rem;
  background: var(--cream);
  color: var(--cocoa);
  text-align: center;

  & > * { margin: 0 }
  h2 { margin-bottom: 6px; font: 700 1.7rem var(--font-heading) }
  button { min-height: 44px }
}
