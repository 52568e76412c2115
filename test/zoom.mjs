#!/usr/bin/env node
// Pinching, on the built page. A page test can't try this, since its zoom ends as its fingers lift.
import assert from "node:assert/strict";

import { withPhone } from "./support/phone.mjs";

const wholePage = { scale: 1, left: 0, top: 0 };
const dough = [163, 478];
const places = [[195, 40], dough, [195, 660]];

// The buttons that lead to a menu, how much it's enlarged, and the buttons that lead on from it.
const routes = [
  [[], 2, []],
  [[], 2, ["Start turning"]],
  [[], 2, ["Open the chop bar"]],
  [["Start turning", "Pause"], 1.5, []],
  [["Start turning", "Pause"], 1.5, ["Serve it as it is"]],
  [["Open the chop bar", "Pause"], 1.5, ["Keep turning"]],
  [["Open the chop bar", "Pause"], 1.5, ["Close for the day"]],
];

await withPhone(async phone => {
  for (const [toMenu, times, fromMenu] of routes) {
    for (const place of places) {
      const route = [...toMenu, `zoom by ${times}`, ...fromMenu].join(", ");
      await phone.open(390, 700);
      for (const button of toMenu) await phone.click(button);

      // The first 30 pixels of a pinch do nothing.
      await phone.pinch([195, 380], 100, 130 * times);
      assert.ok((await phone.view()).scale > times * 0.9, `${route}: the menu is enlarged`);
      for (const button of fromMenu) await phone.click(button);
      await phone.pinch(place, 280, 40);
      assert.deepEqual(await phone.view(), wholePage, `${route}: a pinch at ${place} brings it all back`);
    }
  }

  // Fingers on the yard don't move a page of normal size, whether or not it was once larger.
  for (const wasEnlarged of [false, true]) {
    await phone.open(390, 700);
    if (wasEnlarged) await phone.pinch([195, 380], 100, 260);
    await phone.click("Start turning");
    if (wasEnlarged) await phone.pinch(dough, 280, 40);
    for (const place of places) {
      await phone.pinch(place, 40, 240);
      assert.deepEqual(await phone.view(), wholePage, `spreading two fingers at ${place} changes nothing`);
    }
  }
});
