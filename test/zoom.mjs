#!/usr/bin/env node
// Pinching, on the built page. A page test can't try this, since its zoom ends as its fingers lift.
import assert from "node:assert/strict";

import { withPhone } from "./support/phone.mjs";

const wholePage = { scale: 1, left: 0, top: 0 };
const dough = [163, 478];

await withPhone(async phone => {
  async function enlarge(place, times) {
    // The first 30 pixels of a pinch do nothing.
    await phone.pinch(place, 100, 130 * times);
    assert.ok((await phone.view()).scale > times * 0.9, "a menu can be enlarged");
  }

  async function expectPinchBack(place, screen) {
    await phone.pinch(place, 280, 40);
    assert.deepEqual(await phone.view(), wholePage, `a pinch at ${place} brings back all of ${screen}`);
  }

  await phone.open(390, 700);
  await enlarge([195, 420], 2);
  await phone.click("Start turning");
  await expectPinchBack(dough, "a meal");

  await phone.open(390, 700);
  await phone.click("Open the chop bar");
  await phone.click("Pause");
  await enlarge([195, 250], 1.5);
  await phone.click("Keep turning");
  await expectPinchBack(dough, "a day");

  await phone.pinch(dough, 40, 200);
  assert.deepEqual(await phone.view(), wholePage, "fingers on the dough leave the view as it was");
});
