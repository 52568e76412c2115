import test_tabs { BrowserTab, TestColor, css, wait }

import ./player {
  begin_meal, bowl, find_lump, fold_from, gauge, middle, open_page, outside, point, remark,
}

import ./rules/vector { polar }

with test_tabs

fn exits(tab: BrowserTab) -> List<Text> {
  List.filled_by(tab.count(css(".exits [role]")), i => {
    tab.attribute(css(".exits :nth-child({i + 1})"), "aria-label") else ""
  })
}

test "the README's first fold leaves the gauges as it says" {
  tab = open_page()
  begin_meal(tab)
  wait(400ms)
  fold_from(tab, find_lump(tab))
  point(tab, bowl)
  wait(1s)
  expect tab.texts(css(".gauges dt")) == ["Smooth", "Soup in", "Hand", "Beat"]
  expect tab.texts(css(".gauges dd")) == ["1%", "59 s", "Wet", "35/min"]
  expect exits(tab) == ["clean exit"] and remark(tab) == "Good. I'm starting to trust that hand."
}

test "the clock waits for a wet hand, and stops during a pause" {
  tab = open_page()
  tab.click("Start turning")
  wait(2s)
  expect tab.texts(css(".gauges dd")) == ["0%", "60 s", "Dry", "32/min"]
  expect remark(tab) == "Wet your hand in the bowl, and I'll begin."
  point(tab, bowl)
  wait(2500ms)
  expect tab.texts(css(".gauges dd")) == ["0%", "58 s", "Wet", "32/min"]
  expect remark(tab) == "Drag a lump into the ring, then slip out."
  tab.click("Pause")
  wait(3s)
  tab.click("Keep turning")
  wait(1s)
  expect gauge(tab, "time") == "57 s"
}

test "a frame that comes late takes only a tenth of a second from the meal" {
  tab = open_page()
  begin_meal(tab)
  wait(400ms)
  tab.set_frame_rate(2)
  wait(20s)
  expect gauge(tab, "time") == "56 s"
}

test "a lump that's dragged to the middle is drawn there, and is smaller only after the stroke" {
  tab = open_page()
  begin_meal(tab)
  wait(400ms)
  lump = find_lump(tab)
  expect not player.is_lump_at(tab, middle)
  fold_from(tab, lump)
  point(tab, outside)
  wait(400ms)
  expect player.is_lump_at(tab, middle) and not player.is_lump_at(tab, lump)
  expect gauge(tab, "smooth") == "0%"

  // The gentlest blow takes 2 of the 130 that there are to pound.
  wait(700ms)
  expect gauge(tab, "smooth") == "1%" and gauge(tab, "beat") == "35/min"
  expect exits(tab) == ["clean exit"]
  expect remark(tab) == "Good. I'm starting to trust that hand."
}

test "the dough's edge is drawn in with a fold" {
  tab = open_page()
  begin_meal(tab)
  wait(400ms)
  edge = Vector { x: -160.0 }
  expect player.color(tab, edge).r > 200
  fold_from(tab, edge)
  expect player.color(tab, edge).r < 120
}

test "a hand that stays is spared, however long it stays, and she then goes slower" {
  tab = open_page()
  begin_meal(tab)
  wait(400ms)
  fold_from(tab, find_lump(tab))
  wait(4s)
  expect remark(tab) == "Ei! Take your hand out."
  expect gauge(tab, "smooth") == "0%" and gauge(tab, "beat") == "27/min"
  point(tab, outside)
  wait(500ms)
  expect remark(tab) == "No harm done. Fold less, and leave sooner."
  expect exits(tab) == ["late exit"]
}

test "a narrow escape leaves the beat as it was" {
  tab = open_page()
  begin_meal(tab)
  wait(1100ms)
  fold_from(tab, Vector { y: 100.0 })
  point(tab, outside)
  wait(500ms)
  expect exits(tab) == ["close exit"] and gauge(tab, "beat") == "32/min"
  expect remark(tab) == "That was close. A little sooner."
}

test "four clean exits bring her quickest beat, and dry the hand" {
  tab = open_page()
  begin_meal(tab)
  wait(150ms)
  for beat in [1900ms, 1700ms, 1500ms, 1300ms] {
    expect gauge(tab, "hand") == "Wet"
    fold_from(tab, Vector { y: 110.0 })
    point(tab, outside)
    wait(beat - 500ms)
  }

  expect gauge(tab, "beat") == "55/min" and exits(tab).size == 4
  expect gauge(tab, "hand") == "Dry"
  expect remark(tab) == "Your hand is dry. Dip it, or it will stick."
  point(tab, bowl)
  wait(400ms)
  expect remark(tab) == "Now we're dancing!"
}

test "four clicks on the dough's edge leave her as she was" {
  tab = open_page()
  begin_meal(tab)
  for _ in 0..4 {
    point(tab, Vector { y: 160.0 })
    wait(500ms)
    tab.pointer_down()
    tab.pointer_up()
    point(tab, outside)
    wait(1400ms)
  }

  expect gauge(tab, "beat") == "32/min" and exits(tab).is_empty()
  expect remark(tab) == "Drag a lump into the ring, then slip out."
}

test "a drag of 30 units earns a clean exit, and one of 29 doesn't" {
  (distance, beat) = each((29.0, "32/min"), (30.0, "35/min"))
  tab = open_page()
  begin_meal(tab)
  point(tab, Vector { y: 100.0 })
  wait(500ms)
  tab.pointer_down()
  point(tab, Vector { y: 100.0 - distance })
  wait(200ms)
  tab.pointer_up()
  point(tab, outside)
  wait(1300ms)
  expect gauge(tab, "beat") == beat
}

test "the light on the rim burns down toward the back as the stroke nears" {
  tab = open_page()
  begin_meal(tab)
  (side, back) = (Vector { x: 215.0 }, polar(-1.3, 215.0))
  wait(800ms)
  expect player.color(tab, side).b == 216
  wait(300ms)
  expect player.color(tab, side).b < 120 and player.color(tab, back).b == 216
  wait(450ms)
  expect player.color(tab, back) == TestColor { r: 255, g: 162, b: 31, a: 255 }
}

// How full a gauge's bar is drawn, in percent.
fn bar(tab: BrowserTab, name: Str) -> F64 {
  whole = tab.bounding_box(css(".{name} .bar")).width
  (tab.bounding_box(css(".{name} .bar span")).width * 100.0 / whole).round()
}

test "the bars agree with the figures" {
  tab = open_page()
  player.play_first_stroke(tab)
  point(tab, bowl)
  wait(4500ms)
  expect gauge(tab, "time") == "54 s"
  expect (bar(tab, "smooth"), bar(tab, "time"), bar(tab, "hand")) == (1.0, 90.0, 100.0)
}

fn has_green_ring(tab: BrowserTab, lump: Vector) -> Bool {
  List.filled_by(40, i => player.color(tab, lump + Vector { x: F64(i) })).any(seen => seen.r < 80)
}

test "a lump is ringed in green once it's where the pestle will hit it" {
  tab = open_page()
  begin_meal(tab)
  wait(400ms)
  lump = find_lump(tab)
  expect not has_green_ring(tab, lump)
  fold_from(tab, lump)
  point(tab, outside)
  wait(400ms)
  expect has_green_ring(tab, middle)
}
