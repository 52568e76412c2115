// What the yard shows during a day: the plate and its cut, the dough's gloss and the call to the
// bowl.
import test_tabs { BrowserTab, TestColor, becomes_true, css, wait }

import ./bar_player {
  add_handful, begin_day, open_bar, plate, press_plate, receipt, wait_for_plate,
}
import ./player {
  begin_meal, bowl, color, gauge, is_hand_at, middle, open_page, outside, point, remark, slide,
  touch,
}
import ./rules/vector { Vector, polar }

with test_tabs

const enamel = TestColor { r: 251, g: 247, b: 234, a: 255 }
const gold = TestColor { r: 244, g: 181, b: 35, a: 255 }

// This is above the plate's word, and the hand's fingers.
const plate_edge = plate + Vector { y: -54.0 }

test "a press on the plate calls for the dough, but only once she has begun" {
  tab = open_bar()
  press_plate(tab)
  begin_day(tab)
  point(tab, plate)
  wait(500ms)
  expect color(tab, plate_edge) == enamel
  for _ in 0..2 {
    press_plate(tab)
    wait(100ms)
    expect color(tab, plate_edge) == gold and remark(tab) == "One more stroke, and I'll serve it."
  }
}

test "a call matters more to her than a dry hand, but less than a dough that's too soft" {
  set_time_limit(120s)
  too_soft = "Ei, too much water! It's too soft."
  (handfuls, water, before, after) = each(
    (
      1,
      "100 drops, firm",
      "Your hand is dry. Dip it, or it will stick.",
      "One more stroke, and I'll serve it.",
    ),
    (3, "300 drops, soft", too_soft, too_soft),
  )

  tab = open_bar()
  for _ in 0..handfuls { add_handful(tab) }
  expect gauge(tab, "water") == water and gauge(tab, "hand") == "Dry"
  expect remark(tab) == before
  press_plate(tab)
  wait(50ms)
  expect remark(tab) == after

  // Her checks have slowed her so much that there's no time for a second stroke.
  expect becomes_true(2s, () => receipt(tab).first() == "Medium cassava: 0 cedis")
}

test "a finger can call for the dough while another is in the mortar" {
  tab = open_bar()
  begin_day(tab)
  touch(tab, middle)
  touch(tab, plate, finger: 2)
  wait(2500ms)
  expect color(tab, plate_edge) == gold and remark(tab) == "Ei! Take your hand out."
}

test "a finger that takes over on the plate doesn't call for the dough" {
  tab = open_bar()
  begin_day(tab)
  touch(tab, bowl)
  touch(tab, outside, finger: 2)
  slide(tab, plate, finger: 2)
  tab.finger_up()
  wait(2500ms)
  expect is_hand_at(tab, plate)
  expect color(tab, plate_edge) == enamel and receipt(tab).is_empty()
}

test "a single meal has no plate" {
  tab = open_page()
  begin_meal(tab)
  point(tab, plate)
  tab.pointer_down()
  wait(2s)
  expect color(tab, plate_edge).a == 0
  expect remark(tab) == "Drag a lump into the ring, then slip out."
}

// The dough is yellow, so its blue is how white it is. Lumps and creases come and go, so this takes
// the middle one of many places.
fn whiteness(tab: BrowserTab) -> Int {
  List.filled_by(21, i => Int(color(tab, polar(-F64(i) * 0.15, 150.0)).b)).sorted()[10]
}

fn has_rings_round_bowl(tab: BrowserTab) -> Bool {
  List
    .filled_by(12, i => color(tab, bowl + Vector { y: -104.0 - F64(i) * 2.5 }))
    .any(seen => { seen.a > 0 and seen.b > 240 })
}

test "wetter dough is glossier, and the bowl stops calling once it's soft enough" {
  set_time_limit(120s)
  tab = open_bar()
  begin_day(tab)
  point(tab, outside)
  wait(500ms)
  var earlier = whiteness(tab)
  for handfuls in 1..=2 {
    add_handful(tab)
    expect whiteness(tab) > earlier + 3
    earlier = whiteness(tab)
    expect has_rings_round_bowl(tab) == (handfuls == 1)
  }
}

test "a plate is shown for two seconds, and then the next order starts where the clock stopped" {
  set_time_limit(120s)
  tab = open_bar()
  begin_day(tab)
  for _ in 0..2 { press_plate(tab) }
  point(tab, middle)
  wait(3s)
  expect remark(tab) == "Ei! Take your hand out." and receipt(tab).is_empty()
  next = gauge(tab, "next")
  point(tab, outside)
  wait_for_plate(tab)
  expect receipt(tab) == ["Medium cassava: 0 cedis", "0% smooth is too lumpy to sell."]
  expect tab.name_of(css("#scene")) == "The fufu cut open, showing 10 lumps"
  expect gauge(tab, "day") == "175 s"

  press_plate(tab)
  wait(1950ms)
  expect receipt(tab).size == 2 and gauge(tab, "order") == "Medium cassava"
  wait(50ms)
  expect receipt(tab).is_empty() and gauge(tab, "order") == next
  expect ["beat", "time", "day"].map(name => gauge(tab, name)) == ["27/min", "60 s", "175 s"]
  wait(2500ms)
  expect receipt(tab).is_empty() and color(tab, plate_edge) == enamel
}

test "a pause holds a plate's cut" {
  set_time_limit(120s)
  tab = open_bar()
  begin_day(tab)
  press_plate(tab)
  wait_for_plate(tab)
  tab.press("escape")
  wait(3s)
  tab.press("escape")
  wait(1900ms)
  expect receipt(tab).size == 2
  wait(200ms)
  expect receipt(tab).is_empty()
}

test "the hand goes to a pointer that moved during the cut, but a press made then drags nothing" {
  set_time_limit(120s)
  tab = open_bar()
  begin_day(tab)
  press_plate(tab)
  wait_for_plate(tab)
  point(tab, Vector { y: 100.0 })
  tab.pointer_down()
  point(tab, Vector { x: -100.0 })
  wait(2600ms)
  expect is_hand_at(tab, Vector { x: -100.0 })
  expect gauge(tab, "water") == "0 drops, firm"
}
