import test_tabs { BrowserTab, css, wait }

import ./player {
  bowl, find_lump, gauge, has_lump_within, is_lump_at, lump_among, middle, open_page, slide, touch,
}
import ./rules/vector { Vector, polar }

with test_tabs

// A new meal that was begun by a tap on the bowl, about this long into its first beat.
fn begun_for(time: Duration, frame_rate: Int = 20) -> BrowserTab {
  tab = open_page()
  tab.tap("Start turning")
  tab.set_frame_rate(frame_rate)
  touch(tab, bowl)
  tab.finger_up()
  while gauge(tab, "hand") == "Dry" { wait(8ms) }
  wait(time)
  tab
}

test "a flick folds a lump in, and the hand leaves when the finger lifts" {
  tab = begun_for(450ms)
  touch(tab, find_lump(tab))
  slide(tab, middle)
  wait(100ms)
  tab.finger_up()
  wait(800ms)
  expect is_lump_at(tab, middle)
  wait(700ms)
  expect gauge(tab, "smooth") == "1%" and gauge(tab, "beat") == "35/min"
}

test "a touch that the browser takes over doesn't leave the hand in the mortar" {
  tab = begun_for(450ms)
  touch(tab, Vector { y: 60.0 })
  slide(tab, middle)
  wait(300ms)
  tab.cancel_touch()
  wait(1300ms)
  expect gauge(tab, "beat") == "35/min"
}

test "a second finger doesn't rescue a hand that the first holds in the mortar" {
  tab = begun_for(450ms)
  touch(tab, middle)
  touch(tab, bowl, finger: 2)
  tab.finger_up(finger: 2)
  wait(1600ms)
  expect player.remark(tab) == "Ei! Take your hand out."
}

test "a flick that overshoots the mortar doesn't leave the hand in it" {
  tab = begun_for(450ms)
  touch(tab, Vector { y: 110.0 })
  slide(tab, Vector { y: -260.0 })
  wait(200ms)
  tab.finger_up()
  wait(1400ms)
  expect gauge(tab, "beat") == "35/min"
}

fn lump_at_back_left(tab: BrowserTab) -> Vector {
  lump_among(tab, List.filled_by(24, i => polar(3.14 + F64(i) * 0.07, 130.0)))
    else panic("there's no lump at the back left")
}

fn flick_to_middle(tab: BrowserTab, from: Vector, ms: Int) {
  touch(tab, from)
  player.sweep(from, middle, ms, place => slide(tab, place))
  tab.finger_up()
}

fn is_fully_wet(tab: BrowserTab) -> Bool {
  tab.bounding_box(css(".hand .bar span")).width == tab.bounding_box(css(".hand .bar")).width
}

fn expect_a_clean_hit(tab: BrowserTab) {
  expect gauge(tab, "smooth") != "0%" and gauge(tab, "beat") == "35/min"
  expect tab.count(css(".exit-clean")) == 1 and tab.count(css(".exit-late")) == 0
}

test "a flick is finished before a tap on the bowl is answered" {
  set_time_limit(120s)
  tab = begun_for(500ms, frame_rate: 60)
  lump = lump_at_back_left(tab)
  flick_to_middle(tab, lump, 80)
  wait(each(50ms, 100ms))
  touch(tab, bowl, finger: 2)
  tab.finger_up(finger: 2)
  wait(1s)
  expect has_lump_within(tab, 24.0) and is_fully_wet(tab)
  wait(400ms)
  expect_a_clean_hit(tab)
}

test "a flick just as a stroke lands waits for the pestle to lift" {
  set_time_limit(120s)
  tab = begun_for(1900ms, frame_rate: 60)
  lump = lump_at_back_left(tab)
  flick_to_middle(tab, lump, each(33, 50))
  wait(1s)
  expect has_lump_within(tab, 24.0) and gauge(tab, "beat") == "32/min"
  wait(1s)
  expect_a_clean_hit(tab)
}

test "a second thumb takes hold of its lump once the first has lifted" {
  set_time_limit(120s)
  tab = begun_for(500ms, frame_rate: 60)
  lump = lump_at_back_left(tab)
  touch(tab, bowl)
  touch(tab, lump, finger: 2)
  tab.finger_up()
  wait(200ms)
  player.sweep(lump, middle, 300, place => slide(tab, place, finger: 2))
  tab.finger_up(finger: 2)
  wait(600ms)
  expect has_lump_within(tab, 24.0)
  wait(400ms)
  expect_a_clean_hit(tab)
}

test "a finger on the bowl ends a check, but only once the one in the mortar has lifted" {
  set_time_limit(120s)
  tab = begun_for(500ms, frame_rate: 60)
  touch(tab, middle)
  touch(tab, bowl, finger: 2)
  wait(1600ms)
  expect player.remark(tab) == "Ei! Take your hand out." and not player.is_hand_in_bowl(tab)
  tab.finger_up()
  wait(400ms)
  expect player.remark(tab) != "Ei! Take your hand out." and player.is_hand_in_bowl(tab)
}

test "a finger that's held through a pause doesn't take over" {
  set_time_limit(120s)
  (is_paused, beat, clean_exits) = each((true, "32/min", 0), (false, "35/min", 1))
  front = Vector { y: 100.0 }
  tab = open_page()
  tab.tap("Start turning")
  touch(tab, bowl)
  wait(500ms)
  touch(tab, front, finger: 2)
  if is_paused {
    tab.press("escape")
    expect tab.is_visible("Taking a breath")
    tab.press("escape")
  }

  tab.finger_up()
  wait(200ms)
  player.sweep(front, middle, 300, place => slide(tab, place, finger: 2))
  tab.finger_up(finger: 2)
  wait(1200ms)
  expect gauge(tab, "beat") == beat and tab.count(css(".exit-clean")) == clean_exits
  if is_paused { expect gauge(tab, "smooth") == "0%" }
}
