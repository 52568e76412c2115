import test_tabs { BrowserTab, css, wait }

import ./player { bowl, find_lump, gauge, is_lump_at, middle, open_page, pixel_of }
import ./rules/vector { Vector }

with test_tabs

fn touch(tab: BrowserTab, place: Vector, finger: Int = 1) {
  (x, y) = pixel_of(place)
  tab.finger_down(css("#scene"), x, y, finger: finger)
}

fn slide(tab: BrowserTab, place: Vector) {
  (x, y) = pixel_of(place)
  tab.finger_move(css("#scene"), x, y)
}

fn begun_with_a_tap() -> BrowserTab {
  tab = open_page()
  tab.tap("Start turning")
  touch(tab, bowl)
  tab.finger_up()
  wait(550ms)
  tab
}

test "a flick folds a lump in, and the hand leaves when the finger lifts" {
  tab = begun_with_a_tap()
  touch(tab, find_lump(tab))
  slide(tab, middle)
  wait(100ms)
  tab.finger_up()
  wait(800ms)
  expect is_lump_at(tab, middle)
  wait(700ms)
  expect gauge(tab, "smooth") == "1%" and gauge(tab, "beat") == "35/min"
}

test "a touch that the browser takes over doesn't leave the hand in the mortar" {
  tab = begun_with_a_tap()
  touch(tab, Vector { y: 60.0 })
  slide(tab, middle)
  wait(300ms)
  tab.cancel_touch()
  wait(1300ms)
  expect gauge(tab, "beat") == "35/min"
}

test "a second finger doesn't rescue a hand that the first holds in the mortar" {
  tab = begun_with_a_tap()
  touch(tab, middle)
  touch(tab, bowl, finger: 2)
  tab.finger_up(finger: 2)
  wait(1600ms)
  expect player.remark(tab) == "Ei! Take your hand out."
}

test "a flick that overshoots the mortar doesn't leave the hand in it" {
  tab = begun_with_a_tap()
  touch(tab, Vector { y: 110.0 })
  slide(tab, Vector { y: -260.0 })
  wait(200ms)
  tab.finger_up()
  wait(1400ms)
  expect gauge(tab, "beat") == "35/min"
}
