// Plays a day at the chop bar as a person would. As in player.tests, a unit is a pixel.
import test_tabs { BrowserTab, TestColor, css, wait }

import ./player { bowl, middle, open_page, outside }
import ./rules/vector { Vector }

// The day's gauges push the scene down by 91 pixels, which is this far in the yard.
pub const shift = Vector { y: 130.0 }

pub const plate = Vector { x: 308.0, y: -30.0 }

pub fn open_bar() -> BrowserTab {
  tab = open_page()
  tab.resize(650, 1081)
  tab.click("Open the chop bar")
  tab
}

pub fn point(tab: BrowserTab, place: Vector) { player.point(tab, place + shift) }

pub fn color(tab: BrowserTab, place: Vector) -> TestColor { player.color(tab, place + shift) }

// Returns as she begins her first stroke.
pub fn begin_day(tab: BrowserTab) {
  point(tab, bowl)
  wait(150ms)
}

pub fn press_plate(tab: BrowserTab) {
  point(tab, plate)
  tab.pointer_down()
  tab.pointer_up()
}

// Drags from `place` to the middle and slips out, which takes 700 ms.
pub fn fold_from(tab: BrowserTab, place: Vector) {
  point(tab, place)
  wait(200ms)
  tab.pointer_down()
  point(tab, middle)
  wait(300ms)
  tab.pointer_up()
  point(tab, outside)
  wait(200ms)
}

// Fills the hand and stirs until it's dry, which adds 100 drops in under 5 s. She has to check.
pub fn add_handful(tab: BrowserTab) {
  point(tab, bowl)
  wait(500ms)
  for _ in 0..3 {
    point(tab, Vector { x: -110.0, y: 110.0 })
    wait(300ms)
    tab.pointer_down()
    point(tab, Vector { x: 110.0, y: 110.0 })
    wait(600ms)
    tab.pointer_up()
    point(tab, outside)
    wait(500ms)
  }
}

pub fn receipt(tab: BrowserTab) -> List<Text> { tab.texts(css(".receipt > *")) }

// Returns in the frame that shows the plate.
pub fn wait_for_plate(tab: BrowserTab) {
  while receipt(tab).is_empty() { wait(50ms) }
}

// Calls for the dough, and returns as its plate is shown.
pub fn serve_dough(tab: BrowserTab) {
  press_plate(tab)
  wait_for_plate(tab)
}

pub fn close_now(tab: BrowserTab) {
  tab.click("Pause")
  tab.click("Close for the day")
}
