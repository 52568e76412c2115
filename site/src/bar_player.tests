// What a person does at the chop bar, beyond what player.tests has.
import test_tabs { BrowserTab, css, wait }

import ./player { bowl, drag, find_lump, flick, gauge, middle, open_page, outside, point }
import ./rules/vector { Vector }

pub const plate = Vector { x: 308.0, y: -30.0 }

// The window is taller by the day's gauges, so that a unit is still a pixel.
pub fn open_bar() -> BrowserTab {
  tab = open_page()
  tab.resize(650, 1081)
  tab.click("Open the chop bar")
  tab
}

// Returns as she begins her first stroke.
pub fn begin_day(tab: BrowserTab) {
  point(tab, bowl)
  wait(150ms)
}

pub fn press_plate(tab: BrowserTab) {
  point(tab, plate)
  tab.pointer_down()
  tab.pointer_up()
}

// Fills the hand and stirs until it's dry, which adds 100 drops in under 5 s. She has to check.
pub fn add_handful(tab: BrowserTab) {
  (left, right) = (Vector { x: -110.0, y: 110.0 }, Vector { x: 110.0, y: 110.0 })
  point(tab, bowl)
  wait(500ms)
  for _ in 0..3 {
    point(tab, left)
    wait(300ms)
    drag(tab, left, right, 600ms)
    point(tab, outside)
    wait(500ms)
  }
}

fn number_on(tab: BrowserTab, name: Str) -> Int {
  gauge(tab, name).replace("%", " ").cut(' ').0.to_int()
    else panic("the gauge should start with a number")
}

// Flicks in a lump each stroke until the cassava is 60% smooth, with water only while it's firm.
pub fn make_first_dough(tab: BrowserTab) {
  begin_day(tab)
  wait(250ms)
  var beat = 1900ms
  while number_on(tab, "smooth") < 60 {
    flick(tab, find_lump(tab), middle)
    point(tab, if number_on(tab, "water") < 130 { bowl } else { outside })
    wait(beat - 100ms)
    beat = max(beat - 200ms, 1100ms)
  }
}

pub fn receipt(tab: BrowserTab) -> List<Text> { tab.texts(css(".receipt > *")) }

// Returns in the frame that shows the plate.
pub fn wait_for_plate(tab: BrowserTab) {
  while receipt(tab).is_empty() { wait(50ms) }
}

// Calls for the dough, and returns as its plate is shown.
pub fn serve_dough(tab: BrowserTab) {
  press_plate(tab)
  wait_for_plate(tab)
}

pub fn close_now(tab: BrowserTab) {
  tab.click("Pause")
  tab.click("Close for the day")
}
