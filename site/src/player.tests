// Plays the page as a person would. The window is just the size of the scene, so a unit is a pixel.
import test_tabs { BrowserTab, TestColor, css, open_tab, wait }

import ./rules/vector { Vector }

pub const middle = Vector {}
pub const bowl = Vector { x: 262.0, y: 300.0 }
pub const outside = Vector { y: 260.0 }

pub fn open_page() -> BrowserTab {
  tab = open_tab("/")
  tab.resize(650, 920)
  tab.set_frame_rate(20)
  tab
}

pub fn pixel_of(place: Vector) -> (F64, F64) { (272.0 + place.x, 580.0 + place.y * 0.7) }

pub fn point(tab: BrowserTab, place: Vector) {
  (x, y) = pixel_of(place)
  tab.point_at(css("#scene"), x, y)
}

pub fn color(tab: BrowserTab, place: Vector) -> TestColor {
  (x, y) = pixel_of(place)
  tab.color_at(css("#scene"), x, y)
}

// Starts a meal, and returns as the pounder begins her first stroke.
pub fn begin_meal(tab: BrowserTab) {
  tab.click("Start turning")
  point(tab, bowl)
  wait(150ms)
}
