// Plays the page as a person would. The window just fits the scene, so a unit is a pixel.
import test_tabs { BrowserTab, TestColor, css, open_tab, wait }

import ./rules/vector { Vector, polar }

pub const middle = Vector {}
pub const bowl = Vector { x: 262.0, y: 300.0 }
pub const outside = Vector { y: 260.0 }

pub fn open_page() -> BrowserTab {
  tab = open_tab("/")
  tab.resize(650, 990)
  tab.set_frame_rate(20)
  tab
}

pub fn pixel_of(place: Vector) -> (F64, F64) { (272.0 + place.x, 650.0 + place.y * 0.7) }

pub fn point(tab: BrowserTab, place: Vector) {
  (x, y) = pixel_of(place)
  tab.point_at(css("#scene"), x, y)
}

pub fn color(tab: BrowserTab, place: Vector) -> TestColor {
  (x, y) = pixel_of(place)
  tab.color_at(css("#scene"), x, y)
}

// Starts a meal, and returns as the pounder begins her first stroke.
pub fn begin_meal(tab: BrowserTab) {
  tab.click("Start turning")
  point(tab, bowl)
  wait(150ms)
}

pub fn gauge(tab: BrowserTab, name: Str) -> Text { tab.texts(css(".gauges .{name} dd")).join("") }

pub fn remark(tab: BrowserTab) -> Text { tab.texts(css(".speech")).join("") }

pub fn is_pestle_raised(tab: BrowserTab) -> Bool {
  tab.color_at(css("#scene"), 312.0, 410.0).a == 255
}

pub fn is_hand_in_bowl(tab: BrowserTab) -> Bool {
  seen = color(tab, bowl + Vector { y: 50.0 })
  seen.r > seen.b
}

// Only a lump is this far from white, among the colors of the cassava dough.
pub fn is_lump_at(tab: BrowserTab, place: Vector) -> Bool {
  seen = color(tab, place)
  seen.r > 180 and seen.b < 85
}

// Looks for a lump as a player does, by its color. The pestle has to be up. If none is seen outside
// the pestle's ring, those that are left must be in it.
pub fn find_lump(tab: BrowserTab, shift: Vector = middle) -> Vector {
  for radius in [94.0, 128.0, 78.0, 110.0, 86.0, 102.0, 118.0, 136.0, 70.0, 62.0] {
    for i in 0..90 {
      place = polar(F64(i) * 0.07, radius)
      if is_lump_at(tab, place + shift) { return place }
    }
  }

  middle
}

// Drags from `place` to the middle and lets go, which takes 500 ms.
pub fn fold_from(tab: BrowserTab, place: Vector) {
  point(tab, place)
  tab.pointer_down()
  point(tab, middle)
  wait(500ms)
  tab.pointer_up()
}

// Moves steadily from one place to another, in a step for each frame of a quick screen.
pub fn sweep(from: Vector, to: Vector, ms: Int, move: fn(Vector)) {
  for start in 0..ms by 17 {
    end = min(start + 17, ms)
    wait(Duration.from_ms(end - start))
    move(from.toward(to, F64(end) / F64(ms)))
  }
}

// Plays one stroke that brings a lump under the pestle, and returns just after it lands.
pub fn play_first_stroke(tab: BrowserTab) {
  begin_meal(tab)
  wait(400ms)
  fold_from(tab, find_lump(tab))
  point(tab, outside)
  wait(1100ms)
}

pub fn serve_now(tab: BrowserTab) {
  tab.click("Pause")
  tab.click("Serve it as it is")
}
