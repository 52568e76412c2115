// Plays the page as a person would. The window just fits the scene, so a unit is a pixel.
import test_tabs { BrowserTab, TestColor, css, open_tab, wait }

import ./rules/vector { Vector, polar }

pub const middle = Vector {}
pub const bowl = Vector { x: 262.0, y: 300.0 }
pub const outside = Vector { y: 260.0 }

pub const skin = TestColor { r: 152, g: 90, b: 56, a: 255 }

pub fn open_page() -> BrowserTab {
  tab = open_tab("/")
  tab.resize(650, 990)
  tab.set_frame_rate(20)
  tab
}

// The pixel at the mortar's middle. At the chop bar, a second strip of gauges pushes it down.
fn origin_of(tab: BrowserTab) -> Vector {
  Vector { x: 272.0, y: if tab.count(css(".orders")) == 0 { 650.0 } else { 741.0 } }
}

fn pixel_of(place: Vector, origin: Vector) -> (F64, F64) {
  (origin.x + place.x, origin.y + place.y * 0.7)
}

pub fn point(tab: BrowserTab, place: Vector) {
  (x, y) = pixel_of(place, origin_of(tab))
  tab.point_at(css("#scene"), x, y)
}

pub fn touch(tab: BrowserTab, place: Vector, finger: Int = 1) {
  (x, y) = pixel_of(place, origin_of(tab))
  tab.finger_down(css("#scene"), x, y, finger: finger)
}

pub fn slide(tab: BrowserTab, place: Vector, finger: Int = 1) {
  (x, y) = pixel_of(place, origin_of(tab))
  tab.finger_move(css("#scene"), x, y, finger: finger)
}

// A search passes the origin in, so that it asks the page for it just once.
fn color_from(tab: BrowserTab, place: Vector, origin: Vector) -> TestColor {
  (x, y) = pixel_of(place, origin)
  tab.color_at(css("#scene"), x, y)
}

pub fn color(tab: BrowserTab, place: Vector) -> TestColor { color_from(tab, place, origin_of(tab)) }

// Starts a meal, and returns as the pounder begins her first stroke.
pub fn begin_meal(tab: BrowserTab) {
  tab.click("Start turning")
  point(tab, bowl)
  wait(150ms)
}

pub fn gauge(tab: BrowserTab, name: Str) -> Text { tab.texts(css(".gauges .{name} dd")).join("") }

pub fn remark(tab: BrowserTab) -> Text { tab.texts(css(".speech")).join("") }

pub fn is_pestle_raised(tab: BrowserTab) -> Bool {
  tab.color_at(css("#scene"), 312.0, 410.0).a == 255
}

pub fn is_hand_in_bowl(tab: BrowserTab) -> Bool {
  seen = color(tab, bowl + Vector { y: 50.0 })
  seen.r > seen.b
}

// This looks for the skin of the middle finger.
pub fn is_hand_at(tab: BrowserTab, place: Vector) -> Bool {
  color(tab, place + Vector { x: -5.0, y: 24.0 }) == skin
}

// Only a lump is this far from white, among the colors of the cassava dough.
fn is_lump(seen: TestColor) -> Bool { seen.r > 180 and seen.b < 85 }

pub fn is_lump_at(tab: BrowserTab, place: Vector) -> Bool { is_lump(color(tab, place)) }

// The first of `places` that has a lump's color. The pestle has to be up.
pub fn lump_among(tab: BrowserTab, places: [Vector]) -> Vector? {
  origin = origin_of(tab)
  places.first_where(place => is_lump(color_from(tab, place, origin)))
}

// Looks along a spiral that runs out to `radius` from the middle.
pub fn has_lump_within(tab: BrowserTab, radius: F64) -> Bool {
  spiral = List.filled_by(100, i => polar(F64(i) * 2.4, radius * F64(i).sqrt() / 10.0))
  lump_among(tab, spiral) is not none
}

// Looks for a lump as a player does. If none is seen outside the pestle's ring, those that are left
// must be in it.
pub fn find_lump(tab: BrowserTab) -> Vector {
  radii = [94.0, 128.0, 78.0, 110.0, 86.0, 102.0, 118.0, 136.0, 70.0, 62.0]
  circles = radii.flat_map(radius => List.filled_by(90, i => polar(F64(i) * 0.07, radius)))
  lump_among(tab, circles) else middle
}

// Presses, moves at once, and lets go after `time`.
pub fn drag(tab: BrowserTab, from: Vector, to: Vector, time: Duration) {
  point(tab, from)
  tab.pointer_down()
  point(tab, to)
  wait(time)
  tab.pointer_up()
}

// A drag to the middle that's held until the hand has caught up.
pub fn fold_from(tab: BrowserTab, place: Vector) { drag(tab, place, middle, 500ms) }

// A drag that's let go before the hand has caught up.
pub fn flick(tab: BrowserTab, from: Vector, to: Vector) { drag(tab, from, to, 100ms) }

// Moves steadily from one place to another, in a step for each frame of a quick screen.
pub fn sweep(from: Vector, to: Vector, ms: Int, move: fn(Vector)) {
  for start in 0..ms by 17 {
    end = min(start + 17, ms)
    wait(Duration.from_ms(end - start))
    move(from.toward(to, F64(end) / F64(ms)))
  }
}

// Plays one stroke that brings a lump under the pestle, and returns just after it lands.
pub fn play_first_stroke(tab: BrowserTab) {
  begin_meal(tab)
  wait(400ms)
  fold_from(tab, find_lump(tab))
  point(tab, outside)
  wait(1100ms)
}

pub fn serve_now(tab: BrowserTab) {
  tab.click("Pause")
  tab.click("Serve it as it is")
}
