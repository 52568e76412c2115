// The part of the window that the panels and the gauges leave for the picture.
//
// Each size here is a variable at the top of style.css too, under the name in its comment. Change
// the two together. layout.tests fails if they disagree.
import ./picture/camera { Area }

// --gauges-strip and --orders-strip
const gauges_strip = 70.0
const orders_strip = 91.0

// --gauges-left and --gauges-width
const gauges_left = 16.0

fn gauges_width(window_width: F64) -> F64 { min(window_width * 0.28, 250.0) }

// --panel-right
fn panel_right(window_width: F64) -> F64 { min(window_width * 0.5, 500.0) }

// --above-panel, as a share of the window's height
const above_panel = 0.46

// These two are the shapes that style.css calls upright and narrow.
fn is_upright(whole: Area) -> Bool { whole.width <= whole.height }

fn is_narrow(whole: Area) -> Bool { whole.width * 2.0 <= whole.height * 3.0 }

// A panel is at the bottom of an upright window, and at the left of any other.
pub fn room_beside_panel(whole: Area) -> Area {
  if is_upright(whole) { return Area { ..whole, height: whole.height * above_panel } }
  without_left(whole, panel_right(whole.width))
}

// In a narrow window, the gauges are a strip along the top, and a day's are a second one. In any
// other they're at the left, where the yard is slim enough to clear them.
pub fn room_for_yard(whole: Area, is_at_bar: Bool) -> Area {
  if not is_narrow(whole) { return whole }
  top = gauges_strip + if is_at_bar { orders_strip } else { 0.0 }
  Area { ..whole, top, height: whole.height - top }
}

// A day's plate is too wide to clear gauges that are at the left.
pub fn room_for_plate(whole: Area) -> Area {
  if is_narrow(whole) { return room_for_yard(whole, is_at_bar: true) }
  without_left(whole, gauges_left + gauges_width(whole.width))
}

fn without_left(whole: Area, left: F64) -> Area {
  Area { ..whole, left, width: whole.width - left }
}
