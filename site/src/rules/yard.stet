// Where things are, seen from above. The mortar's center is the origin, x runs to the turner's
// right and y runs toward the turner. A unit is about a millimeter.
import ./vector { Vector }

pub const pestle_radius = 60.0
pub const dough_radius = 172.0
pub const mortar_radius = 200.0

pub const water_bowl = Vector { x: 262.0, y: 300.0 }
pub const water_radius = 88.0

// At the chop bar, a press on the plate calls for the dough.
pub const plate_place = Vector { x: 308.0, y: -30.0 }
pub const plate_radius = 66.0

// Where the hand waits when nothing guides it.
pub const resting_place = Vector { x: 30.0, y: 290.0 }

// She can't see just where the fingers are, so a hand anywhere in the mortar counts as underneath.
pub fn is_in_mortar(point: Vector) -> Bool {
  claim if is_under_pestle(point) or is_on_dough(point) { result }

  point.length() < mortar_radius
}

pub fn is_on_dough(point: Vector) -> Bool { point.length() < dough_radius }

pub fn is_under_pestle(point: Vector) -> Bool { point.length() <= pestle_radius }

pub fn is_in_water(point: Vector) -> Bool {
  claim if result and is_within_reach(point) { not is_in_mortar(point) }

  point.distance_to(water_bowl) < water_radius
}

pub fn is_on_plate(point: Vector) -> Bool {
  claim if result { not is_in_mortar(point) and not is_in_water(point) }

  point.distance_to(plate_place) < plate_radius
}

// The turner can't reach past the dough, or an arm could lie under the pestle with its hand outside
// the mortar.
pub const far_reach = -150.0

pub fn within_reach(point: Vector) -> Vector {
  claim is_within_reach(result)
  claim if is_within_reach(point) { result == point }

  Vector { x: kept_between(point.x, -520.0, 520.0), y: kept_between(point.y, far_reach, 430.0) }
}

pub spec fn is_within_reach(point: Vector) -> Bool {
  -520.0 <= point.x <= 520.0 and -150.0 <= point.y <= 430.0
}

// Whether the point is outside the mortar, though the nearest that the hand could get is inside.
pub fn is_behind_mortar(point: Vector) -> Bool {
  not is_in_mortar(point) and is_in_mortar(within_reach(point))
}

// Unlike `clamp`, this lets no NaN through, which would lose the hand for good.
fn kept_between(value: F64, low: F64, high: F64) -> F64 {
  value.max_ignoring_nan(low).min_ignoring_nan(high)
}
