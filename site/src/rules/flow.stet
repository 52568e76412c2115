// How dough flows. Each motion says where any point of the dough ends up, so whatever is in the
// dough, be it a lump, a crease or its own edge, moves in the same way.
import ./vector { Vector }
import ./yard { dough_radius }

// The dough within `handful` of the hand goes with it, and beyond `fold_reach` it stays put.
pub const handful = 40.0
const fold_reach = 120.0

// Dough has to make way for a fold, so this share of it flows back on either side. That's what
// turns it over, and stops every lump from being heaped in the middle.
const backflow = 0.55

// A blow drives the dough at the center out this far, and is felt as far as `blow_reach`.
const spread = 78.0
const blow_reach = 135.0

// Each blow also turns the middle of the dough a little, in radians.
const twist = 0.22

// The dough beyond this radius is held by the mortar's wall, so nothing flows into it.
pub const free_radius = dough_radius - 32.0

pub type Motion = fold(at: Vector, by: Vector) | blow

pub fn Motion.carry(self, point: Vector) -> Vector {
  moved = match self {
    :fold(at, by) => point + dragged(point - at, by)
    :blow => flattened(point)
  }

  moved.limited_to(max(free_radius, point.length()))
}

// How far the dough at `offset` from the hand moves, when the hand moves `by`.
fn dragged(offset: Vector, by: Vector) -> Vector {
  distance = offset.length()
  if distance <= handful { return by }
  if distance >= fold_reach { return Vector {} }

  // The grip eases from 1 to 0 between the two radii, and `slope` is its rate of change.
  t = (distance - handful) / (fold_reach - handful)
  grip = 1.0 - t * t * (3.0 - 2.0 * t)
  slope = -6.0 * t * (1.0 - t) / (fold_reach - handful)
  around = offset.quarter_turn() / distance
  by * grip + around * (by.along(around) * slope * distance * backflow)
}

fn flattened(point: Vector) -> Vector {
  nearness = 1.0 - point.length() / blow_reach
  if nearness <= 0.0 { return point }
  point.with_length(point.length() + spread * nearness * nearness.sqrt()).turned(twist * nearness)
}
