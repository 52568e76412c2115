// Marks that tell the player when to move, and where to.
import browser
import math { pi, tau }

import ../rules/meal { Meal }
import ../rules/pace { clean_margin_ms }
import ../rules/remarks { wants_water }
import ../rules/yard { mortar_radius, water_bowl, water_radius }
import ./camera { project, tilt }
import ./paint { Pen, ring, stroke }

// An ordinary fold takes about this long to retreat from.
const retreat_ms = 300

// A band of light on the rim burns down from both ends, and goes out as the stroke lands.
pub fn draw_countdown(pen: Pen, meal: Meal) {
  if meal.stage != :pounding { return }
  left_ms = if meal.pounder.is_holding { meal.pounder.beat } else { meal.ms_to_stroke() }
  sweep = pi * F64(left_ms) / F64(meal.pounder.beat)
  radius = mortar_radius + 15.0
  pen.begin_path()
  pen.ellipse(0, 0, radius, radius * tilt, 0, -tau / 4.0 - sweep, -tau / 4.0 + sweep)
  stroke(pen, "#2a130866", 14.0)
  stroke(pen, if meal.pounder.is_holding { "#f03a2e" } else { urgency(left_ms) }, 9.0)
}

fn urgency(left_ms: Int) -> Str {
  if left_ms < clean_margin_ms { return "#f03a2e" }
  if left_ms < clean_margin_ms + retreat_ms { "#ffa21f" } else { "#fff6d8" }
}

// Rings spread from the bowl while she wants the hand dipped.
pub fn draw_call_to_water(pen: Pen, meal: Meal, clock_ms: Int) {
  if not wants_water(meal) { return }
  spread = F64(clock_ms % 1100) / 1100.0
  color = "rgb(255 255 255 / {1.0 - spread})"
  ring(pen, color, project(water_bowl), water_radius + 14.0 + 30.0 * spread, 5.0)
}
