// Puts the pictures together, from the back to the front.
import browser

import ../rules/meal { Meal, meal_ms }
import ./auntie
import ./camera { Camera }
import ./colors { colors_of }
import ./courtyard
import ./cues
import ./flourishes { Flourishes }
import ./fufu
import ./paint { Pen, at, placed }
import ./surface { Surface }
import ./turner
import ./vessels

// Wipes the canvas, and sets the pen to draw in the scene's units.
pub fn begin(pen: Pen, view_from: Camera, pixel_ratio: F64) {
  pen.reset()
  pen.scale(pixel_ratio, pixel_ratio)
  pen.translate(view_from.origin.x, view_from.origin.y)
  pen.scale(view_from.scale, view_from.scale)
  pen.line_cap = :round
  pen.line_join = :round
}

pub fn draw(pen: Pen, meal: Meal, dough_surface: Surface, effects: Flourishes) {
  tones = colors_of(meal.recipe)
  courtyard.draw_steam(pen, effects.clock_ms, F64(meal.elapsed_ms) / F64(meal_ms))
  auntie.draw_body(pen, meal)

  // A blow drives the mortar into the ground a little.
  jolt = 6.0 * (-F64(dough_surface.ms_since_blow) / 70.0).exp()
  placed(pen, at(0.0, jolt), 0.0, 1.0, () => {
    vessels.draw_mortar(pen)
    cues.draw_countdown(pen, meal)
    fufu.draw(pen, meal, dough_surface)
  })

  if not meal.is_single() { vessels.draw_plate(pen, meal.is_called) }
  vessels.draw_water_bowl(pen)
  cues.draw_call_to_water(pen, meal, effects.clock_ms)
  turner.draw(pen, meal.hand, dough_surface, tones)
  fufu.draw_pestle_strand(pen, meal, dough_surface)
  auntie.draw_pestle(pen, meal, tones.base)
  effects.draw(pen, tones)
}
