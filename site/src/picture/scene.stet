// Puts the pictures together, from the back to the front.
import browser

import ../rules/meal { Meal }
import ./auntie
import ./camera { Camera }
import ./colors { colors_of }
import ./courtyard
import ./cues
import ./fufu
import ./paint { Pen }
import ./surface { Surface }
import ./turner
import ./vessels

// Wipes the canvas, and sets the pen to draw in the scene's units.
pub fn begin(pen: Pen, view_from: Camera, pixel_ratio: F64) {
  pen.reset()
  pen.scale(pixel_ratio, pixel_ratio)
  pen.translate(view_from.origin.x, view_from.origin.y)
  pen.scale(view_from.scale, view_from.scale)
  pen.line_cap = :round
  pen.line_join = :round
}

pub fn draw_backdrop(pen: Pen) { courtyard.draw(pen) }

pub fn draw(pen: Pen, meal: Meal, skin: Surface) {
  auntie.draw_body(pen, meal)
  vessels.draw_mortar(pen)
  cues.draw_countdown(pen, meal)
  fufu.draw(pen, meal, skin)
  vessels.draw_water_bowl(pen)
  cues.draw_call_to_water(pen, meal, skin.ms_since_blow)
  turner.draw(pen, meal.hand, skin, colors_of(meal.recipe))
  auntie.draw_pestle(pen, meal, colors_of(meal.recipe).base)
}
