// Puts the pictures together, from the back to the front.
import browser

import ./camera { Camera }
import ./courtyard
import ./paint { Pen }
import ./vessels

// Wipes the canvas, and sets the pen to draw in the scene's units.
pub fn begin(pen: Pen, view_from: Camera, pixel_ratio: F64) {
  pen.reset()
  pen.scale(pixel_ratio, pixel_ratio)
  pen.translate(view_from.origin.x, view_from.origin.y)
  pen.scale(view_from.scale, view_from.scale)
  pen.line_cap = :round
  pen.line_join = :round
}

pub fn draw_backdrop(pen: Pen) { courtyard.draw(pen) }

pub fn draw(pen: Pen) {
  vessels.draw_mortar(pen)
  vessels.draw_water_bowl(pen)
}
