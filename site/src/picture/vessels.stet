// The mortar, the water bowl and the plate, which stand still.
import browser
import math { tau }

import ../rules/vector { Vector, polar }
import ../rules/yard { mortar_radius, plate_place, plate_radius, water_bowl, water_radius }
import ./camera { project }
import ./paint { Pen, at, blend, disc, line, oval, ring, scatter, trace_oval }

pub const rim_radius = mortar_radius + 32.0

pub fn draw_mortar(pen: Pen) {
  middle = Vector {}
  oval(pen, "#4a1f0d40", at(-34.0, 176.0), 250.0, 112.0)
  draw_mortar_body(pen)

  trace_oval(pen, middle, rim_radius, rim_radius * camera.tilt)
  blend(pen, at(-200.0, 120.0), at(200.0, -120.0), ["#94582d", "#b8793f", "#d39a58"])
  pen.fill()
  for i in 0..3 {
    ring(pen, "#5e311633", middle, mortar_radius + 8.0 + F64(i) * 8.0, 1.4)
  }

  for i in 0..14 {
    angle = scatter(i) * tau
    from = project(polar(angle, rim_radius - 1.0))
    to = project(polar(angle + 0.01, rim_radius - 8.0 - scatter(i, salt: 1) * 18.0))
    line(pen, "#4a241055", 1.6, "M{from.x} {from.y}L{to.x} {to.y}")
  }

  trace_oval(pen, middle, mortar_radius, mortar_radius * camera.tilt)
  blend(pen, at(0.0, -140.0), at(0.0, 140.0), ["#5c3016", "#3a1c0c", "#2a1308"])
  pen.fill()
}

fn draw_mortar_body(pen: Pen) {
  blend(pen, at(-232.0, 0.0), at(232.0, 0.0), ["#2a160c", "#3d2112", "#52301a", "#6b4224"])
  pen.fill(
    Path2D(
      "M-232 0C-232 90-200 140-176 176L-184 196A186 96 0 0 0 184 196L176 176C200 140 232 90 232 0Z"
    )
  )
  line(pen, "#1a0c0566", 5.0, "M-175 178A180 92 0 0 0 175 178")

  // A zigzag is carved round the belly.
  pen.begin_path()
  for i in 0..=26 {
    corner =
      project(polar(0.3 + F64(i) * 0.0977, 218.0), height: if i % 2 == 0 { -30.0 } else { -56.0 })
    pen.line_to(corner.x * (if i % 2 == 0 { 1.0 } else { 0.96 }), corner.y)
  }

  paint.stroke(pen, "#e0aa6855", 3.5)
}

// An enamel bowl, white with a blue rim.
pub fn draw_water_bowl(pen: Pen) {
  paint.placed(pen, project(water_bowl), 0.0, 1.0, () => {
    middle = Vector {}
    oval(pen, "#4a1f0d40", at(-16.0, 62.0), 98.0, 50.0)
    blend(pen, at(-98.0, 0.0), at(98.0, 0.0), ["#aeb4b0", "#e6e4d8", "#fbf7ea"])
    pen.fill(Path2D("M-98 0C-96 60-56 102 0 102C56 102 96 60 98 0Z"))
    disc(pen, "#1f4f8f", middle, water_radius + 12.0)
    disc(pen, "#e3e6df", middle, water_radius + 4.0)
    trace_oval(pen, at(0.0, 6.0), water_radius - 4.0, 56.0)
    blend(pen, at(0.0, -50.0), at(0.0, 62.0), ["#5fa9bd", "#8fd0d6", "#c4ebe4"])
    pen.fill()
    line(pen, "#ffffffaa", 4.0, "M18-34Q48-28 62-10M4-36h2")
  })
}

// The chop bar's enamel plate, which turns gold once the dough has been called for.
pub fn draw_plate(pen: Pen, is_called: Bool) {
  paint.placed(pen, project(plate_place), 0.0, 1.0, () => {
    middle = Vector {}
    disc(pen, "#4a1f0d40", at(-8.0, 12.0), plate_radius)
    disc(pen, "#7d1f30", at(0.0, 5.0), plate_radius)
    disc(pen, "#c22f4a", middle, plate_radius)
    disc(pen, if is_called { "#f4b523" } else { "#fbf7ea" }, middle, plate_radius - 6.0)
    ring(pen, "#33190c22", at(0.0, 2.0), plate_radius - 16.0, 2.0)
    pen.font = "bold 30px Georgia, serif"
    pen.text_align = :center
    pen.fill_style = "#33190c"
    pen.fill_text(if is_called { "Called" } else { "Serve" }, 0, 10)
  })
}
