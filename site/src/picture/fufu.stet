// The dough in the mortar, with its lumps.
import browser
import math

import ../rules/dough { Lump }
import ../rules/meal { Meal }
import ../rules/pounder { full_height }
import ../rules/vector { Vector, polar }
import ../rules/yard { is_under_pestle, pestle_radius }
import ./camera { project }
import ./colors { Colors, colors_of }
import ./paint {
  Pen, at, blend, disc, fill, glow, oval, placed, ring, scatter, stroke, trace_curve,
}
import ./surface { Flap, Surface }

const flap_fade_ms = 700.0
const strand_ms = 270.0

pub fn draw(pen: Pen, meal: Meal, dough_surface: Surface) {
  // As many lumps are drawn as are left, and each is one of the dough's, drawn where it lies.
  claim draw_lump.calls.size == meal.dough.lumps.count(lump => lump.size != 0)
  claim before draw_lump(_, center, drawn) {
    drawn.size != 0
      and identical(center, project(drawn.at))
      and any lump in meal.dough.lumps { identical(lump, drawn) }
  }

  tones = colors_of(meal.recipe)
  lumps = meal.dough.remaining()
  outline = dough_surface.outline(lumps)
  draw_mound(pen, outline, tones)

  pen.save()
  trace_curve(pen, outline.map(point => project(point)))
  pen.clip()
  draw_creases(pen, dough_surface, tones)
  draw_gloss(pen, meal.smoothness())
  if not meal.is_single() { draw_wet_sheen(pen, meal.drops(), tones) }
  if dough_surface.flap is some(flap) { draw_flap(pen, flap, tones) }
  draw_target(pen, meal, tones)
  pen.restore()

  for lump in lumps { draw_swelling(pen, lump, tones) }

  // A lump that the next stroke will hit has a green ring.
  for lump in lumps.filter(lump => is_under_pestle(lump.at)) {
    oval(pen, "#2fae9b", project(lump.at), radius_of(lump) + 4.0, radius_of(lump) * 0.85 + 4.0)
  }

  // A small lump is drawn over a large one, so that neither is hidden.
  for lump in lumps.sorted_by(lump => -lump.size) { draw_lump(pen, project(lump.at), lump, tones) }
}

fn draw_mound(pen: Pen, outline: [Vector], tones: Colors) {
  trace_curve(pen, outline.map(point => project(point * 1.03, height: -9.0)))
  fill(pen, "#140803aa")
  trace_curve(pen, outline.map(point => project(point, height: -8.0)))
  fill(pen, tones.shade)
  trace_curve(pen, outline.map(point => project(point)))
  pen.save()
  pen.scale(1, camera.tilt)
  glow(pen, at(22.0, -26.0), 225.0, [tones.light, tones.light, tones.base, tones.base, tones.shade])
  pen.fill()
  pen.restore()
}

fn draw_creases(pen: Pen, dough_surface: Surface, tones: Colors) {
  for i, crease in dough_surface.creases {
    freshness = 1.0 - F64(dough_surface.creases.size - 1 - i) / 9.0
    pen.global_alpha = 0.26 * freshness * freshness
    trace_curve(pen, crease.map(point => project(point)))
    stroke(pen, tones.shade, 9.0)
    stroke(pen, tones.crease, 1.6)
    pen.global_alpha = 0.5 * freshness * freshness
    trace_curve(pen, crease.map(point => project(point, height: 4.0)))
    stroke(pen, tones.light, 2.5)
  }

  pen.global_alpha = 1
}

// The smoother the dough, the more it shines.
fn draw_gloss(pen: Pen, smoothness: Int) {
  pen.global_alpha = 0.25 + F64(smoothness) / 180.0
  paint.line(pen, "#ffffff", 7.0, "M62-96Q112-82 138-44M144-30l2 5")
  pen.global_alpha = 1
}

// Water shows as a film over an order's dough, with glints that grow as it gets wetter.
fn draw_wet_sheen(pen: Pen, drops: Int, tones: Colors) {
  wetness = 1.0 - (-F64(drops) / 300.0).exp()
  pen.global_alpha = wetness
  glow(pen, at(30.0, -30.0), 210.0, ["#ffffffcc", "#ffffff77", "#ffffff00"])
  pen.fill_rect(-200, -140, 400, 280)
  for glint in [
    "M-142-22Q-132-68-76-94M-62-100l8-2",
    "M-112 62Q-76 94-26 100",
    "M70 88Q122 64 142 22M146 8l1-5",
    "M-30-66Q14-76 52-56",
  ] {
    paint.line(pen, "{tones.shade}66", 5.0 + 9.0 * wetness, glint)
    paint.line(pen, "#ffffff", 2.0 + 8.0 * wetness, glint)
  }

  pen.global_alpha = 1
}

fn draw_flap(pen: Pen, flap: Flap, tones: Colors) {
  (from, to) = (project(flap.from), project(flap.to, height: 6.0))
  length = from.distance_to(to)
  if length < 4.0 { return }
  pen.global_alpha =
    min(length / 40.0, 1.0) * max(1.0 - F64(flap.ms_since_let_go else 0) / flap_fade_ms, 0.35)
  tongue = Path2D(
    "M-30-62C{length * 0.4}-56 {length * 0.5}-36 {length}-38A40 38 0 0 1 {length} 38C{length * 0.5} 36 {length * 0.4} 56-30 62Z"
  )
  placed(pen, from + at(-3.0, 9.0), (to - from).angle(), 1.0, () => {
    blend(pen, at(-30.0, 0.0), at(length, 0.0), ["{tones.crease}00", "{tones.crease}88"])
    pen.fill(tongue)
  })

  placed(pen, from, (to - from).angle(), 1.0, () => {
    blend(pen, at(-30.0, 0.0), at(length + 40.0, 0.0), ["{tones.base}00", tones.base, tones.light])
    pen.fill(tongue)
    paint.line(
      pen,
      "{tones.shade}88",
      2.0,
      "M10-26Q{length * 0.5}-16 {length * 0.8}-15M4 22Q{length * 0.5} 12 {length * 0.9} 14",
    )
  })

  pen.global_alpha = 1
}

// The pestle's shadow gathers as it falls, inside a ring that marks where it will land.
fn draw_target(pen: Pen, meal: Meal, tones: Colors) {
  lift = F64(meal.pounder.height()) / F64(full_height)
  disc(pen, "rgb(110 55 5 / {0.5 - 0.38 * lift})", Vector {}, pestle_radius * (1.15 - 0.15 * lift))
  pen.set_line_dash([7, 9])
  ring(pen, "{tones.crease}cc", Vector {}, pestle_radius, 2.5)
  pen.set_line_dash([])
}

// The rising pestle draws the dough up after it, until the strand grows too thin to hold.
pub fn draw_pestle_strand(pen: Pen, meal: Meal, dough_surface: Surface) {
  stretch = F64(dough_surface.ms_since_blow) / strand_ms
  if stretch >= 1.0 { return }
  tones = colors_of(meal.recipe)
  (top, waist) = (-F64(meal.pounder.height()), 36.0 * (1.0 - stretch) - 12.0)
  blend(pen, at(0.0, top), at(0.0, 14.0), [
    tones.shade,
    tones.light,
    tones.light,
    "{tones.light}00",
  ])
  pen.fill(
    Path2D(
      "M-46 {top}C{-waist} {top * 0.6} {-waist} {top * 0.3} -48 14H48C{waist} {top * 0.3} {waist} {top * 0.6} 46 {top}Z"
    )
  )
}

// Even the smallest lump has to be big enough to see and to aim for.
pub fn radius_of(lump: Lump) -> F64 { 4.0 + F64(lump.size) * 0.9 }

// The dough swells over a lump, and only its top shows through.
fn draw_swelling(pen: Pen, lump: Lump, tones: Colors) {
  (center, radius) = (project(lump.at), radius_of(lump) + 7.0)
  oval(pen, "{tones.shade}33", center + at(-3.0, 6.0), radius + 4.0, radius * 0.85 + 2.0)
  oval(pen, "{tones.shade}55", center + at(-2.0, 4.0), radius, radius * 0.85)
  oval(pen, "{tones.light}88", center + at(2.0, -3.0), radius, radius * 0.85)
  oval(pen, tones.base, center, radius - 1.0, radius * 0.85 - 1.0)
}

pub fn draw_lump(pen: Pen, center: Vector, lump: Lump, tones: Colors) {
  radius = radius_of(lump)

  // Each blow knocks a lump into a new shape.
  corners = List.filled_by(12, i => {
    reach = radius * (0.8 + 0.42 * scatter(i % 11, salt: lump.size))
    corner = polar(F64(i % 11) * math.tau / 11.0, reach)
    center + at(corner.x, corner.y * 0.85)
  })

  trace_curve(pen, corners)
  blend(pen, center + at(0.6, -1.6) * radius, center + at(-0.6, 1.7) * radius, [
    tones.base,
    tones.lump,
    tones.crease,
  ])
  pen.fill()
  for i in 0..lump.size / 4 {
    fiber = polar(F64(i) * 2.4 + F64(lump.size), radius * (0.25 + 0.35 * scatter(i)))
    oval(pen, "{tones.crease}77", center + fiber, 2.6, 1.1, angle: F64(i))
  }
}
