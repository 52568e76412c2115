// The end of the meal: the fufu in its bowl of soup, which is cut open to show the lumps.
import browser
import math { tau }

import ../rules/dough { Lump }
import ../rules/vector { Vector, polar }
import ./camera { Area }
import ./colors { Colors }
import ./cut { face_radius }
import ./fufu { draw_lump }
import ./paint { Pen, at, blend, disc, dot, glow, line, oval, placed, ring, scatter, trace_oval }

pub const serving_frame = Area { left: -440.0, top: -310.0, width: 880.0, height: 690.0 }

const face_center = Vector { x: -84.0, y: -34.0 }
const face_squash = 0.88

// The thread cuts through the ball, and then the nearer half slides away into the soup.
const cut_from_ms = 300
const slide_from_ms = 900
pub const open_ms = 1600

pub fn draw_cloth(pen: Pen) {
  pen.fill_style = "#1d3f7a"
  pen.fill_rect(-4000, -4000, 8000, 8000)
  for row in -14..22 {
    for column in -16..12 {
      center = at((F64(column) + F64(row.floor_mod(2)) / 2.0) * 170.0, F64(row) * 104.0)
      ring(pen, "#d9a52ecc", center, 44.0, 9.0)
      disc(pen, "#7f9cc4", center, 17.0)
    }
  }
}

pub fn draw(pen: Pen, lumps: [Lump], tones: Colors, age_ms: Int) {
  require lumps.all(lump => lump.size > 0)

  // Every frame draws each lump once, at the size and the place that it was given, and no other.
  claim draw_lump.calls.size == lumps.size
  claim before draw_lump(_, center, lump) {
    identical(lumps.get(draw_lump.calls.size), some(lump))
      and identical(center, at(lump.at.x, lump.at.y * face_squash))
  }

  draw_bowl(pen, tones)
  placed(pen, face_center, 0.0, 1.0, () => draw_far_half(pen, lumps, tones))

  slide = progress(age_ms, slide_from_ms, open_ms)
  place = face_center.toward(at(212.0, 122.0), slide)
  placed(pen, place, 0.0, 1.0 - 0.42 * slide, () => draw_near_half(pen, tones, slide))
  if cut_from_ms < age_ms < slide_from_ms {
    y = -290.0 + 450.0 * progress(age_ms, cut_from_ms, slide_from_ms)
    line(pen, "#fffdf4", 3.0, "M-400 {y - 30.0}Q-84 {y + 10.0} 230 {y - 50.0}")
  }
}

// Eases from 0 to 1 between two times.
fn progress(age_ms: Int, from_ms: Int, to_ms: Int) -> F64 {
  t = (F64(age_ms - from_ms) / F64(to_ms - from_ms)).clamp(0.0, 1.0)
  t * t * (3.0 - 2.0 * t)
}

// An asanka, the grooved earthenware bowl that fufu is eaten from.
fn draw_bowl(pen: Pen, tones: Colors) {
  center = at(0.0, 30.0)
  disc(pen, "#06122b88", center + at(-16.0, 62.0), 410.0)
  disc(pen, "#24140f", center + at(0.0, 44.0), 396.0)
  disc(pen, "#5a382a", center, 414.0)
  disc(pen, "#332019", center, 394.0)
  for i in 0..4 {
    ring(pen, "#6e483766", center + at(0.0, F64(i) * 4.0), 386.0 - F64(i) * 7.0, 2.0)
  }

  disc(pen, tones.soup, center + at(0.0, 16.0), 360.0)
  ring(pen, "#ffb03a55", center + at(0.0, 16.0), 354.0, 7.0)
  for i in 0..70 {
    drop = polar(scatter(i) * tau, 335.0 * scatter(i, salt: 1).sqrt())
    disc(
      pen,
      "#ffb03a66",
      center + at(drop.x, drop.y * 0.7 + 16.0),
      3.0 + 9.0 * scatter(i, salt: 2),
    )
  }

  draw_garnish(pen)
}

// A piece of smoked fish, a garden egg and two green peppers.
fn draw_garnish(pen: Pen) {
  placed(pen, at(232.0, -62.0), 0.5, 1.0, () => {
    paint.shape(pen, "#4b2410", "M-66-22Q0-52 62-24Q74 6 60 30Q0 52-64 26Q-76 2-66-22Z")
    line(pen, "#b9772f", 4.0, "M-38-24q12 24 0 48M-10-28q12 28 0 58M20-26q12 26 0 54")
    oval(pen, "#e8c79a", at(60.0, 3.0), 11.0, 26.0)
  })

  oval(pen, "#efd9a0", at(30.0, 234.0), 44.0, 28.0, angle: -0.2)
  dot(pen, "#6d8a34", at(70.0, 224.0), 9.0)
  for place in [at(-150.0, 216.0), at(-88.0, 240.0)] {
    oval(pen, "#4f8f2c", place, 22.0, 16.0, angle: 0.3)
    line(pen, "#b4dc72", 4.0, "M{place.x - 4.0} {place.y - 8.0}l11 3")
  }
}

fn draw_far_half(pen: Pen, lumps: [Lump], tones: Colors) {
  oval(pen, "#3d0c0055", at(0.0, 92.0), 218.0, 104.0)
  trace_oval(pen, at(22.0, -30.0), face_radius + 4.0, face_radius * face_squash + 6.0)
  blend(pen, at(-120.0, 60.0), at(130.0, -200.0), [tones.crease, tones.shade, tones.base])
  pen.fill()

  trace_oval(pen, Vector {}, face_radius, face_radius * face_squash)
  glow(pen, at(10.0, -10.0), 290.0, [tones.light, tones.light, tones.base, tones.shade])
  pen.fill()
  paint.stroke(pen, tones.light, 3.0)

  // The folds have left faint layers.
  for i in 1..=5 {
    radius = F64(i) * 33.0
    pen.begin_path()
    pen.ellipse(0, 0, radius, radius * face_squash, 0, F64(i) * 2.1, F64(i) * 2.1 + 4.2)
    paint.stroke(pen, "{tones.shade}33", 3.0)
  }

  for lump in lumps {
    draw_lump(pen, at(lump.at.x, lump.at.y * face_squash), lump, tones)
  }
}

fn draw_near_half(pen: Pen, tones: Colors, slide: F64) {
  oval(pen, "rgb(61 12 0 / {0.33 * slide})", at(-8.0, 74.0), 222.0, 128.0)
  trace_oval(pen, at(10.0, -14.0), face_radius + 18.0, face_radius * face_squash + 22.0)
  glow(pen, at(60.0, -80.0), 330.0, [tones.light, tones.base, tones.base, tones.shade])
  pen.fill()
  line(pen, "#ffffffaa", 13.0, "M50-150Q120-132 158-76M170-52l3 8")
}
