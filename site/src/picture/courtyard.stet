// The courtyard in the late afternoon. Only the steam moves, so the rest is painted just once.
import browser

import ../rules/vector { Vector }
import ./paint { Pen, at, blend, dot, glow, line, oval, placed, scatter, shape }

// The backdrop goes on this far each way, to fill a window of any shape.
const extent = 3000.0
const wall_top = -430.0
const wall_foot = -196.0

const soup_pot = Vector { x: 520.0, y: -118.0 }

pub fn draw(pen: Pen) {
  draw_sky(pen)
  for place in [at(-1080.0, -400.0), at(-560.0, -410.0), at(400.0, -400.0), at(880.0, -420.0)] {
    draw_plantain_tree(pen, place)
  }

  draw_wall(pen)
  draw_ground(pen)
  placed(pen, soup_pot, 0.0, 1.0, () => draw_coal_pot(pen))
  placed(pen, at(-500.0, 90.0), 0.0, 1.0, () => draw_basket(pen))
}

fn draw_sky(pen: Pen) {
  blend(pen, at(0.0, -950.0), at(0.0, wall_top), ["#7fb5b5", "#d9d3a4", "#fbd590"])
  pen.fill_rect(-extent, -extent, extent * 2.0, extent)
  glow(pen, at(190.0, -500.0), 300.0, ["#fff6d8", "#ffe9b066", "#ffe9b000"])
  pen.fill_rect(-200, -900, 800, 500)
}

fn draw_plantain_tree(pen: Pen, crown: Vector) {
  for i, angle in [-1.35, 1.3, -0.85, 0.8, -0.35, 0.25] {
    size = 0.8 + scatter(i, salt: crown.x.to_int_clamped()) * 0.35
    placed(pen, crown, angle, size, () => {
      if angle < 0.0 { pen.scale(-1, 1) }
      color = if i < 2 { "#35603a" } else if i < 4 { "#477a3e" } else { "#62953f" }
      shape(
        pen,
        color,
        "M0-30C-44-70-46-140-24-188L-4-172L-18-200C-6-226 22-248 56-256C62-220 60-190 52-160L26-160L48-142C38-96 24-60 0-30Z",
      )
      line(pen, "#b5cf6e99", 3.5, "M0 10C-2-100 6-190 52-250")
    })
  }
}

fn draw_wall(pen: Pen) {
  blend(pen, at(0.0, wall_top), at(0.0, wall_foot), ["#e9b068", "#e2a057"])
  pen.fill_rect(-extent, wall_top, extent * 2.0, wall_foot - wall_top)
  band(pen, "#f6cd8a", wall_top - 8.0, 16.0)
  band(pen, "#b9733a55", wall_top + 8.0, 8.0)

  // The foot of the wall is polished red clay, with a painted frieze above it.
  band(pen, "#a9482a", wall_foot - 64.0, 64.0)
  band(pen, "#f8e6c0", wall_foot - 70.0, 6.0)
  for i in -60..60 {
    x = F64(i) * 50.0
    shape(pen, "#a9482a", "M{x} {wall_foot - 70.0}l25-34 25 34Z")
    dot(pen, "#f8e6c0", at(x + 25.0, wall_foot - 81.0), 4.0)
  }
}

fn band(pen: Pen, color: Str, top: F64, height: F64) {
  pen.fill_style = color
  pen.fill_rect(-extent, top, extent * 2.0, height)
}

fn draw_ground(pen: Pen) {
  blend(pen, at(0.0, wall_foot), at(0.0, 600.0), ["#cf8a4e", "#c0763f", "#a35a2e"])
  pen.fill_rect(-extent, wall_foot, extent * 2.0, extent)
  band(pen, "#5a24102e", wall_foot, 26.0)

  // The yard was swept this morning, and the broom's arcs still show.
  for i in 0..150 {
    (x, y) = (scatter(i) * 2800.0 - 1400.0, scatter(i, salt: 1) * 850.0 - 140.0)
    color = if i % 2 == 0 { "#ffd9a01c" } else { "#5a241014" }
    line(pen, color, 3.0, "M{x} {y}q50-16 110-2M{x + 8.0} {y + 9.0}q50-16 96-2")
    oval(pen, "#6e341633", at(y * 3.0 - 900.0, (x + 1300.0) / 4.0), 4.0, 2.4)
  }
}

fn draw_coal_pot(pen: Pen) {
  oval(pen, "#4a1f0d40", at(-22.0, 156.0), 104.0, 26.0)
  shape(pen, "#33261f", "M-84 62H84L44 108L58 156H-58L-44 108Z")
  shape(pen, "#ff9a3c", "M-22 122H22L26 146H-26Z")
  oval(pen, "#e2571f", at(0.0, 62.0), 80.0, 14.0)
  blend(pen, at(-80.0, 0.0), at(80.0, 0.0), ["#55504c", "#8f8a82", "#cfc8ba"])
  pen.fill(Path2D("M-64 0C-92 30-74 70 0 70C74 70 92 30 64 0Z"))
  oval(pen, "#d9d3c5", at(0.0, 0.0), 72.0, 20.0)
  oval(pen, "#c63f1b", at(0.0, 2.0), 62.0, 14.0)
  line(pen, "#6b3a1a", 7.0, "M24 2L78-62")
}

// The soup steams harder as it gets ready. `readiness` runs from 0 to 1.
pub fn draw_steam(pen: Pen, clock_ms: Int, readiness: F64) {
  for i in 0..10 {
    rise = (F64(clock_ms) / 3200.0 + F64(i) / 10.0).floor_mod(1.0)
    drift = (scatter(i) - 0.5) * 70.0 + (rise * 6.0 + F64(i)).sin() * 14.0
    opacity = (0.16 + 0.4 * readiness) * min(rise * 6.0, 1.0) * (1.0 - rise)
    puff = soup_pot + at(drift, -10.0 - rise * 190.0)
    dot(pen, "rgb(255 250 240 / {opacity.to_fixed(3)})", puff, 14.0 + rise * 26.0)
  }
}

fn draw_basket(pen: Pen) {
  oval(pen, "#4a1f0d40", at(-20.0, 74.0), 128.0, 38.0)
  oval(pen, "#6b4219", at(0.0, 0.0), 112.0, 44.0)
  for i, angle in [-1.1, -0.72, -0.3] {
    placed(pen, at(-22.0 + F64(i) * 8.0, 34.0), angle, 1.0, () => {
      shape(
        pen,
        if i == 1 { "#7a4a2b" } else { "#5f3820" },
        "M-18 0C-24-50-16-100-9-124H9C16-100 24-50 18 0Z",
      )
      oval(pen, "#f7eedb", at(0.0, -124.0), 9.0, 5.0)
      line(pen, "#3d211166", 2.0, "M-14-90h14M2-66h14M-16-44h16")
    })
  }

  for i, angle in [0.1, 0.5, 0.9] {
    placed(pen, at(8.0 + F64(i) * 10.0, 30.0), angle, 1.0, () => {
      shape(
        pen,
        if i == 1 { "#9db53f" } else { "#7c9f35" },
        "M-10 0C14-30 14-70-8-108L0-114C40-76 42-30 16 4Z",
      )
      line(pen, "#3f4a1a", 6.0, "M-4-110l-4-6")
    })
  }

  shape(pen, "#c9933f", "M-112 0A112 44 0 0 0 112 0C106 60 70 92 0 92C-70 92-106 60-112 0Z")
  line(pen, "#e5b965", 9.0, "M-110 0A110 43 0 0 0 110 0")
  pen.set_line_dash([12, 12])
  line(pen, "#8a5a22", 5.0, "M-100 30A104 42 0 0 0 100 30M-84 54A90 36 0 0 0 84 54")
}
