// The turner's arm, which comes in from the bottom of the picture, and the dough that clings to it.
import browser

import ../rules/hand { Hand, full }
import ../rules/vector { Vector }
import ./camera { project }
import ./colors { Colors }
import ./paint { Pen, at, blend, dot, limb, line, oval, placed }
import ./surface { Surface }

const skin = "#985a38"
const shaded_skin = "#5a2e19"
const bead_colors: List<Text> = ["#f4b523", "#c22f4a", "#0e8074", "#f3ead2"]

// The hand is drawn pointing up, with the place that it grips at the origin.
data Finger { knuckle: Vector, tip: Vector, curled_tip: Vector, radius: F64 }

fn fingers() -> List<Finger> {
  [
    Finger {
      knuckle: at(-22.0, 44.0),
      tip: at(-29.0, -1.0),
      curled_tip: at(-21.0, 16.0),
      radius: 8.2,
    },
    Finger {
      knuckle: at(-6.0, 40.0),
      tip: at(-8.0, -11.0),
      curled_tip: at(-5.0, 10.0),
      radius: 8.4,
    },
    Finger {
      knuckle: at(10.0, 42.0),
      tip: at(13.0, -6.0),
      curled_tip: at(11.0, 12.0),
      radius: 8.0,
    },
    Finger {
      knuckle: at(24.0, 49.0),
      tip: at(33.0, 12.0),
      curled_tip: at(26.0, 22.0),
      radius: 7.0,
    },
    Finger {
      knuckle: at(-20.0, 86.0),
      tip: at(-55.0, 48.0),
      curled_tip: at(-40.0, 38.0),
      radius: 9.5,
    },
  ]
}

pub fn draw(pen: Pen, hand: Hand, dough_surface: Surface, tones: Colors) {
  place = project(hand.at)
  if hand.cling > 0 and not hand.is_gripping and dough_surface.flap is some(flap) {
    draw_web(pen, project(flap.to), place, hand.cling, tones)
  }

  // The arm swings from a shoulder that's far below the picture.
  angle = (hand.at.x * 0.25 - 150.0) / 1000.0
  lift = if hand.is_gripping { 5.0 } else { 16.0 }
  placed(pen, place + at(-lift * 0.7, lift), angle, 1.0, () => {
    limb(pen, "#2a10002b", at(0.0, 46.0), 34.0, at(0.0, 2400.0), 110.0)
  })

  placed(pen, place, angle, 1.0, () => {
    draw_arm(pen)
    draw_fingers(pen, hand, tones)
    draw_water(pen, hand.wetness)
  })
}

fn draw_arm(pen: Pen) {
  limb(pen, shaded_skin, at(0.0, 112.0), 25.0, at(0.0, 420.0), 46.0)
  limb(pen, shaded_skin, at(0.0, 420.0), 46.0, at(0.0, 2400.0), 110.0)
  limb(pen, shaded_skin, at(0.0, 62.0), 35.0, at(0.0, 100.0), 27.0)
  limb(pen, skin, at(3.0, 112.0), 21.0, at(5.0, 420.0), 40.0)
  limb(pen, skin, at(5.0, 420.0), 40.0, at(10.0, 2400.0), 98.0)
  for i in 0..14 {
    x = F64(i % 7 - 3) * 8.4
    dot(pen, bead_colors[i % 4], at(x, 132.0 + F64(i / 7) * 9.0 + x * x / 110.0), 4.8)
  }
}

fn draw_fingers(pen: Pen, hand: Hand, tones: Colors) {
  smear = F64(hand.cling) / F64(full)
  for finger in fingers() {
    tip = if hand.is_gripping { finger.curled_tip } else { finger.tip }
    limb(pen, shaded_skin, finger.knuckle, finger.radius + 2.2, tip, finger.radius)
    limb(
      pen,
      skin,
      finger.knuckle + at(1.0, 0.0),
      finger.radius + 0.4,
      tip + at(0.8, 0.0),
      finger.radius - 1.5,
    )
    if not hand.is_gripping { oval(pen, "#d3a088", tip + at(0.6, 1.0), 4.0, 5.2) }
    if hand.cling > 0 {
      limb(
        pen,
        tones.light,
        tip,
        finger.radius + 1.0,
        tip.toward(finger.knuckle, smear),
        finger.radius * 0.6,
      )
    }
  }

  limb(pen, skin, at(2.0, 64.0), 31.0, at(2.5, 102.0), 23.0)
  line(pen, "#66372055", 2.0, "M-17 54l5 20M-3 50l1 22M12 52l-3 20")
}

// A wet hand shines, and its beads of water go one by one as it dries.
fn draw_water(pen: Pen, wetness: Int) {
  share = F64(wetness) / F64(full)
  line(pen, "rgb(225 248 255 / {share * 0.55})", 5.0, "M25 58Q27 78 17 100")
  for i, drop in [
    at(-2.0, 66.0), at(-16.0, 84.0), at(10.0, 88.0), at(-20.0, 58.0), at(-4.0, 104.0),
  ] {
    size = (share * 5.0 - F64(i)).clamp(0.0, 1.0) * 5.5
    oval(pen, "#a9e2f0dd", drop, size, size * 1.2)
    dot(pen, "#ffffff", drop + at(1.5, -2.0), size * 0.35)
  }
}

// The more that clings, the thicker the web of dough is. It grows thin in the middle as it
// stretches.
fn draw_web(pen: Pen, anchor: Vector, fingertips: Vector, cling: Int, tones: Colors) {
  length = anchor.distance_to(fingertips)
  root = 34.0 + 36.0 * F64(cling) / F64(full)
  waist = root * (90.0 / (60.0 + length) - 0.4).clamp(-0.1, 1.0)
  (near, far, end) = (length * 0.35, length * 0.7, length + 12.0)
  web = Path2D(
    "M0 {-root}C{near} {-waist} {far} {-waist} {end}-26V26C{far} {waist} {near} {waist} 0 {root}Z"
  )
  angle = (fingertips - anchor).angle()
  placed(pen, anchor + at(-5.0, 9.0), angle, 1.0, () => {
    blend(pen, at(0.0, 0.0), at(70.0, 0.0), ["{tones.crease}00", "{tones.crease}77"])
    pen.fill(web)
  })

  placed(pen, anchor, angle, 1.0, () => {
    blend(pen, at(0.0, 0.0), at(60.0, 0.0), ["{tones.base}00", "{tones.base}cc", tones.light])
    pen.fill(web)
    for side in [-1.0, 1.0] {
      line(
        pen,
        "{tones.shade}77",
        1.5,
        "M{near * 0.5} {side * root * 0.3}Q{far} 0 {end} {side * 10.0}",
      )
    }
  })
}
