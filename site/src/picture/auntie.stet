// Auntie Esi, the pounder, and her pestle. Her whole pose follows from the pestle's height.
import browser

import ../rules/meal { Meal, full_rhythm }
import ../rules/pounder { full_height }
import ../rules/vector { Vector }
import ../rules/yard { pestle_radius }
import ./paint { Pen, at, blend, dot, limb, line, oval, placed, scatter, shape }

const skin = "#74402a"
const shaded_skin = "#5c301f"
const indigo = "#1d3f7a"
const gold = "#f4b523"
const teal = "#0e8074"
const ink = "#21100a"

const hips = Vector { x: -162.0, y: -212.0 }
const arm_bone = 116.0

// Her body bends about her hips, which sink a little as she bends.
data Pose { pestle_height: F64, pivot: Vector, lean: F64 }

fn pose_in(meal: Meal) -> Pose {
  pestle_height = F64(meal.pounder.height())
  bend = 1.0 - pestle_height / F64(full_height)
  Pose { pestle_height, pivot: hips + at(-6.0, 20.0) * bend, lean: 0.2 * bend - 0.02 }
}

fn Pose.place(self, from_hips: Vector) -> Vector { @pivot + from_hips.turned(@lean) }

fn Pose.upper_grip(self) -> Vector { at(0.0, -292.0 - @pestle_height * 0.8) }

fn Pose.lower_grip(self) -> Vector { at(0.0, -226.0 - @pestle_height * 0.66) }

// This is the part of her that's behind the mortar.
pub fn draw_body(pen: Pen, meal: Meal) {
  pose = pose_in(meal)
  oval(pen, "#4a1f0d40", at(-226.0, 22.0), 120.0, 34.0)
  limb(pen, shaded_skin, at(-232.0, -40.0), 17.0, at(-234.0, 10.0), 13.0)
  limb(pen, skin, at(-234.0, 12.0), 14.0, at(-266.0, 26.0), 11.0)
  draw_arm(pen, shaded_skin, pose.place(at(48.0, -152.0)), pose.upper_grip())
  placed(pen, pose.pivot, pose.lean, 1.0, () => draw_blouse(pen))
  draw_skirt(pen, pose.pivot)
  placed(pen, pose.place(at(8.0, -232.0)), pose.lean + 0.06, 1.0, () => draw_head(pen, meal))
}

fn draw_skirt(pen: Pen, waist: Vector) {
  cloth = Path2D(
    "M{waist.x - 58.0} {waist.y - 12.0}C-270-150-262-80-268-18Q-170 10-66-18C-70-90-66-150 {waist.x + 58.0} {waist.y - 6.0}Z"
  )
  pen.save()
  pen.clip(cloth)
  shape(pen, indigo, "M-300-260H0V20H-300Z")
  for i in 0..25 {
    center =
      at(-268.0 + F64(i % 5) * 48.0 + F64(i / 5 % 2) * 24.0, waist.y + 30.0 + F64(i / 5) * 42.0)
    dot(pen, gold, center, 17.0)
    dot(pen, indigo, center, 12.0)
    dot(pen, "#f3ead2", center, 6.0)
  }

  pen.restore()
  limb(pen, gold, waist + at(-54.0, -10.0), 11.0, waist + at(54.0, -2.0), 11.0)
  placed(
    pen,
    waist + at(-52.0, -8.0),
    0.0,
    1.0,
    () => shape(pen, "#dd9612", "M4-6L-30 34L-12 36L-8 52L10 4Z"),
  )
}

fn draw_blouse(pen: Pen) {
  limb(pen, shaded_skin, at(6.0, -205.0), 17.0, at(3.0, -160.0), 21.0)
  shape(
    pen,
    teal,
    "M-54 6C-48-50-66-110-62-152Q-56-174-24-178Q4-150 30-178Q60-174 64-150C78-104 52-60 54 6Z",
  )
  shape(pen, "#00000018", "M-54 6C-48-50-66-110-62-152L-36-120C-36-80-26-40-30 6Z")
  line(pen, gold, 6.0, "M-27-176Q4-144 33-176")
  for i in 0..12 {
    place = at(-34.0 + F64(i % 3) * 32.0 + F64(i / 3 % 2) * 12.0, -126.0 + F64(i / 3) * 28.0)
    line(pen, "#8fd9c4", 2.5, "M{place.x - 5.0} {place.y}l5 5 5-5")
  }
}

fn draw_head(pen: Pen, meal: Meal) {
  oval(pen, shaded_skin, at(-40.0, 4.0), 8.0, 11.0)
  paint.trace_oval(pen, at(-41.0, 26.0), 10.0, 12.0)
  paint.stroke(pen, gold, 3.5)
  shape(pen, skin, "M-40-14C-40-58 42-58 43-12C46 22 30 50 8 50C-18 50-40 24-40-14Z")
  oval(pen, "#b5573a55", at(-14.0, 17.0), 10.0, 7.0)
  line(pen, "#48220f", 2.6, "M7 15Q14 20 22 14")
  if meal.pounder.is_holding { draw_alarm(pen) } else { draw_smile(pen, meal.pace.rhythm) }

  // The headwrap is tied in a fan at the back.
  for i, angle in [-1.25, -0.75, -0.25, 0.2] {
    color = if i % 2 == 0 { "#b02743" } else { "#c9364d" }
    oval(pen, color, at(-8.0, -44.0) + at(0.0, -30.0).turned(angle), 17.0, 27.0, angle: angle)
  }

  shape(pen, "#dd4455", "M-44 0C-62-40-40-74 2-74C40-74 56-46 45-16C28-38-14-38-44 0Z")
  line(pen, gold, 3.5, "M-47-18C-26-48 20-56 46-32M-44-42C-26-62 6-68 32-58")
}

// She watches the mortar, and her smile widens with the rhythm.
fn draw_smile(pen: Pen, rhythm: Int) {
  line(pen, ink, 3.2, "M-17-2Q-8 5 1-1M21-1Q29 5 37-3")
  line(pen, ink, 2.4, "M-18-13Q-9-18 0-14M21-15Q29-19 36-15")
  joy = F64(min(rhythm, full_rhythm)) / F64(full_rhythm)
  mouth = "M{1.0 - 5.0 * joy} {29.0 - 3.0 * joy}Q13 {33.0 - 3.0 * joy} {24.0 + 4.0 * joy} {28.0 - 3.0 * joy}Q14 {37.0 + 12.0 * joy} {1.0 - 5.0 * joy} {29.0 - 3.0 * joy}"
  shape(pen, "#fff8ea", mouth)
  line(pen, "#5e1c18", 3.4, mouth)
}

fn draw_alarm(pen: Pen) {
  for eye in [at(-8.0, -1.0), at(29.0, -2.0)] {
    oval(pen, "#fff8ea", eye, 8.5, 7.5)
    dot(pen, ink, eye + at(2.5, 2.5), 4.2)
  }

  line(pen, ink, 2.4, "M-18-15Q-9-23 0-18M21-19Q29-24 36-17")
  oval(pen, "#5e1c18", at(13.0, 33.0), 8.0, 9.0)
  oval(pen, ink, at(13.0, 33.0), 4.5, 5.5)
}

// The elbow bends down and toward the turner, so only part of its bend shows.
fn draw_arm(pen: Pen, color: Str, shoulder: Vector, grip: Vector) {
  wrist = grip + at(-22.0, 4.0)
  half = (wrist - shoulder) / 2.0
  drop = max(arm_bone * arm_bone - half.along(half), 0.0).sqrt() * 0.55
  elbow = shoulder + half + half.quarter_turn().with_length(drop)
  limb(pen, color, shoulder, 20.0, elbow, 16.0)
  limb(pen, color, elbow, 16.0, wrist, 11.0)
  limb(pen, "#0b6d63", shoulder, 24.0, shoulder.toward(elbow, 0.26), 24.0)
}

// This is what's in front of the mortar: the pestle, her hands and her nearer arm.
pub fn draw_pestle(pen: Pen, meal: Meal, dough_color: Str) {
  pose = pose_in(meal)
  draw_arm(pen, skin, pose.place(at(-46.0, -150.0)), pose.lower_grip())
  placed(pen, at(0.0, -pose.pestle_height), 0.0, 1.0, () => draw_pole(pen, dough_color))
  for grip in [pose.upper_grip(), pose.lower_grip()] {
    oval(pen, skin, grip + at(-14.0, 2.0), 16.0, 19.0)
    for finger in 0..4 {
      y = -13.0 + F64(finger) * 9.5
      limb(pen, shaded_skin, grip + at(-6.0, y + 1.5), 5.4, grip + at(17.0, y + 1.5), 5.0)
      limb(pen, skin, grip + at(-12.0, y), 5.0, grip + at(17.0, y), 4.6)
    }
  }
}

// A fufu pestle is a sapling as tall as a person, whose foot has been beaten into a frayed cap.
fn draw_pole(pen: Pen, dough_color: Str) {
  foot = pestle_radius - 4.0
  blend(pen, at(-30.0, 0.0), at(30.0, 0.0), ["#8a5c30", "#c79a5e", "#ecd09a"])
  pen.fill(Path2D("M-14-720Q0-734 14-720L19-90H-19Z"))
  line(pen, "#6b421f55", 2.0, "M-6-90v-110M6-150v-160M-4-330v-140M7-440v-170")

  paint.disc(pen, dough_color, at(0.0, 0.0), foot)
  paint.trace_oval(pen, at(0.0, -10.0), foot, 33.0)
  blend(pen, at(-foot, 0.0), at(foot, 0.0), ["#8a5c30", "#c79a5e", "#e6c68c"])
  pen.fill()
  for i in 0..15 {
    edge = at(foot, 0.0).turned(F64(i) * 0.26 - 0.25)
    inner = 0.5 + scatter(i) * 0.2
    line(
      pen,
      "#6b421f66",
      2.0,
      "M{edge.x * inner} {edge.y * inner * 0.5 - 19.0}L{edge.x * 0.96} {edge.y * 0.56 - 10.0}",
    )
  }

  blend(pen, at(-30.0, 0.0), at(30.0, 0.0), ["#8a5c30", "#c79a5e", "#ecd09a"])
  pen.fill(Path2D("M-19-92H19C20-56 22-40 28-24Q0-4-28-24C-22-40-20-56-19-92Z"))
}
