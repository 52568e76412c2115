// The brush strokes that every picture is made of.
import browser
import math { tau }

import ../rules/vector { Vector }
import ./camera { tilt }

pub type Pen = CanvasRenderingContext2D

pub fn at(x: F64, y: F64) -> Vector { Vector { x, y } }

pub fn trace_oval(pen: Pen, center: Vector, width: F64, height: F64, angle: F64 = 0.0) {
  pen.begin_path()
  pen.ellipse(center.x, center.y, max(width, 0.0), max(height, 0.0), angle, 0, tau)
}

// `width` and `height` are radii.
pub fn oval(pen: Pen, color: Str, center: Vector, width: F64, height: F64, angle: F64 = 0.0) {
  trace_oval(pen, center, width, height, angle: angle)
  fill(pen, color)
}

pub fn dot(pen: Pen, color: Str, center: Vector, radius: F64) {
  oval(pen, color, center, radius, radius)
}

// A circle that lies flat.
pub fn disc(pen: Pen, color: Str, center: Vector, radius: F64) {
  oval(pen, color, center, radius, radius * tilt)
}

pub fn ring(pen: Pen, color: Str, center: Vector, radius: F64, width: F64) {
  trace_oval(pen, center, radius, radius * tilt)
  stroke(pen, color, width)
}

pub fn fill(pen: Pen, color: Str) {
  pen.fill_style = color
  pen.fill()
}

pub fn stroke(pen: Pen, color: Str, width: F64) {
  pen.stroke_style = color
  pen.line_width = width
  pen.stroke()
}

// `path` is written as in SVG.
pub fn shape(pen: Pen, color: Str, path: Str) {
  pen.fill_style = color
  pen.fill(Path2D(path))
}

pub fn line(pen: Pen, color: Str, width: F64, path: Str) {
  pen.stroke_style = color
  pen.line_width = width
  pen.stroke(Path2D(path))
}

// A tapering stick with round ends, such as an arm or a finger.
pub fn limb(pen: Pen, color: Str, from: Vector, from_radius: F64, to: Vector, to_radius: F64) {
  side = (to - from).angle() + tau / 4.0
  pen.begin_path()
  pen.arc(from.x, from.y, from_radius, side, side + tau / 2.0)
  pen.arc(to.x, to.y, to_radius, side + tau / 2.0, side + tau)
  pen.close_path()
  fill(pen, color)
}

// Traces a smooth curve near the points. If the last point is the first, the curve is closed.
pub fn trace_curve(pen: Pen, points: [Vector]) {
  pen.begin_path()
  if points.size < 3 { return }
  is_closed = points[0] == points[points.size - 1]
  start = points[0].toward(points[1], 0.5)
  pen.move_to(start.x, start.y)
  for i in 1..points.size - (if is_closed { 0 } else { 1 }) {
    next = points[i].toward(if i + 1 < points.size { points[i + 1] } else { points[1] }, 0.5)
    pen.quadratic_curve_to(points[i].x, points[i].y, next.x, next.y)
  }
}

// Makes the next fill a blend of evenly spaced colors, from one point to the other.
pub fn blend(pen: Pen, from: Vector, to: Vector, colors: [Str]) {
  use_gradient(pen, pen.create_linear_gradient(from.x, from.y, to.x, to.y), colors)
}

// Makes the next fill a blend of evenly spaced colors, from a center outward.
pub fn glow(pen: Pen, center: Vector, radius: F64, colors: [Str]) {
  gradient = pen.create_radial_gradient(center.x, center.y, 0, center.x, center.y, radius)
  use_gradient(pen, gradient, colors)
}

fn use_gradient(pen: Pen, gradient: CanvasGradient, colors: [Str]) {
  for i, color in colors {
    gradient.add_color_stop(F64(i) / F64(colors.size - 1), color)
  }

  pen.fill_style = gradient
}

// Draws with the origin moved to `origin`, and then puts the pen back as it was.
pub fn placed(pen: Pen, origin: Vector, angle: F64, scale: F64, draw: fn()) {
  pen.save()
  pen.translate(origin.x, origin.y)
  pen.rotate(angle)
  pen.scale(scale, scale)
  draw()
  pen.restore()
}

// A number from 0 to 1 that looks random, but is the same in every frame.
pub fn scatter(index: Int, salt: Int = 0) -> F64 {
  ((F64(index) * 12.9898 + F64(salt) * 78.233).sin() * 43758.5453).floor_mod(1.0)
}
