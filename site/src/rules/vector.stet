// A point or a movement in the plane.
pub data Vector { x: F64 = 0.0, y: F64 = 0.0 }
pub Vector is vector

pub fn polar(angle: F64, length: F64) -> Vector {
  Vector { x: angle.cos() * length, y: angle.sin() * length }
}

pub fn Vector.length(self) -> F64 { (@x * @x + @y * @y).sqrt() }

pub fn Vector.angle(self) -> F64 { @y.atan2(@x) }

pub fn Vector.distance_to(self, other: Vector) -> F64 { (other - self).length() }

pub fn Vector.along(self, direction: Vector) -> F64 { @x * direction.x + @y * direction.y }

pub fn Vector.quarter_turn(self) -> Vector { Vector { x: -@y, y: @x } }

pub fn Vector.turned(self, angle: F64) -> Vector {
  self * angle.cos() + @quarter_turn() * angle.sin()
}

// A vector of zero has no direction of its own, so it's given the x axis.
pub fn Vector.with_length(self, length: F64) -> Vector {
  if @length() == 0.0 { Vector { x: length } } else { self * (length / @length()) }
}

pub fn Vector.limited_to(self, length: F64) -> Vector {
  if @length() > length { @with_length(length) } else { self }
}

pub fn Vector.toward(self, other: Vector, share: F64) -> Vector { self + (other - self) * share }
