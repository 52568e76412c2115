// A point or a movement in the plane.
pub data Vector { x: F64 = 0.0, y: F64 = 0.0 }
pub Vector is vector

pub fn polar(angle: F64, length: F64) -> Vector {
  Vector { x: angle.cos() * length, y: angle.sin() * length }
}

pub fn Vector.length(self) -> F64 { (@x * @x + @y * @y).sqrt() }

pub fn Vector.angle(self) -> F64 { @y.atan2(@x) }

pub fn Vector.distance_to(self, other: Vector) -> F64 { (other - self).length() }

pub fn Vector.along(self, direction: Vector) -> F64 { @x * direction.x + @y * direction.y }

pub fn Vector.quarter_turn(self) -> Vector { Vector { x: -@y, y: @x } }

pub fn Vector.turned(self, angle: F64) -> Vector {
  self * angle.cos() + @quarter_turn() * angle.sin()
}

// A vector of zero has no direction of its own, so it's given the x axis.
pub fn Vector.with_length(self, length: F64) -> Vector {
  if @length() == 0.0 { Vector { x: length } } else { self * (length / @length()) }
}

// Rounding may carry a point this much too far, which is a millionth of a pixel or so.
pub const rounding = 1e-6

// Proofs about rounding need a range, and this one is far larger than the yard.
pub spec fn Vector.is_modest(self) -> Bool { @x.abs() <= 1e4 and @y.abs() <= 1e4 }

pub fn Vector.limited_to(self, length: F64) -> Vector {
  claim if @is_modest() and 0.1 <= length <= 1e4 { result.length() <= length + rounding / 10.0 }
  claim if @is_modest() and 0.1 <= length <= 1e4 {
    max(result.x.abs(), result.y.abs()) <= length + 0.5
  }

  if @length() > length { @with_length(length) } else { self }
}

pub fn Vector.toward(self, other: Vector, share: F64) -> Vector { self + (other - self) * share }
