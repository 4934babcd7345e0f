// A point or a velocity, in meters. x runs right from the middle of the ring, and y up from its
// floor.
pub data Vector { x: F64, y: F64 }

pub fn Vector.new(x: F64, y: F64) -> Vector { Vector { x, y } }

// The unit vector at an angle, in degrees clockwise from three o'clock.
pub fn Vector.toward(degrees: F64) -> Vector {
  Vector(degrees.to_radians().cos(), -degrees.to_radians().sin())
}

pub fn Vector.degrees(self) -> F64 { (-@y).atan2(@x).to_degrees() }

pub fn Vector.plus(self, other: Vector) -> Vector { Vector(@x + other.x, @y + other.y) }

pub fn Vector.minus(self, other: Vector) -> Vector { Vector(@x - other.x, @y - other.y) }

pub fn Vector.times(self, factor: F64) -> Vector { Vector(@x * factor, @y * factor) }

pub fn Vector.at_least(self, other: Vector) -> Vector { Vector(max(@x, other.x), max(@y, other.y)) }

pub fn Vector.length(self) -> F64 { @x.hypot(@y) }

pub fn Vector.distance_to(self, other: Vector) -> F64 { @minus(other).length() }
