import json { Json }

// A place or a direction on the plaza's map, in meters. x points east, and y points south.
pub data Vector { x: F64, y: F64 }
pub Vector is vector
pub Vector is Json

pub fn Vector.new(x: F64, y: F64) -> Vector { Vector { x, y } }

// The direction that's this many degrees clockwise from north, as on a compass.
pub fn Vector.toward(bearing: F64) -> Vector {
  Vector(bearing.to_radians().sin(), -bearing.to_radians().cos())
}

pub fn Vector.bearing(self) -> F64 { @x.atan2(-@y).to_degrees().floor_mod(360.0) }
pub fn Vector.length(self) -> F64 { @dot(self).sqrt() }
pub fn Vector.distance_to(self, other: Vector) -> F64 { (other - self).length() }
pub fn Vector.dot(self, other: Vector) -> F64 { @x * other.x + @y * other.y }

// This is positive if `other` points to the right of this direction.
pub fn Vector.cross(self, other: Vector) -> F64 { @x * other.y - @y * other.x }

pub fn Vector.turned_right(self) -> Vector { Vector(-@y, @x) }

// A vector of zero has no direction, and stays zero.
pub fn Vector.unit(self) -> Vector {
  length = @length()
  if length == 0.0 { self } else { self / length }
}
