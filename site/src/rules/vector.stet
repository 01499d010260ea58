// A place on the table, or a field. On the screen x points right and y points down, and those are
// north and east. North is to the right so that pigeons who face north or south stand upright.
pub data Vector { x: F64 = 0.0, y: F64 = 0.0 }
pub Vector is vector

// The vector of length 1 for an angle, which is in radians clockwise from north.
pub fn Vector.toward(angle: F64) -> Vector { Vector { x: angle.cos(), y: angle.sin() } }

pub fn Vector.average(all: [Vector]) -> Vector {
  Vector { x: all.sum(it => it.x), y: all.sum(it => it.y) } / F64(all.size)
}

pub fn Vector.angle(self) -> F64 { @y.atan2(@x) }
pub fn Vector.length(self) -> F64 { @dot(self).sqrt() }
pub fn Vector.distance_to(self, other: Vector) -> F64 { (other - self).length() }
pub fn Vector.dot(self, other: Vector) -> F64 { @x * other.x + @y * other.y }

// This is positive when `other` points to the clockwise side of this vector.
pub fn Vector.cross(self, other: Vector) -> F64 { @x * other.y - @y * other.x }

pub fn Vector.limited_to(self, longest: F64) -> Vector {
  if @length() <= longest { self } else { self * (longest / @length()) }
}

expect Vector.toward(0.0) == Vector { x: 1.0 }
expect Vector { y: 2.0 }.angle().to_degrees() == 90.0
expect Vector { y: -1.0 }.cross(Vector { x: 1.0 }) == 1.0
expect Vector { x: 6.0, y: 8.0 }.limited_to(5.0) == Vector { x: 3.0, y: 4.0 }
expect Vector {}.limited_to(5.0) == Vector {}
