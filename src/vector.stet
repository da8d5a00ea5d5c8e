// Arithmetic on points and directions in space.

// It's laid out like C's double[3].
pub data Vector { x: F64, y: F64, z: F64 }

pub const zero = Vector { x: 0.0, y: 0.0, z: 0.0 }

pub fn Vector.new(x: F64, y: F64, z: F64) -> Vector { Vector { x, y, z } }

pub fn Vector.plus(self, other: Vector) -> Vector {
  Vector(@x + other.x, @y + other.y, @z + other.z)
}

pub fn Vector.minus(self, other: Vector) -> Vector {
  Vector(@x - other.x, @y - other.y, @z - other.z)
}

pub fn Vector.times(self, factor: F64) -> Vector { Vector(@x * factor, @y * factor, @z * factor) }

pub fn Vector.divided_by(self, divisor: F64) -> Vector {
  Vector(@x / divisor, @y / divisor, @z / divisor)
}

// The smaller of each coordinate. A comparison is faster than `min`, which also looks for a NaN.
pub fn Vector.lowest(self, other: Vector) -> Vector {
  Vector(
    if @x < other.x { @x } else { other.x },
    if @y < other.y { @y } else { other.y },
    if @z < other.z { @z } else { other.z },
  )
}

// The larger of each coordinate.
pub fn Vector.highest(self, other: Vector) -> Vector {
  Vector(
    if @x > other.x { @x } else { other.x },
    if @y > other.y { @y } else { other.y },
    if @z > other.z { @z } else { other.z },
  )
}

pub fn Vector.dot(self, other: Vector) -> F64 { @x * other.x + @y * other.y + @z * other.z }

pub fn Vector.length_squared(self) -> F64 { @x * @x + @y * @y + @z * @z }

pub fn Vector.length(self) -> F64 { @length_squared().sqrt() }

// The edge is included, even if rounding has put it a little too close.
pub fn Vector.is_within(self, distance: F64, other: Vector) -> Bool {
  @minus(other).length() <= distance * (1.0 + 8.0 * F64.epsilon())
}

pub fn Vector.is_finite(self) -> Bool { @x.is_finite() and @y.is_finite() and @z.is_finite() }

expect Vector(3.0, 5.0, 9.0).minus(Vector(1.0, 2.0, 3.0)).length() == 7.0
