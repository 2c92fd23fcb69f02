// Fixed-point vectors. The unit of length is a nanometer and a tick is a millisecond, so a velocity
// is in micrometers a second, and an acceleration is in millimeters a second squared.

pub const millimeter = 1_000_000

// x runs east and y runs south, from the board's northwest corner.
pub data Vector { x: Int, y: Int }

pub const zero = Vector { x: 0, y: 0 }

pub fn Vector.plus(self, other: Vector) -> Vector { Vector { x: @x + other.x, y: @y + other.y } }

pub fn Vector.minus(self, other: Vector) -> Vector { Vector { x: @x - other.x, y: @y - other.y } }

pub fn Vector.dot(self, other: Vector) -> Int { @x * other.x + @y * other.y }

pub fn Vector.length(self) -> Int { @dot(self).isqrt() }

// It rounds toward zero, so that no direction is favored.
pub fn Vector.scaled(self, numerator: Int, denominator: Int) -> Vector {
  Vector { x: @x * numerator / denominator, y: @y * numerator / denominator }
}
