// Whole numbers that are held in floats, since vectors can't divide integers. Each function here is
// proved to give just what integer arithmetic would, with quotients rounded toward zero.
//
// The proofs take the worst case of every rounding. So a value is always pushed a little away from
// zero before it's truncated, and an exact answer can't come out just short.
part proofs/whole

import ./vector { Vector }

pub const limit = 1 << 41

// The largest numbers that the products here can take.
pub const max_coordinate = 6_000_000_000
pub const max_length = 19_000_000
pub const max_speed = 4_000_000

type Numerator = Int where 1 <= it <= 250
type Denominator = Int where 1 <= it <= 1_000_000

const nudge = 1.0 + 16.0 * F64.epsilon()

pub spec fn int(value: F64) -> Int {
  opaque

  claim -limit <= result <= limit

  value.to_int(-limit, limit) else 0
}

pub spec fn is_whole(value: F64) -> Bool {
  opaque
  value == F64(int(value))
}

pub spec fn holds(value: F64, number: Int) -> Bool { is_whole(value) and int(value) == number }

pub spec fn is_within(value: F64, bound: Int) -> Bool {
  is_whole(value) and -bound <= int(value) <= bound
}

// The length of a vector, rounded down.
pub spec fn exact_length(x: Int, y: Int) -> Int {
  opaque

  claim result >= 0

  if 0 <= x * x + y * y <= Int.max_value() { (x * x + y * y).isqrt() } else { 0 }
}

pub inline fn vector(x: F64, y: F64) -> Vector {
  claim if is_whole(x) and is_whole(y) { result == Vector { x: int(x), y: int(y) } } by {
    converts_back(x)
    converts_back(y)
  }

  (some(whole_x), some(whole_y)) = (x.to_int(), y.to_int()) else panic("it isn't a whole number")
  Vector { x: whole_x, y: whole_y }
}

pub inline fn length(x: F64, y: F64) -> F64 {
  claim if is_within(x, max_length)
      and is_within(y, max_length)
      and int(x) * int(x) + int(y) * int(y) < max_length * max_length {
    holds(result, exact_length(int(x), int(y)))
  } by {
    length_is_exact(x, y)
  }

  (x * x + y * y + 0.5).sqrt().trunc()
}

// Returns `value * numerator / denominator`, for a value that's no larger than the denominator.
pub inline fn scaled(value: F64, numerator: F64, denominator: F64) -> F64 {
  claim if can_scale(value, numerator, denominator) {
    holds(result, int(value) * int(numerator) / int(denominator))
  } by {
    scaling_is_exact(value, numerator, denominator)
  }

  (value * nudge * numerator / denominator).trunc()
}

pub spec fn can_scale(value: F64, numerator: F64, denominator: F64) -> Bool {
  is_within(numerator, max_speed)
    and int(numerator) >= 0
    and is_within(denominator, max_length)
    and int(denominator) > 0
    and is_within(value, int(denominator))
}

// Returns how much of a velocity is along a vector, given that vector's length.
pub inline fn projection(speed_x: F64, speed_y: F64, x: F64, y: F64, distance: F64) -> F64 {
  claim if can_project(speed_x, speed_y, x, y, distance) {
    holds(result, (int(speed_x) * int(x) + int(speed_y) * int(y)) / int(distance))
  } by {
    projection_is_exact(speed_x, speed_y, x, y, distance)
  }

  (away_from_zero(speed_x * x + speed_y * y) / distance).trunc()
}

pub spec fn can_project(speed_x: F64, speed_y: F64, x: F64, y: F64, distance: F64) -> Bool {
  is_within(speed_x, max_speed)
    and is_within(speed_y, max_speed)
    and is_within(distance, max_length)
    and int(distance) > 0
    and is_within(x, int(distance))
    and is_within(y, int(distance))
}

inline fn away_from_zero(value: F64) -> F64 {
  value + if value < 0.0 { -0.5 } else { 0.5 }
}

// Returns a constant fraction of a value, without dividing.
pub inline fn fraction(value: F64, numerator: Numerator, denominator: Denominator) -> F64 {
  claim if is_within(value, max_coordinate) {
    holds(result, int(value) * numerator / denominator)
  } by {
    fraction_is_exact(value, numerator, denominator)
  }

  (value * (F64(numerator) / F64(denominator) * nudge)).trunc()
}
