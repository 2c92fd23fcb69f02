part of whole

pub proof fn converts(number: Int) {
  require -limit <= number <= limit
  claim holds(F64(number), number)
}

pub proof fn converts_back(value: F64) {
  require is_whole(value)
  claim value == F64(int(value)), value.to_int() == int(value)
}

pub proof fn compares(a: F64, b: F64) {
  require is_whole(a), is_whole(b)
  claim (a < b) == (int(a) < int(b)), (a <= b) == (int(a) <= int(b))
}

pub proof fn adds(a: F64, b: F64) {
  require is_whole(a), is_whole(b), (int(a) + int(b)).abs() <= limit
  claim holds(a + b, int(a) + int(b))

  sums_are_exact(a, int(a), b, int(b))
}

pub proof fn subtracts(a: F64, b: F64) {
  require is_whole(a), is_whole(b), (int(a) - int(b)).abs() <= limit
  claim holds(a - b, int(a) - int(b))

  sums_are_exact(a, int(a), b, int(b))
}

pub proof fn adds_signed(a: F64, sign: F64, b: F64) {
  require is_whole(a), is_whole(b), int(a).abs() + int(b).abs() <= limit
  require sign == 1.0 or sign == -1.0 or sign == 0.0
  claim holds(
    a + sign * b,
    int(a) + if sign == 1.0 { int(b) } else if sign == -1.0 { -int(b) } else { 0 },
  )

  negates(b)
  signs_are_exact(sign, b)
  adds(a, sign * b)
}

proof fn signs_are_exact(sign: F64, value: F64) {
  require value.abs() <= 3e12
  claim if sign == 1.0 { sign * value == value }
  claim if sign == 0.0 { sign * value == 0.0 }
  claim if sign == -1.0 { sign * value == -value }
}

pub proof fn negates(a: F64) {
  require is_whole(a)
  claim holds(-a, -int(a)), holds(a.abs(), int(a).abs())

  subtracts(0.0, a)
  converts_back(0.0 - a)
}

type Held = Int where -limit <= it <= limit

// Zero has two floats, so it's a case of its own.
proof fn sums_are_exact(a: F64, m: Held, b: F64, n: Held) {
  require a == F64(m), b == F64(n)
  claim a + b == F64(m + n), a - b == F64(m - n)

  prove F64(m) + F64(n) == F64(m + n) and F64(m) - F64(n) == F64(m - n)

  if m == 0 { prove a + b == b and a - b == -b and F64(m) - F64(n) == -b }
}

pub proof fn truncates(value: F64, number: Int) {
  require -limit < number < limit
  require F64(number - 1) < value < F64(number + 1)
  require if number > 0 { F64(number) <= value }
  require if number < 0 { value <= F64(number) }
  claim holds(value.trunc(), number)

  truncating_converts(value)
}

proof fn truncating_converts(value: F64) {
  require value.abs() <= 3e12
  claim value.to_int() is some(number) and F64(number) == value.trunc()
}

pub proof fn length_bounds(x: Int, y: Int) {
  require x * x + y * y <= Int.max_value()

  spec length = exact_length(x, y)
  claim length * length <= x * x + y * y < (length + 1) * (length + 1)
  claim x.abs() <= length and y.abs() <= length
}

type Length = Int where -max_length <= it <= max_length
type Speed = Int where -max_speed <= it <= max_speed
type Product = Int where -max_length * max_length <= it <= max_length * max_length

pub proof fn squares_compare(x: F64, y: F64, square: Product) {
  require is_within(x, 3 * max_length), is_within(y, 3 * max_length)
  claim (x * x + y * y >= F64(square) - 0.5) == (int(x) * int(x) + int(y) * int(y) >= square)

  if int(x) * int(x) + int(y) * int(y) <= max_length * max_length {
    squares_are_near(x, y)
    near_compares(x * x + y * y, int(x) * int(x) + int(y) * int(y), square)
  }
}

proof fn near_compares(value: F64, n: Product, other: Product) {
  require (value - F64(n)).abs() <= 0.3
  claim (value >= F64(other) - 0.5) == (n >= other)
}

// A sum of two squares is near enough to tell which whole number it stands for.
proof fn squares_are_near(x: F64, y: F64) {
  require is_within(x, max_length), is_within(y, max_length)
  require int(x) * int(x) + int(y) * int(y) <= max_length * max_length
  claim (x * x + y * y - F64(int(x) * int(x) + int(y) * int(y))).abs() <= 0.3

  squares_of_numbers(x, int(x), y, int(y))
}

proof fn squares_of_numbers(x: F64, m: Length, y: F64, n: Length) {
  require x == F64(m), y == F64(n), m * m + n * n <= max_length * max_length
  claim (x * x + y * y - F64(m * m + n * n)).abs() <= 0.3

  sum_is_near(x * x, m * m, y * y, n * n)
}

const epsilon = F64.epsilon()

proof fn sum_is_near(a: F64, m: Product, b: F64, n: Product) {
  require m >= 0, n >= 0, m + n <= max_length * max_length
  require (a - F64(m)).abs() <= 2.01 * epsilon * F64(m) + 0.001
  require (b - F64(n)).abs() <= 2.01 * epsilon * F64(n) + 0.001
  claim (a + b - F64(m + n)).abs() <= 0.3
}

proof fn length_is_exact(x: F64, y: F64) {
  require is_within(x, max_length), is_within(y, max_length)
  require int(x) * int(x) + int(y) * int(y) < max_length * max_length
  claim holds((x * x + y * y + 0.5).sqrt().trunc(), exact_length(int(x), int(y)))

  squares_are_near(x, y)
  root_is_exact(x * x + y * y, int(x) * int(x) + int(y) * int(y), exact_length(int(x), int(y)))
}

proof fn root_is_exact(square: F64, n: Product, root: Length) {
  require (square - F64(n)).abs() <= 0.3, root >= 0, root * root <= n < (root + 1) * (root + 1)
  claim holds((square + 0.5).sqrt().trunc(), root)

  truncates((square + 0.5).sqrt(), root)
}

pub proof fn scaling_shrinks(value: Int, numerator: Int, denominator: Int) {
  require numerator >= 0, denominator > 0, value.abs() <= denominator
  claim (value * numerator / denominator).abs() <= numerator
  claim -value * numerator / denominator == -(value * numerator / denominator)
}

// A number, pushed a little away from zero.
spec fn is_just_beyond(value: F64, n: Int) -> Bool {
  n.abs() <= 2 * max_speed * max_length
    and if n >= 0 {
      F64(n) * (1.0 + 4.0 * epsilon) <= value <= F64(n) + 0.75
    } else {
      F64(n) - 0.75 <= value <= F64(n) * (1.0 + 4.0 * epsilon)
    }
}

proof fn quotient_is_exact(value: F64, n: Product, divisor: F64, d: Length, q: Length) {
  require is_just_beyond(value, n), divisor == F64(d), d > 0, q == n / d
  claim holds((value / divisor).trunc(), q)

  if n >= 0 {} else { quotient_below(value, n, divisor, d, q) }

  truncates(value / divisor, q)
}

proof fn quotient_below(value: F64, n: Product, divisor: F64, d: Length, q: Length) {
  require is_just_beyond(value, n),
    n < 0,
    divisor == F64(d),
    d > 0,
    q <= 0,
    (q - 1) * d < n <= q * d
  claim F64(q - 1) < value / divisor <= F64(q)
}

proof fn product_is_just_beyond(a: F64, m: Length, b: F64, n: Speed) {
  require a == F64(m), b == F64(n), n >= 0
  claim is_just_beyond(a * nudge * b, m * n)

  if m == 0 or n == 0 {
    prove a * nudge * b == 0.0
  } else {
    prove identical(a, F64(m)) and identical(b, F64(n))
    if m > 0 { product_above(m, n) } else { product_below(m, n) }
  }
}

proof fn product_above(m: Length, n: Speed) {
  require m > 0, n > 0
  claim F64(m * n) * (1.0 + 4.0 * epsilon) <= F64(m) * nudge * F64(n) <= F64(m * n) + 0.75
}

proof fn product_below(m: Length, n: Speed) {
  require m < 0, n > 0
  claim F64(m * n) - 0.75 <= F64(m) * nudge * F64(n) <= F64(m * n) * (1.0 + 4.0 * epsilon)
}

proof fn scaling_is_exact(value: F64, numerator: F64, denominator: F64) {
  require can_scale(value, numerator, denominator)

  spec (v, n, d) = (int(value), int(numerator), int(denominator))
  claim holds((value * nudge * numerator / denominator).trunc(), v * n / d)

  product_is_just_beyond(value, v, numerator, n)
  quotient_is_exact(value * nudge * numerator, v * n, denominator, d, v * n / d)
}

proof fn products_are_near(a: F64, m: Speed, b: F64, n: Length) {
  require a == F64(m), b == F64(n)
  claim (a * b - F64(m * n)).abs() <= 0.05
}

proof fn near_sum_is_beyond(a: F64, m: Product, b: F64, n: Product) {
  require m.abs() <= max_speed * max_length, n.abs() <= max_speed * max_length
  require (a - F64(m)).abs() <= 0.05, (b - F64(n)).abs() <= 0.05
  claim if m + n != 0 { is_just_beyond(away_from_zero(a + b), m + n) }
  claim if m + n == 0 { away_from_zero(a + b).abs() <= 0.75 }

  prove (a + b - F64(m + n)).abs() <= 0.16

  near_is_beyond(a + b, m + n)
}

proof fn near_is_beyond(value: F64, n: Product) {
  require n.abs() <= 2 * max_speed * max_length, (value - F64(n)).abs() <= 0.16
  claim if n != 0 { is_just_beyond(away_from_zero(value), n) }
  claim if n == 0 { away_from_zero(value).abs() <= 0.75 }
}

proof fn projection_is_exact(speed_x: F64, speed_y: F64, x: F64, y: F64, distance: F64) {
  require can_project(speed_x, speed_y, x, y, distance)

  spec dot = int(speed_x) * int(x) + int(speed_y) * int(y)
  claim holds((away_from_zero(speed_x * x + speed_y * y) / distance).trunc(), dot / int(distance))

  converts_back(speed_x)
  converts_back(speed_y)
  converts_back(x)
  converts_back(y)
  converts_back(distance)
  products_are_near(speed_x, int(speed_x), x, int(x))
  products_are_near(speed_y, int(speed_y), y, int(y))
  projection_bounds(int(speed_x), int(speed_y), int(x), int(y), int(distance))
  near_sum_is_beyond(speed_x * x, int(speed_x) * int(x), speed_y * y, int(speed_y) * int(y))
  beyond = away_from_zero(speed_x * x + speed_y * y)
  if dot == 0 {
    prove -1.0 < beyond / distance < 1.0
    truncates(beyond / distance, 0)
  } else {
    quotient_is_exact(beyond, dot, distance, int(distance), dot / int(distance))
  }
}

pub proof fn projection_bounds(speed_x: Int, speed_y: Int, x: Int, y: Int, distance: Int) {
  require speed_x.abs() <= max_speed, speed_y.abs() <= max_speed
  require 0 < distance <= max_length, x.abs() <= distance, y.abs() <= distance
  claim (speed_x * x).abs() <= max_speed * distance, (speed_y * y).abs() <= max_speed * distance
  claim ((speed_x * x + speed_y * y) / distance).abs() <= 2 * max_speed
}

proof fn fraction_is_exact(value: F64, n: Numerator, d: Denominator) {
  require is_within(value, max_coordinate)
  claim holds((value * (F64(n) / F64(d) * nudge)).trunc(), int(value) * n / d)

  (factor, v) = (F64(n) / F64(d) * nudge, int(value))
  if v >= 0 {
    divides_above(value * factor, v * n, d, v * n / d)
  } else {
    divides_below(value * factor, v * n, d, v * n / d)
  }

  truncates(value * factor, v * n / d)
}

proof fn divides_above(value: F64, n: Held, d: Denominator, q: Held) {
  require 0.0 <= value <= 2e12, q >= 0, n >= 0, q * d <= n < (q + 1) * d
  require F64(n) * (1.0 + 4.0 * epsilon) <= value * F64(d) <= F64(n) + 0.75
  claim F64(q) <= value < F64(q + 1)
}

proof fn divides_below(value: F64, n: Held, d: Denominator, q: Held) {
  require -2e12 <= value <= 0.0, q <= 0, n < 0, (q - 1) * d < n <= q * d
  require F64(n) - 0.75 <= value * F64(d) <= F64(n) * (1.0 + 4.0 * epsilon)
  claim F64(q - 1) < value <= F64(q)
}
