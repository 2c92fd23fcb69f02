test "gravity is within 2 mm/s² of the exact figure" (angle: Angle) {
  exact = [angle.east, angle.south].map(slope => 7005.0 * (F64(slope) / 1000.0).to_radians().sin())
  pull = gravity(angle)
  expect (F64(pull.x) - exact[0]).abs() < 2.0 and (F64(pull.y) - exact[1]).abs() < 2.0
}

type Nearby = Int where 1 <= it <= 20 * millimeter

test "two marbles push each other equally, and never pull" (x: Nearby, y: Nearby, speed: i16) {
  one = Ball { position: zero, velocity: Vector { x: 10 * Int(speed), y: 0 } }
  other = Ball { position: Vector { x, y }, velocity: zero }
  expect push(one, other).plus(push(other, one)) == zero
  expect push(other, one).dot(other.position) >= 0
}

test "friction slows a marble, and never turns it around" (x: i16, y: i16) {
  velocity = Vector { x: Int(x), y: Int(y) }
  slowed = after_friction(velocity)
  expect slowed == zero or (slowed.length() < velocity.length() and slowed.dot(velocity) > 0)
}
