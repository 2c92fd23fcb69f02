// What speeds a marble up or slows it down, as a change in its velocity in one tick.
part proofs/forces

import ./geometry { Ball, cell_at, center_of, marble_radius }
import ./motors { Angle, Slope }
import ./vector { Vector, millimeter, zero }

// A solid ball that rolls gains 5/7 of the speed that a sliding one would.
const rolling_gravity = 9807 * 5 / 7

// Each cell has a dimple whose four sides slope at about 2 degrees, with a rounded bottom.
pub const dimple_pull = 240
pub const dimple_bottom_radius = millimeter

// In each tick, a marble loses one part in `drag` of its speed, and then a fixed amount.
pub const drag = 256
pub const rolling_resistance = 20

// Marbles that touch push each other apart like a stiff, damped spring. These divide the overlap
// and the closing speed.
pub const contact_give = 8
pub const contact_damping = 6

pub fn gravity(angle: Angle) -> Vector {
  claim result.x.abs() <= rolling_gravity and result.y.abs() <= rolling_gravity

  Vector { x: pull_down(angle.east), y: pull_down(angle.south) }
}

// Two terms of the sine's series are enough for these angles. Both are in millionths.
fn pull_down(slope: Slope) -> Int {
  radians = slope * 17_453 / 1000
  sine = radians - radians * radians * radians / 6_000_000_000_000
  rolling_gravity * sine / 1_000_000
}

// Returns a marble's next velocity, given the board's pull and every marble's place.
pub fn next_velocity(ball: Ball, pull: Vector, balls: [Ball]) -> Vector {
  claim exact(result) == exact_velocity(ball, pull, balls)

  var velocity = ball.velocity.plus(pull).plus(dimple(ball.position))
  for done, other in balls {
    invariant exact(velocity) == exact_pulled(ball, pull).plus(exact_pushes(ball, balls, done))

    if other != ball { velocity = velocity.plus(push(ball, other)) }
  }

  after_friction(velocity)
}

fn dimple(position: Vector) -> Vector {
  claim result.x == -exact_dimple(position.x.floor_mod(cell_size) - cell_size / 2)
  claim result.y == -exact_dimple(position.y.floor_mod(cell_size) - cell_size / 2)

  inward = center_of(cell_at(position)).minus(position)
  Vector { x: dimple_side(inward.x), y: dimple_side(inward.y) }
}

fn dimple_side(inward: Int) -> Int {
  dimple_pull * inward.clamp(-dimple_bottom_radius, dimple_bottom_radius) / dimple_bottom_radius
}

// Returns the push that a marble gets from another.
fn push(ball: Ball, other: Ball) -> Vector {
  claim exact(result) == exact_push(ball, other)

  away = ball.position.minus(other.position)
  spec (speed_x, speed_y) = (other.velocity.x - ball.velocity.x, other.velocity.y - ball.velocity.y)
  diameter = 2 * marble_radius
  if away.x.abs() >= diameter or away.y.abs() >= diameter {
    proof far_marbles_do_not_push(away.x, away.y, speed_x, speed_y)
    return zero
  }

  distance = away.length()
  proof {
    length_is_exact(away)
    whole.length_bounds(away.x, away.y)
    unfold exact_contact(away.x, away.y, speed_x, speed_y)
  }

  if distance >= diameter { return zero }
  closing_speed = other.velocity.minus(ball.velocity).dot(away) / distance
  strength = (diameter - distance) / contact_give + closing_speed / contact_damping
  if strength > 0 { away.scaled(strength, distance) } else { zero }
}

fn after_friction(velocity: Vector) -> Vector {
  claim exact(result) == exact_friction(exact(velocity))

  speed = velocity.length()
  proof length_is_exact(velocity)
  remaining = speed - speed / drag - rolling_resistance
  if remaining > 0 { velocity.scaled(remaining, speed) } else { zero }
}
