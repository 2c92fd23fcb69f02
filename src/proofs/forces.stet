// The forces in exact arithmetic. The plain code and the vector code are each proved to follow
// these, which is how they're proved to agree.
part of forces

import ../geometry { cell_size }
import ../whole { exact_length }

pub spec data Motion { x: Int, y: Int }

pub spec fn Motion.plus(self, other: Motion) -> Motion {
  Motion { x: @x + other.x, y: @y + other.y }
}

pub spec fn exact(vector: Vector) -> Motion { Motion { x: vector.x, y: vector.y } }

pub spec fn exact_velocity(ball: Ball, pull: Vector, balls: [Ball]) -> Motion {
  exact_friction(exact_pulled(ball, pull).plus(exact_pushes(ball, balls, balls.size)))
}

pub spec fn exact_pulled(ball: Ball, pull: Vector) -> Motion {
  Motion {
    x: ball.velocity.x
      + pull.x
      - exact_dimple(ball.position.x.floor_mod(cell_size) - cell_size / 2),
    y: ball.velocity.y
      + pull.y
      - exact_dimple(ball.position.y.floor_mod(cell_size) - cell_size / 2),
  }
}

// The offset is from the center of the cell.
pub spec fn exact_dimple(offset: Int) -> Int {
  max(min(offset, dimple_bottom_radius), -dimple_bottom_radius) * dimple_pull / dimple_bottom_radius
}

// The pushes from the first few marbles.
pub spec fn exact_pushes(ball: Ball, balls: [Ball], count: Int) -> Motion {
  if not 0 < count <= balls.size { return Motion { x: 0, y: 0 } }
  exact_pushes(ball, balls, count - 1).plus(exact_push(ball, balls[count - 1]))
}

pub spec fn exact_push(ball: Ball, other: Ball) -> Motion {
  exact_contact(
    ball.position.x - other.position.x,
    ball.position.y - other.position.y,
    other.velocity.x - ball.velocity.x,
    other.velocity.y - ball.velocity.y,
  )
}

// The push on a marble that's at (x, y) from another, which is coming toward it at these speeds.
pub spec fn exact_contact(x: Int, y: Int, speed_x: Int, speed_y: Int) -> Motion {
  opaque
  (diameter, distance) = (2 * marble_radius, exact_length(x, y))
  if x * x + y * y >= diameter * diameter or distance == 0 { return Motion { x: 0, y: 0 } }
  force = exact_force(x, y, speed_x, speed_y)
  Motion { x: x * force / distance, y: y * force / distance }
}

pub spec fn exact_force(x: Int, y: Int, speed_x: Int, speed_y: Int) -> Int {
  claim result >= 0

  distance = exact_length(x, y)
  if distance == 0 { return 0 }
  closing_speed = (speed_x * x + speed_y * y) / distance
  max((2 * marble_radius - distance) / contact_give + closing_speed / contact_damping, 0)
}

pub spec fn exact_friction(velocity: Motion) -> Motion {
  opaque
  speed = exact_length(velocity.x, velocity.y)
  remaining = speed - speed / drag - rolling_resistance
  if remaining <= 0 { return Motion { x: 0, y: 0 } }
  Motion { x: velocity.x * remaining / speed, y: velocity.y * remaining / speed }
}

pub proof fn far_marbles_do_not_push(x: Int, y: Int, speed_x: Int, speed_y: Int) {
  require x.abs() >= 2 * marble_radius or y.abs() >= 2 * marble_radius or (x == 0 and y == 0)
  claim exact_contact(x, y, speed_x, speed_y) == Motion { x: 0, y: 0 }
}

pub proof fn pushes_are_opposite(x: Int, y: Int, speed_x: Int, speed_y: Int) {
  claim exact_contact(x, y, speed_x, speed_y).plus(exact_contact(-x, -y, -speed_x, -speed_y))
    == Motion { x: 0, y: 0 }

  distance = exact_length(x, y)
  if x * x + y * y < 4 * marble_radius * marble_radius and distance > 0 {
    force = exact_force(x, y, speed_x, speed_y)
    whole.scaling_shrinks(x, force, distance)
    whole.scaling_shrinks(y, force, distance)
  }
}

proof fn length_is_exact(vector: Vector) {
  claim if vector.length() returns length {
    length == exact_length(vector.x, vector.y)
      and vector.x * vector.x + vector.y * vector.y <= Int.max_value()
  }
}
