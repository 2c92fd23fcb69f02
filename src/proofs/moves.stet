// A marble's move, whether it's made in the vector or singly.
part of marbles

import ../geometry { is_clear, is_open_between, is_usual, off_sides_x, off_sides_y }

// The marble went where the plain code would take it, and met no wall on its way.
spec fn is_rolled(maze: Maze, before: Ball, after: Ball) -> Bool {
  opaque
  is_clear(maze, after.position)
    and is_open_between(maze, before.position, after.position)
    and if geometry.roll(maze, before) returns plain { plain == after }
}

spec fn Track.line(self, k: Marble) -> Line {
  Line { offset: int(@offsets[k]), speed: int(@speeds[k]) }
}

// The marble, once it has moved at this speed.
spec fn Track.stepped(self, k: Marble, speed: F64) -> Line {
  Line { offset: int(@offsets[k]) + int(speed), speed: int(speed) }
}

spec fn Track.has_low_wall(self, k: Marble) -> Bool { @low_limits[k] == -slack }

spec fn Track.has_high_wall(self, k: Marble) -> Bool { @high_limits[k] == slack }

spec fn are_limits(low: F64, high: F64) -> Bool {
  (low == -limit(true) or low == -limit(false)) and (high == limit(true) or high == limit(false))
}

spec fn Track.can_advance(self, k: Marble, speed: F64) -> Bool {
  @is_sound(k) and are_limits(@low_limits[k], @high_limits[k]) and is_within(speed, max_step)
}

spec fn Track.has_advanced(self, before: Track, k: Marble, speed: F64) -> Bool {
  is_whole(@offsets[k])
    and is_within(@speeds[k], max_step)
    and @line(k)
      == before.stepped(k, speed).off_walls(before.has_low_wall(k), before.has_high_wall(k))
}

spec fn Marbles.ball_at_speed(self, k: Marble, speed_x: F64, speed_y: F64) -> Ball {
  @ball_of(k, @x.offsets[k], @y.offsets[k], speed_x, speed_y)
}

spec fn Marbles.ball_of(self, k: Marble, x: F64, y: F64, speed_x: F64, speed_y: F64) -> Ball {
  Ball {
    position: Vector { x: int(@x.centers[k]) + int(x), y: int(@y.centers[k]) + int(y) },
    velocity: Vector { x: int(speed_x), y: int(speed_y) },
  }
}

proof fn stays_usual(marbles: Marbles, maze: Maze, k: Marble, x: F64, y: F64) {
  require marbles.knows_cell(maze, k), is_within(x, cell_size), is_within(y, cell_size)
  claim marbles.is_usual_place(k, x, y) == is_usual(maze, marbles.cells[k], int(x), int(y))

  (edge_x, edge_y) = (half_cell - x.abs(), half_cell - y.abs())
  edge_is_whole(x)
  edge_is_whole(y)
  whole.squares_compare(edge_x, edge_y, marble_radius * marble_radius)
  prove edge_x * edge_x + edge_y * edge_y >= 0.0 by {
    whole.converts_back(edge_x)
    whole.converts_back(edge_y)
  }
}

proof fn edge_is_whole(offset: F64) {
  require is_within(offset, cell_size)
  claim holds(half_cell - offset.abs(), cell_size / 2 - int(offset).abs())
  claim (half_cell - offset.abs() > 0.0) == (int(offset).abs() < cell_size / 2)
  claim (offset < 0.0) == (int(offset) < 0)

  whole.negates(offset)
  whole.subtracts(half_cell, offset.abs())
}

spec fn Marbles.is_usual_move(self, maze: Maze, k: Marble, speed_x: F64, speed_y: F64) -> Bool {
  is_usual(maze, @cells[k], @x.stepped(k, speed_x).offset, @y.stepped(k, speed_y).offset)
}

proof fn usual_move_is_plain(
  maze: Maze,
  before: Marbles,
  after: Marbles,
  k: Marble,
  speed_x: F64,
  speed_y: F64,
) {
  require before.is_sound(maze, k), before.is_usual_move(maze, k, speed_x, speed_y)
  require after.has_same_cell(before, k)
  require after.x.has_advanced(before.x, k, speed_x), after.y.has_advanced(before.y, k, speed_y)
  claim after.is_sound(maze, k)
  claim is_rolled(maze, before.ball_at_speed(k, speed_x, speed_y), after.ball(k))

  (cell, ball) = (before.cells[k], before.ball_at_speed(k, speed_x, speed_y))
  (x, y) = (before.x.stepped(k, speed_x), before.y.stepped(k, speed_y))
  prove cell_at(ball.position) == cell
  prove after.x.line(k) == off_sides_x(maze, cell, x)
  prove after.y.line(k) == off_sides_y(maze, cell, y)
  prove geometry.eastward(cell, ball).stepped() == x
    and geometry.southward(cell, ball).stepped() == y
  geometry.usual_move_is_clear(maze, ball.position, x, y, after.ball(k).position)
}

proof fn friction_is_bounded(x: Int, y: Int) {
  require x.abs() <= max_step, y.abs() <= max_step
  claim x * x + y * y <= 2 * max_step * max_step
  claim whole.exact_length(x, y) <= whole.max_speed
  claim forces.exact_friction(Motion { x, y }).x.abs() <= max_step
  claim forces.exact_friction(Motion { x, y }).y.abs() <= max_step
}
