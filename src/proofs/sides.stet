// Most ticks leave a marble in its cell, and away from the corners of walls. Then `roll` treats the
// two axes separately, as the vector code does.
part of geometry

// A marble along one axis. The offset is from the center of its cell.
pub spec data Line { offset: Int, speed: Int }

pub spec fn Line.stepped(self) -> Line { Line { ..self, offset: @offset + @speed } }

pub spec fn Line.off_walls(self, has_low_wall: Bool, has_high_wall: Bool) -> Line {
  bounced = @speed - @speed * (100 + bounce_percent) / 100
  if has_low_wall and @offset < -slack {
    Line { offset: bounce_margin - slack, speed: if @speed < 0 { bounced } else { @speed } }
  } else if has_high_wall and @offset > slack {
    Line { offset: slack - bounce_margin, speed: if @speed > 0 { bounced } else { @speed } }
  } else {
    self
  }
}

pub spec fn eastward(cell: Cell, ball: Ball) -> Line {
  Line { offset: ball.position.x - middle(cell.column), speed: ball.velocity.x }
}

pub spec fn southward(cell: Cell, ball: Ball) -> Line {
  Line { offset: ball.position.y - middle(cell.row), speed: ball.velocity.y }
}

// There's a wall this many cells to the south and the east.
pub spec fn has_wall(maze: Maze, cell: Cell, south: Int, east: Int) -> Bool {
  (row, column) = (cell.row + south, cell.column + east)
  not (0 <= row < maze.rows and 0 <= column < maze.columns)
    or maze.tile(Cell { row, column }) == :wall
}

// A wall beside the cell is always nearer than the corner behind it.
pub spec fn has_corner(maze: Maze, cell: Cell, south: Int, east: Int) -> Bool {
  has_wall(maze, cell, south, east)
    and not has_wall(maze, cell, south, 0)
    and not has_wall(maze, cell, 0, east)
}

spec fn toward(offset: Int) -> Int {
  if offset < 0 { -1 } else { 1 }
}

// A marble at these offsets is inside the cell, and doesn't overlap a corner.
pub spec fn is_usual(maze: Maze, cell: Cell, x: Int, y: Int) -> Bool {
  (edge_x, edge_y) = (cell_size / 2 - x.abs(), cell_size / 2 - y.abs())
  not has_wall(maze, cell, 0, 0)
    and edge_x > 0
    and edge_y > 0
    and (not has_corner(maze, cell, toward(y), toward(x))
      or edge_x * edge_x + edge_y * edge_y >= marble_radius * marble_radius)
}

pub spec fn off_sides_x(maze: Maze, cell: Cell, line: Line) -> Line {
  line.off_walls(has_wall(maze, cell, 0, -1), has_wall(maze, cell, 0, 1))
}

pub spec fn off_sides_y(maze: Maze, cell: Cell, line: Line) -> Line {
  line.off_walls(has_wall(maze, cell, -1, 0), has_wall(maze, cell, 1, 0))
}

// If the marble's step is a usual one, it only bounces off the sides of its cell.
pub spec fn rolls_by_axes(maze: Maze, before: Ball, after: Ball) -> Bool {
  cell = cell_at(before.position)
  (x, y) = (eastward(cell, before).stepped(), southward(cell, before).stepped())
  if is_usual(maze, cell, x.offset, y.offset) {
    eastward(cell, after) == off_sides_x(maze, cell, x)
      and southward(cell, after) == off_sides_y(maze, cell, y)
  } else {
    true
  }
}

// The way to a marble from a wall beside its cell that it overlaps, or 0.
spec fn side_gap(offset: Int, has_low_wall: Bool, has_high_wall: Bool) -> Int {
  if has_low_wall and offset < -slack { return offset + cell_size / 2 }
  if has_high_wall and offset > slack { offset - cell_size / 2 } else { 0 }
}

spec fn is_side_overlap(maze: Maze, point: Vector, overlap: Vector?) -> Bool {
  cell = cell_at(point)
  (x, y) = (point.x - middle(cell.column), point.y - middle(cell.row))
  if not is_usual(maze, cell, x, y) { return true }
  across = side_gap(x, has_wall(maze, cell, 0, -1), has_wall(maze, cell, 0, 1))
  down = side_gap(y, has_wall(maze, cell, -1, 0), has_wall(maze, cell, 1, 0))
  away = overlap else return across == 0 and down == 0
  (across != 0 and away.x == across and away.y == 0)
    or (down != 0 and away.x == 0 and away.y == down)
}

spec fn squared_gap(point: Vector, row: Int, column: Int) -> Int {
  (across, down) = (span_gap(point.x, column), span_gap(point.y, row))
  across * across + down * down
}

// The square of the distance to an overlapped wall, or else of the radius.
spec fn reach(overlap: Vector?) -> Int {
  if overlap is some(away) {
    away.x * away.x + away.y * away.y
  } else {
    marble_radius * marble_radius
  }
}

// A marble's speed after it meets a wall that it's this far from.
spec fn turned(speed: Int, gap: Int) -> Int {
  if (speed < 0 and gap > 0) or (speed > 0 and gap < 0) {
    speed - speed * (100 + bounce_percent) / 100
  } else {
    speed
  }
}

proof fn along_one_axis(gap: Int, speed: Int) {
  require gap != 0, gap.abs() <= cell_size

  spec (distance, sign) = (gap.abs(), toward(gap))
  claim (gap * gap).isqrt() == distance
  claim speed * gap / distance == sign * speed
  claim -(speed * gap) / distance == -sign * speed
  claim every n: Int { gap * n / distance == sign * n }
}

spec fn is_overlap_with(maze: Maze, point: Vector, wall: Cell, overlap: Vector?) -> Bool {
  away = overlap else return true
  maze.tile(wall) == :wall
    and reach(overlap) < marble_radius * marble_radius
    and away.x == span_gap(point.x, wall.column)
    and away.y == span_gap(point.y, wall.row)
}

// The walls that a usual marble is nearest to are those beside its cell.
proof fn nearest_is_beside(maze: Maze, point: Vector, first: Cell, wall: Cell, overlap: Vector?) {
  require first.row == (point.y - marble_radius).floor_div(cell_size)
  require first.column == (point.x - marble_radius).floor_div(cell_size)
  require every row in first.row..=first.row + 1 {
    every column in first.column..=first.column + 1 {
      if maze.tile(Cell { row, column }) == :wall {
        reach(overlap) <= squared_gap(point, row, column)
      }
    }
  }

  require is_overlap_with(maze, point, wall, overlap)
  claim is_side_overlap(maze, point, overlap)

  cell = cell_at(point)
  (x, y) = (point.x - middle(cell.column), point.y - middle(cell.row))
  if is_usual(maze, cell, x, y) {
    (row, column) = (cell.row + toward(y), cell.column + toward(x))
    (across, down) = (span_gap(point.x, column), span_gap(point.y, row))
    if x.abs() > slack and has_wall(maze, cell, 0, toward(x)) {
      prove reach(overlap) <= squared_gap(point, cell.row, column)
    }

    if y.abs() > slack and has_wall(maze, cell, toward(y), 0) {
      prove reach(overlap) <= squared_gap(point, row, cell.column)
      prove reach(overlap) <= down * down < marble_radius * marble_radius
    }

    if overlap is some(away) {
      prove away.x.abs() < marble_radius and away.y.abs() < marble_radius
      prove wall.row == cell.row or (wall.row == row and y.abs() > slack)
      prove across * across > 0 and down * down > 0
    }
  }
}

// A usual marble that has bounced off the sides is clear of every wall.
pub proof fn usual_move_is_clear(maze: Maze, from: Vector, x: Line, y: Line, to: Vector) {
  spec cell = cell_at(from)

  require is_usual(maze, cell, x.offset, y.offset)
  require to.x == middle(cell.column) + off_sides_x(maze, cell, x).offset
  require to.y == middle(cell.row) + off_sides_y(maze, cell, y).offset

  claim is_clear(maze, to), is_open_between(maze, from, to)

  first = cell_at(Vector { x: to.x - marble_radius, y: to.y - marble_radius })
  prove every row in first.row..=first.row + 1 {
    every column in first.column..=first.column + 1 { misses_wall(maze, to, row, column) }
  } by {
    usual_marble_misses(maze, cell, to, row, column)
  }

  four_cells_are_enough(maze, to, first)
}

proof fn usual_marble_misses(maze: Maze, cell: Cell, point: Vector, row: Int, column: Int) {
  spec (x, y) = (point.x - middle(cell.column), point.y - middle(cell.row))

  require is_usual(maze, cell, x, y), (row - cell.row).abs() <= 1, (column - cell.column).abs() <= 1
  require side_gap(x, has_wall(maze, cell, 0, -1), has_wall(maze, cell, 0, 1)) == 0
  require side_gap(y, has_wall(maze, cell, -1, 0), has_wall(maze, cell, 1, 0)) == 0

  claim misses_wall(maze, point, row, column)

  (across, down) = (span_gap(point.x, column), span_gap(point.y, row))
  if across.abs() >= marble_radius { squares_keep_order(marble_radius, across) }
  if across.abs() < marble_radius and down.abs() < marble_radius {
    prove row == cell.row
      or (row == cell.row + toward(y) and not has_wall(maze, cell, toward(y), 0))
    prove column == cell.column
      or (column == cell.column + toward(x) and not has_wall(maze, cell, 0, toward(x)))
    if row != cell.row and column != cell.column {
      prove across * across == (cell_size / 2 - x.abs()) * (cell_size / 2 - x.abs())
      prove down * down == (cell_size / 2 - y.abs()) * (cell_size / 2 - y.abs())
    }
  }
}
