// Where a marble is in relation to the walls and the holes, and how it bounces off a wall.
part proofs/sides

import ./maze { Cell, Maze }
import ./vector { Vector, millimeter }

pub const cell_size = 20 * millimeter
pub const marble_radius = 19 * millimeter / 2
pub const hole_radius = 10 * millimeter

// The farthest that a marble may go along each axis in one tick. Drag keeps it to a quarter of this
// at the steepest tilt.
pub const max_step = 2 * millimeter

// How much of its speed toward a wall a marble keeps when it bounces.
pub const bounce_percent = 40

// A bounce leaves a marble this far clear of the wall, to make up for rounding.
pub const bounce_margin = 2

// How far a marble can be from its cell's center before it overlaps a wall beside the cell.
pub const slack = cell_size / 2 - marble_radius

// The position is that of the marble's center.
pub data Ball { position: Vector, velocity: Vector }

// The gap is from a marble's center to a hole's rim. The marble falls in if it's negative.
pub data Approach { hole: Cell, gap: Int }

pub fn cell_at(point: Vector) -> Cell {
  Cell { row: point.y.floor_div(cell_size), column: point.x.floor_div(cell_size) }
}

pub fn center_of(cell: Cell) -> Vector {
  Vector { x: cell.column * cell_size + cell_size / 2, y: cell.row * cell_size + cell_size / 2 }
}

// Moves a marble by one tick's velocity, bouncing it off any wall that's in the way.
pub fn roll(maze: Maze, ball: Ball) -> Ball {
  claim is_clear(maze, result.position)
  claim is_open_between(maze, ball.position, result.position)
  claim rolls_by_axes(maze, ball, result)

  // In a corner, a marble can meet two walls.
  var next = Ball { ..ball, position: ball.position.plus(ball.velocity) }, bounces = 0
  spec cell = cell_at(ball.position)
  spec (x, y) = (eastward(cell, next), southward(cell, next))
  while overlapped_wall(maze, next.position) is some(away) {
    invariant if is_usual(maze, cell, x.offset, y.offset) {
      is_usual(maze, cell, eastward(cell, next).offset, southward(cell, next).offset)
        and cell_at(next.position) == cell
        and off_sides_x(maze, cell, eastward(cell, next)) == off_sides_x(maze, cell, x)
        and off_sides_y(maze, cell, southward(cell, next)) == off_sides_y(maze, cell, y)
    }

    if bounces == 2 { panic("a marble can touch at most two walls") }
    next = bounce(next, away)
    bounces += 1
  }

  step = next.position.minus(ball.position)
  if step.x.abs() > max_step or step.y.abs() > max_step { panic("drag limits a marble's speed") }
  proof short_step_crosses_no_wall(maze, ball.position, next.position)
  next
}

// `away` points from the nearest point of a wall to the marble's center.
fn bounce(ball: Ball, away: Vector) -> Ball {
  claim if away.y == 0 and 0 < away.x.abs() <= cell_size {
    result.position.x == ball.position.x - away.x + toward(away.x) * (marble_radius + bounce_margin)
      and result.velocity.x == turned(ball.velocity.x, away.x)
      and result.position.y == ball.position.y
      and result.velocity.y == ball.velocity.y
  } by {
    along_one_axis(away.x, ball.velocity.x)
  }

  claim if away.x == 0 and 0 < away.y.abs() <= cell_size {
    result.position.y == ball.position.y - away.y + toward(away.y) * (marble_radius + bounce_margin)
      and result.velocity.y == turned(ball.velocity.y, away.y)
      and result.position.x == ball.position.x
      and result.velocity.x == ball.velocity.x
  } by {
    along_one_axis(away.y, ball.velocity.y)
  }

  distance = away.length()
  clear = away.scaled(marble_radius + bounce_margin, distance)
  speed_in = max(-ball.velocity.dot(away) / distance, 0)
  Ball {
    position: ball.position.minus(away).plus(clear),
    velocity: ball.velocity.plus(away.scaled(speed_in * (100 + bounce_percent) / 100, distance)),
  }
}

// If a marble here would overlap a wall, returns the vector to it from the nearest point of wall.
fn overlapped_wall(maze: Maze, point: Vector) -> Vector? {
  claim if result is none { is_clear(maze, point) }
  claim is_side_overlap(maze, point, result)

  // A marble is smaller than a cell, so it's within this cell and the three to its south and east.
  Cell { row, column } = cell_at(point.minus(Vector { x: marble_radius, y: marble_radius }))
  var nearest: Vector? = none
  nearest = nearer_wall(maze, point, Cell { row, column }, nearest)
  nearest = nearer_wall(maze, point, Cell { row, column: column + 1 }, nearest)
  nearest = nearer_wall(maze, point, Cell { row: row + 1, column }, nearest)
  nearest = nearer_wall(maze, point, Cell { row: row + 1, column: column + 1 }, nearest)
  if nearest is none {
    proof four_cells_are_enough(maze, point, Cell { row, column })
  }

  spec walls = [
    Cell { row, column },
    Cell { row, column: column + 1 },
    Cell { row: row + 1, column },
    Cell { row: row + 1, column: column + 1 },
  ]

  proof if walls.first_where(wall => is_overlap_with(maze, point, wall, nearest)) is some(wall) {
    nearest_is_beside(maze, point, Cell { row, column }, wall, nearest)
  }

  nearest
}

fn nearer_wall(maze: Maze, point: Vector, cell: Cell, nearest: Vector?) -> Vector? {
  claim if result is none {
    nearest is none and misses_wall(maze, point, cell.row, cell.column)
  }

  claim reach(result) <= reach(nearest)
  claim if maze.tile(cell) == :wall { reach(result) <= squared_gap(point, cell.row, cell.column) }
  claim result == nearest
    or (result is some(away)
      and maze.tile(cell) == :wall
      and reach(result) < reach(nearest)
      and away.x == span_gap(point.x, cell.column)
      and away.y == span_gap(point.y, cell.row))

  if maze.tile(cell) != :wall { return nearest }
  away = Vector { x: past_span(point.x, cell.column), y: past_span(point.y, cell.row) }
  limit = if nearest is some(other) { other.dot(other) } else { marble_radius * marble_radius }
  if away.dot(away) < limit { away } else { nearest }
}

// Returns how far a coordinate is past a row's or a column's edge, or 0 if it's between the edges.
fn past_span(coordinate: Int, index: Int) -> Int {
  claim result == span_gap(coordinate, index)

  coordinate - coordinate.clamp(index * cell_size, (index + 1) * cell_size)
}

// Visits each hole in the point's own cell or the eight around it.
pub inline fn each_hole_near(maze: Maze, point: Vector, visit: fn(Approach)) {
  here = cell_at(point)
  for row in here.row - 1..=here.row + 1 {
    for column in here.column - 1..=here.column + 1 {
      hole = Cell { row, column }
      if maze.tile(hole) != :hole { continue }
      visit(Approach { hole, gap: point.minus(center_of(hole)).length() - hole_radius })
    }
  }
}

// Returns the hole that a marble here would fall into. However fast it's going, it can't skip one.
pub fn hole_under(maze: Maze, point: Vector) -> Cell? {
  claim (result is not none) == is_over_hole(maze, point)

  cell = cell_at(point)
  proof only_own_hole_is_near(point)
  offset = point.minus(center_of(cell))
  if maze.tile(cell) == :hole and offset.dot(offset) < hole_radius * hole_radius {
    cell
  } else {
    none
  }
}

// The middle of a row or a column.
pub spec fn middle(index: Int) -> Int { index * cell_size + cell_size / 2 }

pub spec fn is_in_cell(point: Vector, cell: Cell) -> Bool {
  cell.column * cell_size <= point.x < (cell.column + 1) * cell_size
    and cell.row * cell_size <= point.y < (cell.row + 1) * cell_size
}

spec fn is_in_wall(maze: Maze, point: Vector) -> Bool {
  maze.tile(Cell { row: point.y.floor_div(cell_size), column: point.x.floor_div(cell_size) })
    == :wall
}

// No point of any wall is inside a marble with this center.
pub spec fn is_clear(maze: Maze, center: Vector) -> Bool {
  every point: Vector {
    if is_in_wall(maze, point) {
      squared_distance(point, center) >= marble_radius * marble_radius
    }
  }
}

// There's no wall anywhere in the rectangle that has these two corners.
pub spec fn is_open_between(maze: Maze, from: Vector, to: Vector) -> Bool {
  every point: Vector {
    if min(from.x, to.x) <= point.x <= max(from.x, to.x)
        and min(from.y, to.y) <= point.y <= max(from.y, to.y) {
      not is_in_wall(maze, point)
    }
  }
}

pub spec fn is_over_hole(maze: Maze, point: Vector) -> Bool {
  any hole: Cell { maze.tile(hole) == :hole and is_inside_rim(point, hole) }
}

spec fn is_inside_rim(point: Vector, hole: Cell) -> Bool {
  across = point.x - (hole.column * cell_size + cell_size / 2)
  down = point.y - (hole.row * cell_size + cell_size / 2)
  across * across + down * down < hole_radius * hole_radius
}

spec fn squared_distance(a: Vector, b: Vector) -> Int {
  (a.x - b.x) * (a.x - b.x) + (a.y - b.y) * (a.y - b.y)
}

spec fn span_gap(coordinate: Int, index: Int) -> Int {
  max(coordinate - (index + 1) * cell_size, 0) + min(coordinate - index * cell_size, 0)
}

// A marble with this center doesn't overlap a wall in this cell.
spec fn misses_wall(maze: Maze, center: Vector, row: Int, column: Int) -> Bool {
  (across, down) = (span_gap(center.x, column), span_gap(center.y, row))
  maze.tile(Cell { row, column }) != :wall
    or across * across + down * down >= marble_radius * marble_radius
}

proof fn four_cells_are_enough(maze: Maze, center: Vector, first: Cell) {
  require first.row == (center.y - marble_radius).floor_div(cell_size)
  require first.column == (center.x - marble_radius).floor_div(cell_size)
  require every row in first.row..=first.row + 1 {
    every column in first.column..=first.column + 1 { misses_wall(maze, center, row, column) }
  }

  claim is_clear(maze, center)

  prove every point: Vector {
    if is_in_wall(maze, point) {
      squared_distance(point, center) >= marble_radius * marble_radius
    }
  } by {
    (row, column) = (point.y.floor_div(cell_size), point.x.floor_div(cell_size))
    (across, down) = (point.x - center.x, point.y - center.y)
    if across.abs() < marble_radius and down.abs() < marble_radius {
      prove misses_wall(maze, center, row, column)
      squares_keep_order(span_gap(center.x, column), across)
      squares_keep_order(span_gap(center.y, row), down)
    }
  }
}

pub proof fn only_own_hole_is_near(point: Vector) {
  claim every hole: Cell {
    if is_inside_rim(point, hole) { is_in_cell(point, hole) }
  } by {
    across = point.x - (hole.column * cell_size + cell_size / 2)
    down = point.y - (hole.row * cell_size + cell_size / 2)
    if across.abs() >= hole_radius { squares_keep_order(hole_radius, across) }
    if down.abs() >= hole_radius { squares_keep_order(hole_radius, down) }
  }
}

proof fn squares_keep_order(small: Int, large: Int) {
  require small.abs() <= large.abs()
  claim small * small <= large * large
}

proof fn short_step_crosses_no_wall(maze: Maze, from: Vector, to: Vector) {
  require is_clear(maze, to)
  require -max_step <= to.x - from.x <= max_step, -max_step <= to.y - from.y <= max_step
  claim is_open_between(maze, from, to)
}
