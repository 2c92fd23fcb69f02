// Where a marble is in relation to the walls and the holes, and how it bounces off a wall.
import ./maze { Cell, Maze }
import ./vector { Vector, millimeter }

pub const cell_size = 20 * millimeter
pub const marble_radius = 19 * millimeter / 2
pub const hole_radius = 10 * millimeter

// The farthest that a marble may go along each axis in one tick. Drag keeps it to a quarter of this
// at the steepest tilt.
pub const max_step = 2 * millimeter

// How much of its speed toward a wall a marble keeps when it bounces.
const bounce_percent = 40

// The position is that of the marble's center.
pub data Ball { position: Vector, velocity: Vector }

// The gap is from a marble's center to a hole's rim. The marble falls in if it's negative.
pub data Approach { hole: Cell, gap: Int }

pub fn cell_at(point: Vector) -> Cell {
  Cell { row: point.y.floor_div(cell_size), column: point.x.floor_div(cell_size) }
}

pub fn center_of(cell: Cell) -> Vector {
  Vector { x: cell.column * cell_size + cell_size / 2, y: cell.row * cell_size + cell_size / 2 }
}

// Moves a marble by one tick's velocity, bouncing it off any wall that's in the way.
pub fn roll(maze: Maze, ball: Ball) -> Ball {
  // In a corner, a marble can meet two walls.
  var next = Ball { ..ball, position: ball.position.plus(ball.velocity) }, bounces = 0
  while overlapped_wall(maze, next.position) is some(away) {
    if bounces == 2 { panic("a marble can touch at most two walls") }
    next = bounce(next, away)
    bounces += 1
  }

  step = next.position.minus(ball.position)
  if step.x.abs() > max_step or step.y.abs() > max_step { panic("drag limits a marble's speed") }
  next
}

// `away` points from the nearest point of a wall to the marble's center.
fn bounce(ball: Ball, away: Vector) -> Ball {
  distance = away.length()

  // The two extra nanometers make up for rounding.
  clear = away.scaled(marble_radius + 2, distance)
  speed_in = max(-ball.velocity.dot(away) / distance, 0)
  Ball {
    position: ball.position.minus(away).plus(clear),
    velocity: ball.velocity.plus(away.scaled(speed_in * (100 + bounce_percent) / 100, distance)),
  }
}

// If a marble here would overlap a wall, returns the vector to it from the nearest point of wall.
fn overlapped_wall(maze: Maze, point: Vector) -> Vector? {
  // A marble is smaller than a cell, so it's within this cell and the three to its south and east.
  Cell { row, column } = cell_at(point.minus(Vector { x: marble_radius, y: marble_radius }))
  var nearest: Vector? = none
  nearest = nearer_wall(maze, point, Cell { row, column }, nearest)
  nearest = nearer_wall(maze, point, Cell { row, column: column + 1 }, nearest)
  nearest = nearer_wall(maze, point, Cell { row: row + 1, column }, nearest)
  nearer_wall(maze, point, Cell { row: row + 1, column: column + 1 }, nearest)
}

fn nearer_wall(maze: Maze, point: Vector, cell: Cell, nearest: Vector?) -> Vector? {
  if maze.tile(cell) != :wall { return nearest }
  away = Vector { x: past_span(point.x, cell.column), y: past_span(point.y, cell.row) }
  limit = if nearest is some(other) { other.dot(other) } else { marble_radius * marble_radius }
  if away.dot(away) < limit { away } else { nearest }
}

// Returns how far a coordinate is past a row's or a column's edge, or 0 if it's between the edges.
fn past_span(coordinate: Int, index: Int) -> Int {
  coordinate - coordinate.clamp(index * cell_size, (index + 1) * cell_size)
}

// Returns the nearest hole in the point's own cell or the eight around it.
pub fn nearest_hole(maze: Maze, point: Vector) -> Approach? {
  here = cell_at(point)
  var nearest: Approach? = none
  for row in here.row - 1..=here.row + 1 {
    for column in here.column - 1..=here.column + 1 {
      hole = Cell { row, column }
      if maze.tile(hole) != :hole { continue }
      gap = point.minus(center_of(hole)).length() - hole_radius
      if nearest is some(other) and other.gap <= gap { continue }
      nearest = Approach { hole, gap }
    }
  }

  nearest
}

// Returns the hole that a marble here would fall into. However fast it's going, it can't skip one.
pub fn hole_under(maze: Maze, point: Vector) -> Cell? {
  cell = cell_at(point)
  offset = point.minus(center_of(cell))
  if maze.tile(cell) == :hole and offset.dot(offset) < hole_radius * hole_radius {
    cell
  } else {
    none
  }
}
