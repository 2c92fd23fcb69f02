// Slow and obvious versions of the fast code, for tests to compare it with.
import ./geometry { cell_at, cell_size, marble_radius }
import ./grid { Tilt }
import ./maze { Cell, Maze }
import ./motors { Command }
import ./order { Order }
import ./pilot { Pilot, Style }
import ./vector { Vector }

pub fn next_cell(cell: Cell, tilt: Tilt) -> Cell {
  Cell { row, column } = cell
  match tilt {
    :north => Cell { row: row - 1, column }
    :east => Cell { row, column: column + 1 }
    :south => Cell { row: row + 1, column }
    :west => Cell { row, column: column - 1 }
  }
}

// Moves any marble that can move by one cell, until none can. Returns none if a marble is lost.
pub fn after_tilt(maze: Maze, cells: [Cell], tilt: Tilt) -> List<Cell>? {
  var places = copy cells, has_moved = true
  while has_moved {
    has_moved = false
    for marble in 0..places.size {
      next = next_cell(places[marble], tilt)
      if maze.tile(next) == :hole { return none }
      if maze.tile(next) == :wall or places.has(next) { continue }
      places[marble] = next
      has_moved = true
    }
  }

  places
}

// A tilt, and where the marbles are before it.
pub type Ban = (List<Cell>, Tilt)

// Returns the fewest tilts that reach each arrangement, without any move that's banned.
pub fn distances(maze: Maze, bans: Set<Ban> = Set()) -> Map<List<Cell>, Int> {
  distances_from(maze, maze.starts(), bans)
}

pub fn distances_from(
  maze: Maze,
  start: List<Cell>,
  bans: Set<Ban> = Set(),
) -> Map<List<Cell>, Int> {
  var found = Map.of_pairs([(start, 0)]), queue = Deque<(List<Cell>, Int)>()
  queue.push_back((start, 0))
  while queue.pop_front() is some((cells, distance)) {
    for tilt in Tilt.all {
      next = after_tilt(maze, cells, tilt) else continue
      if found.has(next) or bans.has((cells, tilt)) { continue }
      found[next] = distance + 1
      queue.push_back((next, distance + 1))
    }
  }

  found
}

// Returns every order that can be made from the first ones, by composing them with the generators.
pub fn closure(first: [Order], generators: [Order]) -> Set<Order> {
  var found = Set.of(first), waiting = copy first
  while waiting.pop() is some(known) {
    for generator in generators {
      next = order.compose(known, generator)
      if found.add(next) { waiting.push(next) }
    }
  }

  found
}

// Returns whether a marble that went from one point to another ends clear of the walls, and there's
// no wall in any cell of the rectangle between the points.
pub fn misses_walls(maze: Maze, from: Vector, to: Vector) -> Bool {
  (first, last) = (cell_at(from), cell_at(to))
  for row in min(first.row, last.row) - 1..=max(first.row, last.row) + 1 {
    for column in min(first.column, last.column) - 1..=max(first.column, last.column) + 1 {
      if maze.tile(Cell { row, column }) != :wall { continue }
      is_between = min(first.row, last.row) <= row <= max(first.row, last.row)
        and min(first.column, last.column) <= column <= max(first.column, last.column)
      across = to.x - to.x.clamp(column * cell_size, (column + 1) * cell_size)
      down = to.y - to.y.clamp(row * cell_size, (row + 1) * cell_size)
      if is_between or across * across + down * down < marble_radius * marble_radius {
        return false
      }
    }
  }

  true
}

// Makes a move in the quickest style that works, and checks it before going on. Returns the pilot
// after it, and the style.
pub fn make_move(
  pilot: Pilot,
  tilt: Tilt,
  planned: [Cell],
  first: Style = :swing,
) -> (Pilot, Style) {
  (moved, style) = pilot.tried(tilt, planned, first)
  _ = moved.leveled(planned) catch fault {
    slower = Style.all.get(Int(style) + 1) else fail fault
    return make_move(pilot, tilt, planned, slower)
  }

  (moved, style)
}

// Lengthens each command a tick at a time.
pub fn rounded_up(commands: [Command], step: Int) -> List<Command> {
  commands.map(command => {
    var ticks = command.ticks
    while ticks % step != 0 { ticks += 1 }
    Command { ..command, ticks }
  })
}
