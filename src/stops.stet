// A tilt leaves each marble against a wall or another marble. So unless some tilt has something to
// stop a marble in every goal, a maze can be refused without a search.
import ./grid { Tilt, cell_toward }
import ./maze { Cell, Maze }

// The first marble, by its index, that a tilt wouldn't stop in its goal.
pub data LooseGoal { tilt: Tilt, marble: Int }

// Returns a loose goal for each of the four tilts, or none if the maze is worth a search.
pub fn why_hopeless(maze: Maze) -> List<LooseGoal>? {
  claim (result is none)
    == (maze.starts() == maze.goals() or any tilt: Tilt { is_at_rest(maze, maze.goals(), tilt) })

  // It never refuses a maze that some sequence of tilts solves.
  claim every tilts: List<Tilt>, patience: Size {
    if result is not none { after_all(maze, tilts, patience) != maze.goals() }
  }

  goals = maze.goals()
  if maze.starts() == goals { return none }
  var loose = List<LooseGoal>()
  for tried, tilt in Tilt.all {
    invariant every earlier: Tilt {
      if Int(earlier) < tried { not is_at_rest(maze, goals, earlier) }
    }

    marble = try goals.find_where(goal => not is_stopped(maze, goals, goal, tilt))
    loose.push(LooseGoal { tilt, marble })
  }

  loose
}

// A hole stops nothing.
fn is_stopped(maze: Maze, goals: [Cell], goal: Cell, tilt: Tilt) -> Bool {
  next = cell_toward(goal, tilt)
  maze.tile(next) == :wall or goals.has(next)
}

// The claims don't use `cell_toward`, so that a slip there can't change them too.
fn ahead(cell: Cell, tilt: Tilt) -> Cell {
  match tilt {
    :north => Cell { row: cell.row - 1, column: cell.column }
    :east => Cell { row: cell.row, column: cell.column + 1 }
    :south => Cell { row: cell.row + 1, column: cell.column }
    :west => Cell { row: cell.row, column: cell.column - 1 }
  }
}

spec fn can_roll(maze: Maze, cells: [Cell], cell: Cell, tilt: Tilt) -> Bool {
  maze.tile(ahead(cell, tilt)) != :wall and not cells.has(ahead(cell, tilt))
}

spec fn is_at_rest(maze: Maze, cells: [Cell], tilt: Tilt) -> Bool {
  every cell in cells { not can_roll(maze, cells, cell, tilt) }
}

// Moves a marble by one cell at a time, until none can move. Returns none if one is lost, or if
// that takes more steps than `patience`.
spec fn rolled(maze: Maze, cells: [Cell], tilt: Tilt, patience: Int) -> [Cell]? {
  claim if result is some(last) { is_at_rest(maze, last, tilt) }

  marble = cells.find_where(cell => can_roll(maze, cells, cell, tilt)) else return cells
  next = ahead(cells[marble], tilt)
  if patience <= 0 or maze.tile(next) == :hole { return none }
  rolled(maze, cells[..marble] + [next] + cells[marble + 1..], tilt, patience - 1)
}

spec fn after_all(maze: Maze, tilts: [Tilt], patience: Int) -> [Cell]? {
  tilt = tilts.last() else return maze.starts()
  rolled(maze, try after_all(maze, tilts[..tilts.size - 1], patience), tilt, patience)
}
