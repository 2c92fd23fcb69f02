// Finds the shortest way from the goals back to the earliest point of a solution that tilts can
// reach. A *point* is where the marbles are before one of the solution's moves.
//
// The solution leads from each point to the next, so every point after one that can be reached can
// be reached too. That lets a binary search find the earliest.
import ./grid { Arrangement, Grid }
import ./maze { Maze }
import ./memory { Room }
import ./search { Move, Request, move_bytes }
import ./solver
import ./stops

// The point is given by its move's position in the plan.
pub type WayBack = found(point: Size, moves: List<Move>) | no_way | gave_up

// No move is banned, even if it failed on the board on the way to the solution.
fn request_for(maze: Maze, grid: Grid, point: Arrangement, max_arrangements: Int?) -> Request {
  claim result.start == grid.pack(maze.goals()) and result.goal == point
  claim result.banned.is_empty() and result.max_arrangements == max_arrangements

  Request { start: grid.pack(maze.goals()), goal: point, max_arrangements }
}

pub fn find(maze: Maze, grid: Grid, plan: [Move], room: Room, max_arrangements: Int?) -> WayBack {
  // Tilts lead to every later point, but the start may be where none could stop the marbles.
  backward = maze.with_ends(starts: maze.goals(), goals: maze.starts())
  first = Int(stops.why_hopeless(backward) is not none)

  // No point before `low` can be reached, and `way` leads to `high`, which is the goals at first.
  var low = first, high = plan.size, way = List<Move>()

  // The earliest comes first. A later one may be farther off, and past a limit that it's within.
  var point = first
  while low < high {
    request = request_for(maze, grid, plan[point].from, max_arrangements)
    (outcome, _) = solver.find_plan(backward, grid, request, room.less(move_bytes * way.size))
    match take outcome {
      :found(moves) => (high, way) = (point, moves)
      :no_path => low = point + 1
      :gave_up => return :gave_up
    }

    point = (low + high) / 2
  }

  if high == plan.size { :no_way } else { :found(high, way) }
}
