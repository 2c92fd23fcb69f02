// Chooses between the two searches for a plan. The search by shapes is far quicker where it suits
// the maze, and the compact search can answer any request.
import ./grid { Grid }
import ./maze { Maze }
import ./memory { Room }
import ./search { Effort, Outcome, Request }
import ./shape_search

// These are the searches whose answers are proved: those with a limit on arrangements, and those
// for one or two marbles. It doesn't use the code's own threshold, so that lowering that would fail
// a proof, and not shrink what's claimed.
pub spec fn never_uses_shapes(maze: Maze, max_arrangements: Int?) -> Bool {
  max_arrangements is not none or maze.marbles.size <= 2
}

// Only the search that visits each arrangement can ban a move from one, or stop at a count of them.
pub fn find_plan(
  maze: Maze,
  grid: Grid,
  request: Request,
  edit room: Room,
  trusted_size: Int = shape_search.usual_trusted_size,
) -> (Outcome, Effort) {
  claim if never_uses_shapes(maze, request.max_arrangements) or not request.banned.is_empty() {
    if succeeds { result.0.is_right(grid, request) }
  }

  if request.banned.is_empty() and request.max_arrangements is none {
    if search_by_turns(maze, grid, request, edit room, trusted_size) is some(result) {
      return result
    }
  }

  search_compactly(grid, request, edit room)
}

fn search_compactly(grid: Grid, request: Request, edit room: Room) -> (Outcome, Effort) {
  (outcome, effort) = search.shortest_path(grid, request, room.for_search())
  room.note_compact_search(effort.bytes)
  (outcome, effort)
}

const growth_per_turn = 4

// Marbles may only begin to trade places far from the start. So if shapes don't pay off, the
// compact search gets a turn, and if that finds enough arrangements, more shapes are trusted.
// Returns none if no number of shapes would suit the maze.
fn search_by_turns(
  maze: Maze,
  grid: Grid,
  request: Request,
  edit room: Room,
  first_size: Int,
) -> (Outcome, Effort)? {
  claim if maze.marbles.size <= 2 { succeeds and result is none }

  goal = grid.unpack(request.goal)
  var trusted_size = first_size
  loop {
    if shape_search.shortest_path(maze, grid, goal, edit room, trusted_size) is some(result) {
      return result
    }

    if not shape_search.could_suit(maze) { return none }
    trusted_size *= growth_per_turn
    turn = Request {
      start: request.start,
      goal: request.goal,
      max_arrangements: shape_search.min_arrangements_per_node * trusted_size,
    }

    (outcome, effort) = search_compactly(grid, turn, edit room)
    if outcome is not :gave_up { return (outcome, effort) }
  }
}
