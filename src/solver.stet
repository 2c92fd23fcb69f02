// Puts the search and the simulation together. A plan that the grid allows may still fail on the
// board, and then the move that failed is banned and the search starts again.
import ./answer { Answer, Solution, Verdict, bytes_per_setback, ran_out }
import ./flight { Setback, failed_openings, fly }
import ./grid { Grid }
import ./maze { Maze }
import ./memory { OutOfMemory, Room }
import ./pilot { Hardware }
import ./planner { find_plan, never_uses_shapes }
import ./replay { Replay }
import ./search { Move, Outcome, Request }
import ./stops

// The request to take a maze's marbles from their starts to their goals, with no move banned.
fn request_for(maze: Maze, grid: Grid, max_arrangements: Int?) -> Request {
  claim result.start == grid.pack(maze.starts()) and result.goal == grid.pack(maze.goals())
  claim result.banned.is_empty() and result.max_arrangements == max_arrangements

  Request { start: grid.pack(maze.starts()), goal: grid.pack(maze.goals()), max_arrangements }
}

pub fn solve(
  maze: Maze,
  hardware: Hardware,
  edit room: Room,
  max_arrangements: Int? = none,
) -> Answer {
  claim if succeeds { result.is_about(maze, hardware) }
  claim if succeeds {
    (result.verdict is :hopeless(_)) == (stops.why_hopeless(maze) is not none)
  }

  // No sequence of tilts solves a maze that the compact search calls unsolvable.
  claim if succeeds
      and result.verdict is :unsolvable
      and never_uses_shapes(maze, max_arrangements) {
    if Grid.new(maze) returns grid {
      Outcome.no_path.is_right(grid, request_for(maze, grid, max_arrangements))
    }
  }

  grid = Grid.new(maze)
  if stops.why_hopeless(maze) is some(loose) { return Answer { verdict: :hopeless(loose) } }
  request = request_for(maze, grid, max_arrangements)
  try_plans(
    maze,
    grid,
    hardware,
    request,
    edit room,
    (plan, rest) => fly(maze, grid, hardware, plan, rest),
  )
}

// Each plan that fails bans a move that the next can't use, so this ends.
fn try_plans(
  maze: Maze,
  grid: Grid,
  hardware: Hardware,
  take request: Request,
  edit room: Room,
  attempt: fn([Move], Room) -> Replay fails Setback | OutOfMemory,
) -> Answer {
  // A maze is only unsolvable if the first search, which bans no more moves, finds no path.
  claim if result.verdict is :unsolvable {
    any find_plan(searched, _, asked, _, _) returned (:no_path, _) {
      searched == maze and identical(asked, request)
    }
  }

  claim if result.verdict is :unsolvable and never_uses_shapes(maze, request.max_arrangements) {
    Outcome.no_path.is_right(grid, request)
  }

  var setbacks = List<Setback>()
  spec first = request
  loop {
    // A move is only banned after a setback.
    invariant if setbacks.is_empty() { identical(request, first) }

    listed = bytes_per_setback * setbacks.size
    (outcome, effort) = room.beside(listed, (edit rest) => {
      find_plan(maze, grid, request, edit rest)
    }) catch e {
      return ran_out(e, setbacks)
    }

    verdict: Verdict = match outcome {
      :no_path => if setbacks.is_empty() { :unsolvable } else { :unflyable }
      :gave_up => :gave_up
      :found(plan) => {
        replay = attempt(plan, room.less(listed)) catch failure {
          setback = match failure {
            Setback(setback) => setback
            OutOfMemory(e) => return ran_out(e, setbacks)
          }

          request.banned.add(setback.move)
          setbacks.push(setback)

          // The other first moves may fail too, and it's far quicker to try them than to search.
          if setback.number == 1 {
            for other in failed_openings(maze, grid, hardware) {
              if request.banned.add(other.move) { setbacks.push(other) }
            }
          }

          continue
        }

        :solved(Solution { plan, unrounded_end: replay.end, replay })
      }
    }

    return Answer { verdict, effort, setbacks }
  }
}
