// Finds the shortest way from the goals back to the earliest point of a solution that tilts can
// reach. A *point* is where the marbles are before one of the solution's moves.
//
// The solution leads from each point to the next, so every point after one that can be reached can
// be reached too. That lets a binary search find the earliest.
part proofs/way_back

import ./grid { Arrangement, Grid, Tilt }
import ./maze { Maze }
import ./memory { Room }
import ./planner
import ./search { Move, Outcome, Request, end_after, is_way, move_bytes }
import ./stops

// The point is given by its move's position in the plan.
pub type WayBack = found(point: Size, moves: List<Move>) | no_way | gave_up

// Where these tilts leave the marbles, or none if one is lost.
spec fn end_from(grid: Grid, start: Arrangement, tilts: [Tilt]) -> Arrangement? {
  tilt = tilts.last() else return start
  grid.after(try end_from(grid, start, tilts[..tilts.size - 1]), tilt)
}

// No sequence of this many tilts or fewer leads from the goals to the point.
spec fn is_beyond(grid: Grid, goals: Arrangement, point: Arrangement, count: Int) -> Bool {
  every tilts: List<Tilt> { tilts.size > count or end_from(grid, goals, tilts) != point }
}

// No tilts lead to the points from `first` up to `end`. The prover's lists hold at most 2^48 items,
// so this is about the sequences that leave room for the plan after them.
spec fn are_out_of_reach(
  grid: Grid,
  goals: Arrangement,
  plan: [Move],
  first: Int,
  end: Int,
) -> Bool {
  every point, move in plan {
    if first <= point < end { is_beyond(grid, goals, move.from, (1 << 48) - plan.size) }
  }
}

spec fn is_shortest(grid: Grid, goals: Arrangement, way: [Move], point: Arrangement) -> Bool {
  is_way(grid, Set(), goals, way, point) and is_beyond(grid, goals, point, way.size - 1)
}

// From `first` on, no point can be reached, or none before the one that's found.
spec fn WayBack.is_right(self, grid: Grid, goals: Arrangement, plan: [Move], first: Int) -> Bool {
  match self {
    :found(point, way) => point < plan.size
      and are_out_of_reach(grid, goals, plan, first, point)
      and is_shortest(grid, goals, way, plan[point].from)
    :no_way => are_out_of_reach(grid, goals, plan, first, plan.size)
    :gave_up => true
  }
}

pub fn find(
  maze: Maze,
  grid: Grid,
  plan: [Move],
  edit room: Room,
  max_arrangements: Int?,
) -> WayBack {
  require every i in 1..plan.size {
    grid.after(plan[i - 1].from, plan[i - 1].tilt) == plan[i].from
  }

  claim if succeeds and result is :gave_up and planner.never_uses_shapes(maze, max_arrangements) {
    max_arrangements is not none
  }

  // The start is only left out if `why_hopeless` shows that no tilts lead there.
  claim if succeeds and planner.never_uses_shapes(maze, max_arrangements) {
    is_hopeless = stops.why_hopeless(maze.with_ends(maze.goals(), maze.starts())) is not none
    result.is_right(grid, grid.pack(maze.goals()), plan, if is_hopeless { 1 } else { 0 })
  }

  goals = grid.pack(maze.goals())

  // Tilts lead to every later point, but the start may be where none could stop the marbles.
  backward = maze.with_ends(starts: maze.goals(), goals: maze.starts())
  first = Int(stops.why_hopeless(backward) is not none)

  // No point before `low` can be reached, and `way` leads to `high`, which is the goals at first.
  var low = first, high = plan.size, way = List<Move>()

  // The earliest comes first. A later one may be farther off, and past a limit that it's within.
  var point = first
  while low < high {
    invariant 0 <= high <= plan.size and 0 <= low and (low >= high or low <= point < high)
    invariant if planner.never_uses_shapes(maze, max_arrangements) {
      are_out_of_reach(grid, goals, plan, first, low)
        and (high == plan.size or is_shortest(grid, goals, way, plan[high].from))
    }

    // No move is banned, even if it failed on the board on the way to the solution.
    request = Request { start: goals, goal: plan[point].from, max_arrangements }
    (outcome, _) = room.beside(move_bytes * way.size, (edit rest) => {
      planner.find_plan(backward, grid, request, edit rest)
    })

    proof if planner.never_uses_shapes(maze, max_arrangements) {
      outcome_is_right(grid, request, outcome)
      if outcome is :no_path { earlier_are_out_of_reach(grid, goals, plan, point) }
    }

    match take outcome {
      :found(moves) => (high, way) = (point, moves)
      :no_path => low = point + 1
      :gave_up => return :gave_up
    }

    point = (low + high) / 2
  }

  if high == plan.size { :no_way } else { :found(high, way) }
}
