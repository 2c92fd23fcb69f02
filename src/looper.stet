// Makes a lap out of a solution: back from the goals to one of its points, and on to the goals
// again. Unlike the solver, it tries only one plan.
import ./answer { Solution }
import ./flight { Setback, fly_legs, planned_cells }
import ./grid { Grid }
import ./lap { Lap, WentWrong }
import ./maze { Cell }
import ./memory { Megabytes, OutOfMemory, Room }
import ./motors { Command, level }
import ./pilot { Hardware }
import ./replay { Rejection }
import ./search { Move }
import ./timer { Step }
import ./way_back

// In ticks.
pub type Pause = Int where 500 <= it <= 60_000

// The lap takes up the solution at its tilt `from_tilt`, which counts from 1.
pub data Loop { lap: Lap, tilts_back: Int, from_tilt: Int }

pub type Verdict =
  | looped(Loop)
  | no_way_back
  | went_wrong(lap: Int)
  | gave_up                   // A search reached its limit on arrangements.
  | out_of_memory(Megabytes)  // Going on might have taken more than this.

// A lap begins on the very board that the solution left.
pub spec fn Verdict.follows(self, solution: Solution) -> Bool {
  if self is :looped(found) { identical(found.lap.first.start, solution.replay.end) }
}

// Each of a lap's commands lasts a whole number of steps.
pub spec fn Verdict.is_in_steps(self, step: Step) -> Bool {
  if self is :looped(found) { timer.can_keep(found.lap.first.commands, step) }
}

// The room is the one that the solution was searched for in, and has to hold the solution too.
pub fn find_loop(
  solution: Solution,
  hardware: Hardware,
  pause: Pause,
  room: Room,
  max_arrangements: Int? = none,
  step: Step = 1,
) -> Verdict {
  claim result.follows(solution) and result.is_in_steps(step)
  claim if result is :no_way_back {
    any way_back.find(maze, _, plan, _, _) returned :no_way {
      maze == solution.replay.end.maze and plan == solution.plan
    }
  }

  try_loop(solution, hardware, pause, room, max_arrangements, step) catch failure {
    match failure {
      Setback(_) | Rejection(_) => :went_wrong(1)
      WentWrong(wrong) => :went_wrong(wrong.lap)
      OutOfMemory(e) => :out_of_memory(e.limit)
    }
  }
}

fn try_loop(
  solution: Solution,
  hardware: Hardware,
  pause: Pause,
  room: Room,
  max_arrangements: Int?,
  step: Step,
) -> Verdict {
  board = solution.replay.end
  grid = Grid.new(board.maze) catch _ { panic("a maze that was solved has a grid") }
  var rest = room.less(solution.bytes_held())
  match way_back.find(board.maze, grid, solution.plan, edit rest, max_arrangements) {
    :no_way => :no_way_back
    :gave_up => :gave_up
    :found(point, back) => {
      onward = solution.plan[point..]
      spare = rest.less(lap.bytes_to_check(board.maze, back.size + onward.size))

      // The commands are chosen as if nothing were rounded, so that the step only lengthens them.
      flown = fly_legs(solution.unrounded_end, grid, hardware, [back[..], onward], pause, spare)
      first = timer.replay_in_steps(flown, board, step, spare)
      planned = cells_by_command(grid, back + onward, first.commands)
      :looped(Loop {
        lap: Lap.checked(first, planned),
        tilts_back: back.size,
        from_tilt: point + 1,
      })
    }
  }
}

// Each move has one command that tilts the board. A leveling gets no cells.
fn cells_by_command(grid: Grid, moves: [Move], commands: [Command]) -> List<List<Cell>> {
  var planned = List<List<Cell>>(), made = 0
  for command in commands {
    if command.target == level {
      planned.push([])
    } else {
      planned.push(planned_cells(grid, moves[made]))
      made += 1
    }
  }

  planned
}
