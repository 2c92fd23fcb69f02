// Puts the search and the simulation together. A plan that the grid allows may still fail on the
// board, and then the move that failed is banned and the search starts again.
import ./board { Board }
import ./flight { Setback, failed_openings, fly }
import ./grid { Grid }
import ./maze { Maze }
import ./memory { Megabytes, OutOfMemory, Room }
import ./motors { level }
import ./pilot { Hardware }
import ./planner { find_plan, never_uses_shapes }
import ./replay { Rejection, Replay }
import ./search { Effort, Move, Outcome, Request }
import ./stops { LooseGoal }
import ./timer { Step, Stray }

// A plan, the run that carried it out, and the board that it left before any command was rounded.
pub data Solution {
  plan: List<Move>,
  replay: Replay,
  unrounded_end: Board,
  stray: Stray? = none,  // where rounding first took it off its plan
}

pub fn Solution.bytes_held(self) -> Int { search.move_bytes * @plan.size + @replay.bytes_held() }

pub type Verdict =
  | solved(Solution)
  | hopeless(List<LooseGoal>)  // No tilt could end in the goals.
  | unsolvable                 // The grid allows no plan at all.
  | unflyable                  // Every plan has a move that failed on the board.
  | spoiled(Step, Rejection)   // The solution failed once it was rounded up to this step.
  | gave_up                    // The search reached its limit on arrangements.
  | out_of_memory(Megabytes)   // Going on might have taken more than this.

// The effort is that of the last search, if there was one and memory didn't run out.
pub data Answer { verdict: Verdict, effort: Effort? = none, setbacks: List<Setback> = [] }

// A solution is a run of this maze, with these motors.
pub spec fn Answer.is_about(self, maze: Maze, hardware: Hardware) -> Bool {
  if @verdict is :solved(solution) { solution.replay.is_of(maze, hardware.motor_speed) }
}

// An answer that isn't a solution stays just as it is. A solution's commands are rounded up, or
// else the answer says why they couldn't be.
pub spec fn Answer.is_rounding_of(self, unrounded: Answer, step: Step) -> Bool {
  :solved(flown) = unrounded.verdict else return identical(self, unrounded)
  :solved(solution) = @verdict else return @verdict is :spoiled(_, _) | :out_of_memory(_)
  solution.is_rounding_of(flown, step)
}

pub spec fn Solution.is_rounding_of(self, flown: Solution, step: Step) -> Bool {
  @plan == flown.plan
    and identical(@replay.start, flown.replay.start)
    and timer.can_keep(@replay.commands, step)
    and timer.are_lengthened(@replay.commands, flown.replay.commands, step)
    and (@stray is none) == tilts_end_alike(@replay, flown.replay)
}

spec fn tilts_end_alike(one: Replay, other: Replay) -> Bool {
  every i, command in one.commands {
    command.target == level or one.scenes[i].cells == other.scenes[i].cells
  }
}

// The request to take a maze's marbles from their starts to their goals, with no move banned.
fn request_for(maze: Maze, grid: Grid, max_arrangements: Int?) -> Request {
  claim result.start == grid.pack(maze.starts()) and result.goal == grid.pack(maze.goals())
  claim result.banned.is_empty() and result.max_arrangements == max_arrangements

  Request { start: grid.pack(maze.starts()), goal: grid.pack(maze.goals()), max_arrangements }
}

pub fn solve(
  maze: Maze,
  hardware: Hardware,
  edit room: Room,
  max_arrangements: Int? = none,
) -> Answer {
  claim if succeeds { result.is_about(maze, hardware) }
  claim if succeeds {
    (result.verdict is :hopeless(_)) == (stops.why_hopeless(maze) is not none)
  }

  // No sequence of tilts solves a maze that the compact search calls unsolvable.
  claim if succeeds
      and result.verdict is :unsolvable
      and never_uses_shapes(maze, max_arrangements) {
    if Grid.new(maze) returns grid {
      Outcome.no_path.is_right(grid, request_for(maze, grid, max_arrangements))
    }
  }

  grid = Grid.new(maze)
  if stops.why_hopeless(maze) is some(loose) { return Answer { verdict: :hopeless(loose) } }
  request = request_for(maze, grid, max_arrangements)
  try_plans(
    maze,
    grid,
    hardware,
    request,
    edit room,
    (plan, rest) => fly(maze, grid, hardware, plan, rest),
  )
}

// This covers its ban, and its line in the report.
const bytes_per_setback = 500

// Each plan that fails bans a move that the next can't use, so this ends.
fn try_plans(
  maze: Maze,
  grid: Grid,
  hardware: Hardware,
  take request: Request,
  edit room: Room,
  attempt: fn([Move], Room) -> Replay fails Setback | OutOfMemory,
) -> Answer {
  // A maze is only unsolvable if the first search, which bans no more moves, finds no path.
  claim if result.verdict is :unsolvable {
    any find_plan(searched, _, asked, _, _) returned (:no_path, _) {
      searched == maze and identical(asked, request)
    }
  }

  claim if result.verdict is :unsolvable and never_uses_shapes(maze, request.max_arrangements) {
    Outcome.no_path.is_right(grid, request)
  }

  var setbacks = List<Setback>()
  spec first = request
  loop {
    // A move is only banned after a setback.
    invariant if setbacks.is_empty() { identical(request, first) }

    listed = bytes_per_setback * setbacks.size
    (outcome, effort) = room.beside(listed, (edit rest) => {
      find_plan(maze, grid, request, edit rest)
    }) catch e {
      return ran_out(e, setbacks)
    }

    verdict: Verdict = match outcome {
      :no_path => if setbacks.is_empty() { :unsolvable } else { :unflyable }
      :gave_up => :gave_up
      :found(plan) => {
        replay = attempt(plan, room.less(listed)) catch failure {
          setback = match failure {
            Setback(setback) => setback
            OutOfMemory(e) => return ran_out(e, setbacks)
          }

          request.banned.add(setback.move)
          setbacks.push(setback)

          // The other first moves may fail too, and it's far quicker to try them than to search.
          if setback.number == 1 {
            for other in failed_openings(maze, grid, hardware) {
              if request.banned.add(other.move) { setbacks.push(other) }
            }
          }

          continue
        }

        :solved(Solution { plan, unrounded_end: replay.end, replay })
      }
    }

    return Answer { verdict, effort, setbacks }
  }
}

fn ran_out(failure: OutOfMemory, take setbacks: List<Setback>) -> Answer {
  Answer { verdict: :out_of_memory(failure.limit), setbacks }
}

// Returns the answer for a timer that counts in steps. No other plan is tried if rounding spoils
// this one, since the tilts have to stay the same.
pub fn Answer.in_steps(take self, step: Step, room: Room) -> Answer {
  claim result.is_rounding_of(self, step)

  Answer { verdict, effort, setbacks } = take self
  match take verdict {
    :solved(solution) => {
      rounded = solution.in_steps(
        step,
        room.less(bytes_per_setback * setbacks.size),
      ) catch failure {
        return match failure {
          Rejection(why) => Answer { verdict: :spoiled(step, why), effort, setbacks }
          OutOfMemory(e) => ran_out(e, setbacks)
        }
      }

      Answer { verdict: :solved(rounded), effort, setbacks }
    }
    unsolved => Answer { verdict: unsolved, effort, setbacks }
  }
}

fn Solution.in_steps(take self, step: Step, room: Room) -> Solution {
  claim if succeeds { result.is_rounding_of(self, step) }

  Solution { plan, replay, unrounded_end, .. } = take self
  start = copy replay.start
  cells = replay.scenes.map(scene => copy scene.cells)
  rounded = timer.replay_in_steps(replay, start, step, room)
  stray = timer.first_stray(rounded, cells, step)
  Solution { plan, replay: rounded, unrounded_end, stray }
}
