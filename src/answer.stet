// What the program has to say about a maze.
import ./board { Board }
import ./flight { Setback }
import ./maze { Maze }
import ./memory { Megabytes, OutOfMemory }
import ./pilot { Hardware }
import ./replay { Rejection, Replay }
import ./search { Effort, Move }
import ./stops { LooseGoal }
import ./timer { Step, Stray }

// A plan, the run that carried it out, and the board that it left before any command was rounded.
pub data Solution {
  plan: List<Move>,
  replay: Replay,
  unrounded_end: Board,
  stray: Stray? = none,  // where rounding first took it off its plan
}

pub fn Solution.bytes_held(self) -> Int { search.move_bytes * @plan.size + @replay.bytes_held() }

pub type Verdict =
  | solved(Solution)
  | hopeless(List<LooseGoal>)  // No tilt could end in the goals.
  | unsolvable                 // The grid allows no plan at all.
  | unflyable                  // Every plan has a move that failed on the board.
  | spoiled(Step, Rejection)   // The solution failed once it was rounded up to this step.
  | gave_up                    // The search reached its limit on arrangements.
  | out_of_memory(Megabytes)   // Going on might have taken more than this.

// The effort is that of the last search, if there was one and memory didn't run out.
pub data Answer { verdict: Verdict, effort: Effort? = none, setbacks: List<Setback> = [] }

// A solution is a run of this maze, with these motors.
pub spec fn Answer.is_about(self, maze: Maze, hardware: Hardware) -> Bool {
  if @verdict is :solved(solution) { solution.replay.is_of(maze, hardware.motor_speed) }
}

// This covers its ban, and its line in the report.
pub const bytes_per_setback = 500

pub fn ran_out(failure: OutOfMemory, take setbacks: List<Setback>) -> Answer {
  Answer { verdict: :out_of_memory(failure.limit), setbacks }
}
