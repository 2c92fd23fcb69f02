// Turns the solver's answer into the one for --step. The solver itself knows nothing of steps.
import ./answer { Answer, Solution, bytes_per_setback, ran_out }
import ./memory { OutOfMemory, Room }
import ./motors { level }
import ./replay { Rejection, Replay }
import ./timer { Step }

// An answer that isn't a solution stays just as it is. A solution's commands are rounded up, or
// else the answer says why they couldn't be.
pub spec fn is_rounding_of(answer: Answer, unrounded: Answer, step: Step) -> Bool {
  :solved(flown) = unrounded.verdict else return identical(answer, unrounded)
  :solved(solution) =
    answer.verdict else return answer.verdict is :spoiled(_, _) | :out_of_memory(_)
  is_lengthened(solution, flown, step)
}

spec fn is_lengthened(solution: Solution, flown: Solution, step: Step) -> Bool {
  solution.plan == flown.plan
    and identical(solution.replay.start, flown.replay.start)
    and timer.can_keep(solution.replay.commands, step)
    and timer.are_lengthened(solution.replay.commands, flown.replay.commands, step)
    and (solution.stray is none) == tilts_end_alike(solution.replay, flown.replay)
}

spec fn tilts_end_alike(one: Replay, other: Replay) -> Bool {
  every i, command in one.commands {
    command.target == level or one.scenes[i].cells == other.scenes[i].cells
  }
}

// Returns the answer for a timer that counts in steps. No other plan is tried if rounding spoils
// this one, since the tilts have to stay the same.
pub fn in_steps(take unrounded: Answer, step: Step, room: Room) -> Answer {
  claim is_rounding_of(result, unrounded, step)

  Answer { verdict, effort, setbacks } = take unrounded
  match take verdict {
    :solved(solution) => {
      listed = bytes_per_setback * setbacks.size
      rounded = lengthened(solution, step, room.less(listed)) catch failure {
        return match failure {
          Rejection(why) => Answer { verdict: :spoiled(step, why), effort, setbacks }
          OutOfMemory(e) => ran_out(e, setbacks)
        }
      }

      Answer { verdict: :solved(rounded), effort, setbacks }
    }
    unsolved => Answer { verdict: unsolved, effort, setbacks }
  }
}

fn lengthened(take flown: Solution, step: Step, room: Room) -> Solution {
  claim if succeeds { is_lengthened(result, flown, step) }

  Solution { plan, replay, unrounded_end, .. } = take flown
  start = copy replay.start
  cells = replay.scenes.map(scene => copy scene.cells)
  rounded = timer.replay_in_steps(replay, start, step, room)
  stray = timer.first_stray(rounded, cells, step)
  Solution { plan, replay: rounded, unrounded_end, stray }
}
