// tilt [OPTIONS] [FILE]
//
// Reads a maze, solves it, and prints a replay of the solution, and of a lap if it's asked to.
import cli
import cores
import io
import system
import ./answer { Verdict }
import ./looper { Pause }
import ./maze { Maze, Parser }
import ./memory { Megabytes, Room }
import ./motors { MotorSpeed, degree, max_slope }
import ./pilot { Hardware }
import ./report { Report }
import ./rounding
import ./sensors { Delay }
import ./solver
import ./timer { Step }

type Degrees = Int where 1 <= it <= max_slope / degree
type Limit = Int where it >= 1

// Finds the tilts that roll every marble of a maze to its goal, and checks them by simulation.
data Options {
  file: cli.File?,  // the maze's drawing, or standard input if it's left out
  tilt: Degrees = 8,  // the angle of a full tilt
  motor_speed: MotorSpeed = 10,  // how many degrees a motor turns in a second
  sensor_delay: Delay = 80,  // how many milliseconds late a position arrives
  max_arrangements: Limit?,  // give up once the search has visited more than this
  max_memory: Megabytes = 4000,  // give up rather than take more millions of bytes than this
  step: Step = 1,  // round each command's length up to a multiple of this many milliseconds
  draw: Bool,  // draw the maze after each tilt
  loops: Bool,  // also find a lap that can be repeated after the solution
  pause: Pause?,  // how many milliseconds each of a lap's pauses is (2000 by default)
} where loops or pause is none, "--pause needs --loop"

Options is cli.Cli {
  file as "FILE",
  tilt as "--tilt DEGREES",
  motor_speed as "--motor-speed DEGREES",
  sensor_delay as "--sensor-delay MS",
  max_memory as "--max-memory MB",
  step as "--step MS",
  loops as "--loop",
  pause as "--pause MS"
}

const usual_pause = 2000

const bad_input = 2
const lost_output = 4

table exit_code(verdict: Verdict) -> u8 {
  :solved(_)                  => 0
  :hopeless(_) or :unsolvable => 1
  :unflyable or :spoiled(_, _) or :gave_up or :out_of_memory(_) => 3
}

table loop_exit_code(verdict: looper.Verdict) -> u8 {
  :looped(_)                                      => 0
  :no_way_back                                    => 1
  :went_wrong(_) or :gave_up or :out_of_memory(_) => 3
}

fn read_maze(file: cli.File?) -> Maze {
  var parser = Parser.new()
  for piece in io.reader_or_stdin(file?.path()) { parser.add(piece) }
  parser.finish()
}

fn complain(code: u8, message: Str) -> u8 {
  io.report(code, "tilt: {system.unquoted_line(message)}")
}

// Returns false if output was lost.
fn print(take description: Report) -> Bool {
  while description.next_piece() is some(piece) {
    io.write_stdout(piece) catch e {
      _ = complain(lost_output, "output was lost: {e}")
      return false
    }
  }

  true
}

fn main() -> u8 {
  // What's printed is the answer for the maze that was read, and the motors that were asked for.
  claim before report.describe(described, used, outcome, _) {
    outcome.is_about(described, used)
      and (any read_maze(_) returned drawn { drawn == described })
      and any cli.read<Options>(_, _, _, _, _) returned asked {
        asked.motor_speed == used.motor_speed
      }
  }

  // It's the solver's answer, which knows nothing of the step, rounded to the step that was asked
  // for.
  claim before report.describe(_, _, outcome, _) {
    any solver.solve(_, _, _, _) returned solved {
      any cli.read<Options>(_, _, _, _, _) returned asked {
        rounding.is_rounding_of(outcome, solved, asked.step)
      }
    }
  }

  // A lap is in whole steps too.
  claim before report.describe_loop(_, found, _) {
    any cli.read<Options>(_, _, _, _, _) returned asked { found.is_in_steps(asked.step) }
  }

  // A lap is only printed after the solution that it follows.
  claim before report.describe_loop(_, found, _) {
    any report.describe(_, _, outcome, _) returned _ {
      outcome.verdict is :solved(printed) and found.follows(printed)
    }
  }

  // Only `describe` and `describe_loop` can make a Report.
  claim before io.write_stdout(printed) {
    any report.Report.next_piece(_) returned some(piece) { printed == piece.bytes }
  }

  options = cli.read<Options>("tilt") catch e { return cli.report(e) }
  cores.at_most(memory.max_cores(options.max_memory))
  maze = read_maze(options.file) catch e { return complain(bad_input, "{e}") }
  hardware = Hardware {
    slope: options.tilt * degree,
    motor_speed: options.motor_speed,
    sensor_delay: options.sensor_delay,
  }

  var room = Room.of(options.max_memory)
  unrounded = solver.solve(maze, hardware, edit room, options.max_arrangements) catch e {
    return complain(bad_input, "{e}")
  }

  answer = rounding.in_steps(unrounded, options.step, room)
  if not print(report.describe(maze, hardware, answer, options.draw)) { return lost_output }
  if not options.loops { return exit_code(answer.verdict) }
  :solved(solution) = answer.verdict else return exit_code(answer.verdict)

  pause = options.pause else usual_pause
  verdict =
    looper.find_loop(solution, hardware, pause, room, options.max_arrangements, options.step)
  if not print(report.describe_loop(maze, verdict, options.draw)) { return lost_output }
  loop_exit_code(verdict)
}
