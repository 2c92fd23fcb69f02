import ./board { Board }
import ./geometry { Ball }
import ./grid { Tilt }
import ./maze { Maze }
import ./motors { degree }
import ./plain
import ./rounding
import ./samples { Sample, ample, room_of }
import ./simulated { RollingDegrees, usual }
import ./solver

fn solution_of(maze: Maze, hardware: Hardware, step: Step = 1) -> Solution? {
  :solved(solution) =
    rounding.in_steps(solver.answer_of(maze, hardware), step, ample).verdict else return none
  solution
}

fn usual_solution(drawing: Str) -> Solution {
  solution_of(Maze.parse(drawing), usual) else panic("it wasn't solved")
}

test "a longer pause holds two levelings for that much longer, and changes nothing else" {
  solution = usual_solution("a . A")
  [short, long] = [500, 60_000].map(pause => {
    :looped(found) = find_loop(solution, usual, pause, ample) else panic("it has a lap")
    copy found.lap.first.commands
  }) else panic("there are two")

  expect short.map(command => command.target.east / degree) == [-8, 0, 8, 0]
  expect long == short.map(command => {
    Command { ..command, ticks: command.ticks + if command.target == level { 59_500 } else { 0 } }
  })
}

test "a tilt that fails in every style is lap 1 going wrong" {
  weak = Hardware { ..usual, slope: degree }
  expect find_loop(usual_solution("a . A"), weak, 500, ample) is :went_wrong(1)
}

test "a lap needs room for its search, and for its flight and its check" {
  solution = usual_solution("a . A")
  expect find_loop(solution, usual, 500, room_of(each(0, 300_000))) is :out_of_memory(4000)
  expect find_loop(solution, usual, 500, room_of(1_000_000)) is :looped(_)
}

fn tilt_of(command: Command) -> Tilt? {
  (east, south) = (command.target.east.sign(), command.target.south.sign())
  Tilt.all.filter(tilt => tilt.column_step == east and tilt.row_step == south).first()
}

// Runs the commands, and expects each tilt to do what it does a cell at a time.
fn expect_right(edit board: Board, commands: [Command]) {
  var cells = board.cells()
  for command in commands {
    for _ in 0..command.ticks {
      board.tick(command.target)
      expect board.fall() is none
    }

    tilt = tilt_of(command) else continue
    cells = plain.after_tilt(board.maze, cells, tilt) else panic("a marble was lost")
    expect board.cells() == cells
  }

  expect board.is_at_rest() and board.cells() == board.maze.goals()
}

// A lap that lasts forever gets two more runs after the marbles are back where they once were.
fn expect_plain_laps(maze: Maze, degrees: RollingDegrees, step: Step = 1) {
  hardware = Hardware { slope: degrees * degree, motor_speed: 500, sensor_delay: 10 }
  solution = solution_of(maze, hardware, step) else return
  :looped(found) = find_loop(solution, hardware, 500, ample, step: step) else return
  commands = found.lap.first.commands
  tilts = commands.filter_map(command => tilt_of(command))
  expect tilts[found.tilts_back..] == solution.plan[found.from_tilt - 1..].map(move => move.tilt)

  var board = Board.new(maze, hardware.motor_speed), earlier = List<List<Ball>>()
  expect_right(edit board, solution.replay.commands)
  while earlier.size < 100 and not earlier.has(board.balls()) {
    earlier.push(board.balls())
    expect_right(edit board, commands)
  }

  expect found.lap.lasts_forever == earlier.has(board.balls())
  if found.lap.lasts_forever {
    for _ in 0..2 { expect_right(edit board, commands) }
  }
}

test "a lap follows the solution, and lasts forever just if the marbles' places repeat" (
  sample: Sample,
  degrees: RollingDegrees,
) {
  set_time_limit(600s)
  expect_plain_laps(samples.with_nearby_goals(sample.maze()), degrees)
}

test "so it does where the marbles jostle each other" {
  set_time_limit(300s)
  drawing = each("eE b # #\ncC B . d\nA D . a", "# . . A\n. . aC #\nb . . B\nc . . .\n. . . #")
  expect_plain_laps(Maze.parse(drawing), each(5, 8, 12))
}

test "so it does when the commands are rounded" (
  sample: Sample,
  degrees: RollingDegrees,
  step: Step,
) {
  set_time_limit(600s)
  expect_plain_laps(samples.with_nearby_goals(sample.maze()), degrees, step)
}

// In the last maze, a pilot would choose other commands on that board.
test "a lap in steps has the usual lap's commands, though the solution left another board" {
  set_time_limit(120s)
  maze =
    Maze.parse(each("B a b\nA cD d\n# C eE", "eE b # #\ncC B . d\nA D . a", "B D #\n. c aC\nb d A"))
  step = each(7, 100)
  unrounded = solution_of(maze, usual) else panic("it wasn't solved")
  rounded = solution_of(maze, usual, step) else panic("it was spoiled")
  :looped(usual_loop) = find_loop(unrounded, usual, 500, ample) else panic("it has a lap")
  :looped(found) = find_loop(rounded, usual, 500, ample, step: step) else panic("it has a lap")
  expect not rounded.replay.end.is_identical_to(unrounded.replay.end)
  expect found.lap.first.start.is_identical_to(rounded.replay.end)
  expect found.lap.first.commands == plain.rounded_up(usual_loop.lap.first.commands, step)
}
