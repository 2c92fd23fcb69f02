import ./grid { Tilt }
import ./motors { MotorSpeed, degree, level }
import ./plain
import ./report
import ./samples { Sample, ample, room_of }
import ./simulated { RollingDegrees, usual }

pub fn answer_of(
  maze: Maze,
  hardware: Hardware,
  take room: Room = ample,
  max_arrangements: Int? = none,
) -> Answer {
  solve(maze, hardware, edit room, max_arrangements)
}

// Tries plans for the maze's own goals, with a stand-in for the flight.
fn answer_with(
  maze: Maze,
  hardware: Hardware,
  take room: Room,
  attempt: fn([Move], Room) -> Replay fails Setback | OutOfMemory,
) -> Answer {
  grid = Grid.new(maze)
  try_plans(maze, grid, hardware, request_for(maze, grid, none), edit room, attempt)
}

fn tilt_count(solution: Solution) -> Int {
  solution.replay.commands.count(command => command.target != level)
}

test "a maze that starts solved needs no commands" {
  expect answer_of(Maze.parse("aA O"), usual).verdict is :solved(solution)
    and solution.replay.commands.is_empty()
}

test "a maze that the board can't solve isn't called unsolvable" {
  answer = answer_of(Maze.parse("a .\n. A"), Hardware { ..usual, slope: 2 * degree })
  expect answer.verdict is :unflyable
  expect Set.of(answer.setbacks.map(setback => setback.move.tilt)) == Set.of([Tilt.east, :south])
}

test "a search that reaches its limit isn't called unsolvable" {
  expect answer_of(Maze.parse("a .\n. A"), usual, max_arrangements: 1).verdict is :gave_up
}

// Moves seldom fail in every style, so this one is made to.
test "after a move fails, it takes the next shortest way" {
  maze = Maze.parse("a . A\n. # .\n. . .")
  grid = Grid.new(maze)
  shortcut = Move { from: grid.pack(maze.starts()), tilt: :east }
  answer = answer_with(maze, usual, ample, (plan, room) => {
    if plan.has(shortcut) { fail Setback { move: shortcut, number: 1, fault: :restless } }
    fly(maze, grid, usual, plan, room)
  })

  expect answer.setbacks.size == 1
    and answer.verdict is :solved(solution)
    and tilt_count(solution) == 3
}

// Every plan after the first costs a search that visits each arrangement.
test "a board that can't move a marble gets one plan, and no search past its start" (
  sample: Sample,
) {
  set_time_limit(120s)
  maze = samples.with_nearby_goals(sample.maze())
  if maze.starts() == maze.goals() { return }
  grid = Grid.new(maze)
  weak = Hardware { ..usual, slope: each(1, 2) * degree }
  var plans = 0
  answer = answer_with(maze, weak, ample, (plan, room) => {
    plans += 1
    fly(maze, grid, weak, plan, room)
  })

  expect answer.verdict is :unflyable
  expect plans == 1 and answer.effort?.arrangements == 1
}

type QuickSpeed = MotorSpeed where it >= 30

test "a maze that can be solved is, in the fewest tilts" (
  sample: Sample,
  degrees: RollingDegrees,
  motor_speed: QuickSpeed,
  sensor_delay: u8,
) {
  set_time_limit(300s)
  maze = samples.with_nearby_goals(sample.maze())
  answer = answer_of(maze, Hardware { slope: degrees * degree, motor_speed, sensor_delay })
  :solved(solution) = answer.verdict else panic("it wasn't solved")
  expect tilt_count(solution) == plain.distances(maze).get(maze.goals())
}

// Many of these have hopeless goals, so the search is also tried without the check for those.
test "a maze that can't be solved is called unsolvable" (sample: Sample) {
  maze = sample.maze()
  if plain.distances(maze).has(maze.goals()) { return }
  expect answer_with(maze, usual, ample, (_, _) => panic("it has a plan")).verdict is :unsolvable

  verdict = answer_of(maze, usual).verdict
  if Tilt.all.any(tilt => plain.after_tilt(maze, maze.goals(), tilt) == maze.goals()) {
    expect verdict is :unsolvable
  } else {
    expect verdict is :hopeless(_)
  }
}

test "the first limit that's reached decides why a search stops" {
  maze = Maze.parse("a .\n. A")
  expect answer_of(maze, usual, room_of(0), max_arrangements: 1).verdict is :out_of_memory(4000)

  // There's room for the first batch, which passes the other limit, but not for the second.
  expect answer_of(maze, usual, room_of(4000), max_arrangements: 1).verdict is :gave_up
  expect answer_of(maze, usual, room_of(4000), max_arrangements: 3).verdict is :out_of_memory(_)
}

test "a plan that there's no room to fly isn't announced" {
  maze = Maze.parse("a .\n. A")
  expect answer_of(maze, usual, room_of(20_000)).verdict is :out_of_memory(_)
  expect answer_of(maze, Hardware { ..usual, sensor_delay: 0 }, room_of(20_000)).verdict
    is :solved(_)
}

test "moves that failed are still listed when memory runs out" {
  maze = Maze.parse("a . A")
  answer = answer_with(maze, usual, room_of(4000), (plan, _) => {
    fail Setback { move: plan[0], number: 1, fault: :restless }
  })

  var description = report.describe(maze, usual, answer, false)
  expect description.next_piece()
    == "Not solved: the search reached its memory limit of 4000 MB, so there may still be a "
      + "solution.\n\nMoves that failed on the board:\n"
      + "  tilt 1, east: the marbles didn't come to rest\n"
}

test "the solver's searches leave less room for a lap's" {
  var room = ample
  _ = solve(Maze.parse("a b c . . .\n. . . A B C"), usual, edit room)
  expect room.bytes == ample.bytes and room.for_search().bytes < ample.bytes
}
