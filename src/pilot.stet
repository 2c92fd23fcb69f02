// Carries out planned moves on the simulated board, as a controller would. It knows where its own
// motors are, but it sees the marbles only through the sensors, so it holds each angle until they
// show that the marbles have stopped.
import ./board { Board, Fall }
import ./geometry { cell_at }
import ./grid { Tilt }
import ./maze { Cell, Maze }
import ./motors { Angle, Command, MotorSpeed, Slope, degree, level }
import ./sensors { Delay, Reading, Sensors }

// The marbles have stopped once none has moved by more than this many times the sensors'
// resolution, for that many ticks.
const stillness_tolerance = 2
const stillness_ticks = 200

// This is several times what the slowest marble needs to cross the largest board.
const max_hold_ticks = 300_000

// It's just enough to roll a marble out of a dimple.
const gentle_slope = 3 * degree

// The slope is that of a full tilt.
pub data Hardware { slope: Slope, motor_speed: MotorSpeed, sensor_delay: Delay }

// The ways to make a move, quickest first. Swinging straight from one tilt to the next takes the
// board through a diagonal, and starts the marbles from wherever the last tilt pressed them.
pub table Style | levels_first: Bool | is_gentle: Bool {
  swing         | false              | false
  from_level    | true               | false
  gentle        | true               | true
}

// Why a move didn't go as it does on the grid. A marble is given by its index.
pub type Fault = fell(Fall) | strayed(marble: Int, cell: Cell) | restless

// It holds the commands that it has given, until they're taken.
pub type Pilot {
  board: Board,
  sensors: Sensors,
  slope: Slope,
  pub readonly commands: List<Command> = [],
}
  claim every method { @sensors.delay == old @sensors.delay }

pub fn Pilot.new(maze: Maze, hardware: Hardware) -> Pilot {
  claim result.sensors.delay == hardware.sensor_delay
  claim result.board.maze == maze and result.board.motor_speed == hardware.motor_speed

  Pilot.on(Board.new(maze, hardware.motor_speed), hardware)
}

// Takes over a board that's at rest. It needs no earlier readings, since `hold` would ignore them.
pub fn Pilot.on(take board: Board, hardware: Hardware) -> Pilot {
  claim result.sensors.delay == hardware.sensor_delay and identical(result.board, board)

  Pilot { board, sensors: Sensors.new(hardware.sensor_delay), slope: hardware.slope }
}

// A pilot is copied for each thing that it tries, so it mustn't carry a long flight's commands.
pub fn Pilot.take_commands(edit self) -> List<Command> { @commands.take() }

// Returns the pilot as it would be after a move, and the quickest style from `first` on that the
// sensors show leaving the marbles in the planned cells. If none does, it fails with the last's
// fault.
pub fn Pilot.tried(self, tilt: Tilt, planned: [Cell], first: Style = :swing) -> (Pilot, Style) {
  for style in Style.all[Int(first)..Int(Style.gentle)] {
    return (@rehearsed(tilt, style, planned) catch _ { continue }, style)
  }

  (@rehearsed(tilt, :gentle, planned), :gentle)
}

fn Pilot.rehearsed(self, tilt: Tilt, style: Style, planned: [Cell]) -> Pilot {
  var next = copy self
  if style.levels_first and @board.angle != level { _ = next.hold(level) }
  slope = if style.is_gentle { min(@slope, gentle_slope) } else { @slope }
  seen = next.hold(Angle { east: slope * tilt.column_step, south: slope * tilt.row_step })
  compare(seen, planned)
  next
}

// Returns the pilot as it would be if the board were leveled now. A marble that's wedged between
// others may leave its cell as soon as a tilt ends. That's the fault of the move that put it there,
// so a move only counts once this has succeeded.
pub fn Pilot.leveled(self, planned: [Cell]) -> Pilot {
  var next = copy self
  next.come_to_rest()
  compare(next.board.cells(), planned)
  next
}

// Levels the board, and runs on until nothing moves.
fn Pilot.come_to_rest(edit self) {
  _ = @hold(level)

  // The controller has no more to decide, so this may look at the board itself.
  while not @board.is_at_rest() { _ = @tick() }
}

fn compare(cells: [Cell], planned: [Cell]) {
  for marble, cell in cells {
    if cell != planned[marble] { fail Fault.strayed(marble, cell) }
  }
}

// Commands an angle, and returns the cells in which the sensors show the marbles stopping.
simd fn Pilot.hold(edit self, target: Angle) -> List<Cell> {
  // The cells come from a reading of the marbles as they were a whole delay ago.
  claim if succeeds {
    any Pilot.tick(_) returned some(seen) {
      seen.taken_at > 0
        and seen.taken_at == @sensors.now - @sensors.delay
        and seen.shows(@sensors.history[seen.taken_at - 1])
        and every marble, cell in result { cell == cell_at(seen.position(marble)) }
    }
  }

  @commands.push(Command { target, ticks: 0 })
  while @board.angle != target { _ = @tick() }

  // Readings that are still on their way show marbles that hadn't felt this angle yet.
  arrived_at = @sensors.now
  var still_since: Reading? = none
  loop {
    reading = @tick() else continue
    if reading.taken_at < arrived_at { continue }
    if still_since is some(first) and reading.is_near(first, stillness_tolerance) {
      if reading.taken_at - first.taken_at >= stillness_ticks {
        return List.filled_by(@board.marbles.count, marble => cell_at(reading.position(marble)))
      }
    } else {
      still_since = reading
    }
  }
}

// Keeps to the last command for one more tick, and returns the reading that arrives.
inline fn Pilot.tick(edit self) -> Reading? {
  // The sensors measure the board once on each of its ticks.
  claim if succeeds {
    identical(@board, (old @board).after_tick(@commands[@commands.size - 1].target))
      and @sensors.history == old @sensors.history + [@board.marbles.all()]
  }

  claim if succeeds and result is some(reading) {
    reading.taken_at > 0
      and reading.taken_at == @sensors.now - @sensors.delay
      and reading.shows(@sensors.history[reading.taken_at - 1])
  }

  edit command = @commands[@commands.size - 1]
  if command.ticks == max_hold_ticks { fail Fault.restless }
  command.ticks += 1
  @board.tick(command.target)
  if @board.fall() is some(fall) { fail Fault.fell(fall) }
  @sensors.sense(@board.marbles)
}
