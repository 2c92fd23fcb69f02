// Flies a plan on the simulated board, making each move in the quickest style that works.
//
// Three boards run at once. While one tries the next move, another checks that the last would
// survive leveling, and a third replays the commands of the moves before that. If the check fails,
// the next move is thrown away.
import parallel
import ./board { Board }
import ./grid { Grid, Tilt }
import ./maze { Cell, Maze }
import ./memory { Room }
import ./motors { Command }
import ./pilot { Fault, Hardware, Pilot, Style }
import ./replay { Playback, Replay }
import ./search { Move }

// A move that failed on the board. Its number is its place in its plan, from 1.
pub data Setback { move: Move, number: Int, fault: Fault }

// A move that the sensors saw go right, though its leveling hasn't been checked. Its commands have
// been taken out of the pilot that made it.
type Made { pilot: Pilot, style: Style, commands: List<Command> }

type Trial = made(Made) | failed(Fault)

// A check that passes has the commands that leveled the board.
type Check = passed(List<Command>) | failed(Fault)

pub fn fly(maze: Maze, grid: Grid, hardware: Hardware, plan: [Move], room: Room) -> Replay {
  claim if succeeds { result.is_of(maze, hardware.motor_speed) }

  fly_legs(Board.new(maze, hardware.motor_speed), grid, hardware, [plan], 0, room)
}

// Flies one plan after another, from a board that's at rest. After each, the board is leveled until
// nothing moves, and then for `pause` more ticks.
pub fn fly_legs(
  start: Board,
  grid: Grid,
  hardware: Hardware,
  legs: [[Move]],
  pause: Size,
  room: Room,
) -> Replay {
  claim if succeeds { identical(result.start, start) }

  var playback = Playback.new(start)
  for plan in legs { fly_leg(edit playback, grid, hardware, plan, pause, room) }
  playback.finish() catch _ { panic("the same commands always give the same run") }
}

// A move's commands stay with its trial until its check has passed. Then they wait in `unplayed`,
// and the playback takes them while the next move is checked. No pilot here holds any.
fn fly_leg(
  edit playback: Playback,
  grid: Grid,
  hardware: Hardware,
  plan: [Move],
  pause: Size,
  room: Room,
) {
  claim identical(playback.start, old playback.start)

  if plan.is_empty() { return }

  // These are as the last move that passed left them.
  var pilot = Pilot.on(playback.board, hardware)
  var unplayed = List<Command>()
  var leveling = List<Command>()

  // The trial is of the move at this index, and is none once every move has passed.
  var index = 0, waiting = some(try_move(grid, pilot, plan[0], :swing))
  while waiting.take() is some(trial) {
    // Each move to come needs a command, so a plan that's far too long isn't begun.
    command_count = playback.commands.size + unplayed.size + plan.size - index
    room.need(flight_bytes(hardware, command_count, playback.escape_count))
    move = plan[index]
    made = match take trial {
      :made(made) => made
      :failed(fault) => fail Setback { move, number: index + 1, fault }
    }

    (next_trial, (check, _)) = parallel.both_complete(
      () => plan.get(index + 1).map(next => try_move(grid, made.pilot, next, :swing)),
      () => parallel.both_complete(
        () => check_leveling(grid, made.pilot, move),
        () => play_all(edit playback, unplayed.take()),
      ),
    )

    match take check {
      :passed(commands) => {
        (pilot, unplayed, leveling) = (made.pilot, made.commands, commands)
        (index, waiting) = (index + 1, next_trial)
      }
      :failed(fault) => {
        slower = Style.all.get(Int(made.style) + 1)
          else fail Setback { move, number: index + 1, fault }
        waiting = try_move(grid, pilot, move, slower)
      }
    }
  }

  // The other moves' levelings were only checks, but the last one ends the leg.
  play_all(edit playback, unplayed + paused(leveling, pause))
}

// Returns the most that a playback or its report takes, as measured. A command is in the playback
// and the replay, and has a scene and a row of the table. An escape is in both too, and the sorted
// list.
pub fn playback_bytes(commands: Int, escapes: Int) -> Int { 1200 * commands + 120 * escapes }

// Each pilot also has a reading for every tick of the sensors' delay.
fn flight_bytes(hardware: Hardware, commands: Int, escapes: Int) -> Int {
  playback_bytes(commands, escapes) + 1500 * hardware.sensor_delay
}

// Returns the moves from the start that no style can make, whether or not a plan begins with them.
pub fn failed_openings(maze: Maze, grid: Grid, hardware: Hardware) -> List<Setback> {
  (pilot, from) = (Pilot.new(maze, hardware), grid.pack(maze.starts()))
  Tilt.all.filter_map(tilt => {
    if try grid.after(from, tilt) == from { return none }
    move = Move { from, tilt }
    :failed(fault) = try_move(grid, pilot, move, :swing) else return none
    Setback { move, number: 1, fault }
  })
}

pub fn planned_cells(grid: Grid, move: Move) -> List<Cell> {
  grid.unpack(grid.after(move.from, move.tilt) else panic("a plan loses no marbles on the grid"))
}

fn try_move(grid: Grid, pilot: Pilot, move: Move, first: Style) -> Trial {
  var (moved, style) = pilot.tried(move.tilt, planned_cells(grid, move), first) catch fault {
    return :failed(fault)
  }

  commands = moved.take_commands()
  :made(Made { pilot: moved, style, commands })
}

fn check_leveling(grid: Grid, pilot: Pilot, move: Move) -> Check {
  var leveled = pilot.leveled(planned_cells(grid, move)) catch fault { return :failed(fault) }
  :passed(leveled.take_commands())
}

fn play_all(edit playback: Playback, commands: [Command]) {
  claim identical(playback.start, old playback.start)

  for command in commands {
    playback.add(command) catch _ { panic("the same commands always give the same run") }
  }
}

// Holds the last command for longer.
fn paused(take commands: List<Command>, pause: Size) -> List<Command> {
  commands[commands.size - 1].ticks += pause
  commands
}
