// Hardware and commands for the tests that run the simulated board.
import ./board { Board }
import ./maze { Maze }
import ./motors { Angle, Command, degree, level }
import ./pilot { Hardware }
import ./replay { Playback, Replay }

// These are the program's defaults.
pub const usual = Hardware { slope: 8 * degree, motor_speed: 10, sensor_delay: 80 }

// A full tilt that can be asked for, and one that's steep enough to roll a marble.
pub type Degrees = Int where 1 <= it <= 15
pub type RollingDegrees = Degrees where it >= 3

// The angles are in degrees.
pub fn tilt(east: Int, south: Int, ticks: Size) -> Command {
  Command { target: Angle { east: east * degree, south: south * degree }, ticks }
}

pub const rest = Command { target: level, ticks: 1500 }

pub fn board_of(drawing: Str) -> Board { Board.new(Maze.parse(drawing), 100) }

pub fn replay_of(drawing: Str, commands: [Command]) -> Replay {
  var playback = Playback.new(board_of(drawing))
  for command in commands { playback.add(command) }
  playback.finish()
}
