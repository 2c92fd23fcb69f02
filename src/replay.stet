// The last word on a solution: a fresh board is run from the start on the motor commands alone.
// Only this module can make a Replay, so nothing can be announced without that run.
import ./board { Board, Fall }
import ./geometry
import ./maze { Cell, Maze }
import ./motors { Command, MotorSpeed }

// How near a marble, given by its index, came to a hole, and at which tick.
pub data Escape { marble: Int, hole: Cell, gap: Int, at: Int }

// What happened during one command. It has the cells where the marbles ended up, and the narrowest
// escape of each marble from each hole that it was next to.
pub data Scene { starts_at: Int, cells: List<Cell>, escapes: List<Escape> }

// There's a scene for each command.
pub type Replay {
  pub readonly maze: Maze,
  pub readonly motor_speed: MotorSpeed,
  pub readonly commands: List<Command>,
  pub readonly scenes: List<Scene>,
}

pub type Rejection = fell(Fall) | not_at_rest | not_in_goals

pub fn Replay.run(maze: Maze, motor_speed: MotorSpeed, commands: [Command]) -> Replay {
  var board = Board.new(maze, motor_speed), scenes = List<Scene>(), now = 0
  for command in commands {
    scenes.push(play(edit board, command, now))
    now += command.ticks
  }

  if not board.is_at_rest() { fail Rejection.not_at_rest }
  if board.cells() != maze.goals() { fail Rejection.not_in_goals }
  Replay { maze, motor_speed, commands, scenes }
}

fn play(edit board: Board, command: Command, starts_at: Int) -> Scene {
  var escapes = List<Escape>()
  for tick in 0..command.ticks {
    board.tick(command.target)
    if board.fall() is some(fall) { fail Rejection.fell(fall) }
    note_escapes(edit escapes, board, starts_at + tick + 1)
  }

  Scene { starts_at, cells: board.cells(), escapes }
}

fn note_escapes(edit escapes: List<Escape>, board: Board, now: Int) {
  for marble, ball in board.balls {
    approach = geometry.nearest_hole(board.maze, ball.position) else continue
    keep_narrower(edit escapes, Escape { marble, hole: approach.hole, gap: approach.gap, at: now })
  }
}

// Keeps one escape for each marble and hole: the narrowest, or the earliest of those that tie.
fn keep_narrower(edit escapes: List<Escape>, escape: Escape) {
  match escapes.find_where(kept => kept.marble == escape.marble and kept.hole == escape.hole) {
    none => escapes.push(escape)
    some(index) => if escape.gap < escapes[index].gap { escapes[index] = escape }
  }
}

// In ticks.
pub fn Replay.duration(self) -> Int { @commands.sum(command => command.ticks) }

// Returns each marble's narrowest escape from each hole in the whole run, narrowest first.
pub fn Replay.escapes(self) -> List<Escape> {
  var escapes = List<Escape>()
  for scene in @scenes {
    for escape in scene.escapes { keep_narrower(edit escapes, escape) }
  }

  escapes.sorted_by(escape => (escape.gap, escape.at))
}
