// The last word on a solution: a board is run from its start on the motor commands alone.
// Only this module can make a Replay, so nothing can be announced without that run.
import ./board { Board, Fall }
import ./geometry { cell_at, is_in_cell }
import ./maze { Cell, Maze }
import ./motors { Angle, Command, MotorSpeed, level }
import ./vector { zero }

// How near a marble, given by its index, came to a hole, and at which tick.
pub data Escape { marble: Int, hole: Cell, gap: Int, at: Int }

// One escape for each marble and hole, by the marble's index and the hole's row and column.
type Narrowest = Map<(u8, u8, u8), Escape>

// What happened during one command. It has the cells where the marbles ended up, and the narrowest
// escape of each marble from each hole that it was next to.
pub data Scene { starts_at: Int, cells: List<Cell>, escapes: List<Escape> }

pub type Replay {
  pub readonly start: Board,
  pub readonly commands: List<Command>,
  pub readonly scenes: List<Scene>,
  pub readonly end: Board,
}
  // Run from the start, the commands lose no marble on any tick, and leave the maze solved.
  claim identical(@end, after(@start, @commands)) and loses_none(@start, @commands)
  claim is_solved(@end, @start.maze)
  claim are_on_time(@scenes, @commands)

pub type Rejection = fell(Fall) | not_at_rest | not_in_goals

// A board that's being run on commands from its start, and may yet be given more.
pub type Playback {
  pub readonly start: Board,
  pub readonly board: Board,
  pub readonly commands: List<Command> = [],
  scenes: List<Scene> = [],
  duration: Int = 0,                   // in ticks
  pub readonly escape_count: Int = 0,  // in all of the scenes
}
  claim @board.maze == @start.maze
  claim identical(@board, after(@start, @commands)) and loses_none(@start, @commands)
  claim are_on_time(@scenes, @commands) and @duration == @commands.sum(command => command.ticks)

pub fn Playback.new(start: Board) -> Playback {
  claim identical(result.start, start) and result.commands.is_empty()

  Playback { start, board: start }
}

pub fn Playback.add(edit self, command: Command) {
  claim identical(@start, old @start)
  claim if succeeds { @commands == old @commands + [command] }

  var board = copy @board
  scene = play(edit board, command, @duration)
  @duration += command.ticks
  @escape_count += scene.escapes.size
  @board = board
  @commands.push(command)
  @scenes.push(scene)
}

pub fn Playback.finish(self) -> Replay {
  claim if succeeds {
    identical(result.start, @start) and result.commands == @commands
  }

  if why_unsolved(@board) is some(rejection) { fail rejection }
  Replay { start: @start, commands: @commands, scenes: @scenes, end: @board }
}

// Returns none if every marble is at rest in its goal.
pub fn why_unsolved(board: Board) -> Rejection? {
  claim if result is none { is_solved(board, board.maze) }

  // `is_at_rest` looks at the speeds too, but in a form that the claim can't use.
  balls = board.balls()
  if not board.is_at_rest() or balls.any(ball => ball.velocity != zero) { return :not_at_rest }
  if balls.map(ball => cell_at(ball.position)) != board.maze.goals() { return :not_in_goals }
  none
}

fn play(edit board: Board, command: Command, starts_at: Int) -> Scene {
  claim board.maze == old board.maze
  claim if succeeds {
    identical(board, held(old board, command.target, command.ticks))
  }

  claim if succeeds { stays_safe(old board, command.target, command.ticks) }
  claim if succeeds { result.starts_at == starts_at }

  var escapes = Narrowest()
  for tick in 0..command.ticks {
    board.tick(command.target)
    if board.fall() is some(fall) { fail Rejection.fell(fall) }
    note_escapes(edit escapes, board, starts_at + tick + 1)
  }

  Scene { starts_at, cells: board.cells(), escapes: escapes.values() }
}

fn note_escapes(edit escapes: Narrowest, board: Board, now: Int) {
  var left = board.marbles.near_holes
  while left != 0 {
    marble = left.trailing_zeros()
    left &= left - 1
    geometry.each_hole_near(board.maze, board.marbles.position(marble), near => {
      keep_narrower(edit escapes, Escape { marble, hole: near.hole, gap: near.gap, at: now })
    })
  }
}

// Of escapes that tie, the earliest is kept.
fn keep_narrower(edit escapes: Narrowest, escape: Escape) {
  key = (u8(escape.marble), u8(escape.hole.row), u8(escape.hole.column))
  edit kept = escapes.get_or_insert(key, escape)
  if escape.gap < kept.gap { kept = escape }
}

// An Int takes 8 bytes, and a list 24 besides its items. A Command is three Ints, a Scene one and
// two lists, a Cell two Ints, and an Escape five.
const command_bytes = 3 * 8
const scene_bytes = 8 + 2 * 24
const cell_bytes = 2 * 8
const escape_bytes = 5 * 8

// There's a command for each scene. This leaves out the two boards.
pub fn Replay.bytes_held(self) -> Int {
  @scenes.sum(scene => {
    command_bytes + scene_bytes + cell_bytes * scene.cells.size + escape_bytes * scene.escapes.size
  })
}

// In ticks.
pub fn Replay.duration(self) -> Int { @commands.sum(command => command.ticks) }

// Returns each marble's narrowest escape from each hole in the whole run, narrowest first.
pub fn Replay.escapes(self) -> List<Escape> {
  var escapes = Narrowest()
  for scene in @scenes {
    for escape in scene.escapes { keep_narrower(edit escapes, escape) }
  }

  escapes.values().sorted_by(escape => (escape.gap, escape.at))
}

// It starts from a fresh board.
pub spec fn Replay.is_of(self, maze: Maze, motor_speed: MotorSpeed) -> Bool {
  identical(@start, Board.new(maze, motor_speed))
}

// Each marble is at rest in its goal, on a level board.
pub spec fn is_solved(board: Board, maze: Maze) -> Bool {
  balls = board.balls()
  board.angle == level and balls.size == maze.marbles.size and every i, ball in balls {
    ball.velocity == zero and is_in_cell(ball.position, maze.marbles[i].goal)
  }
}

// There's a scene for each command, and it starts when the commands before it end.
spec fn are_on_time(scenes: [Scene], commands: [Command]) -> Bool {
  scenes.size == commands.size and every i, scene in scenes {
    scene.starts_at == commands[..i].sum(command => command.ticks)
  }
}

pub spec fn after(start: Board, commands: [Command]) -> Board {
  last = commands.last() else return start
  held(after(start, commands[..commands.size - 1]), last.target, last.ticks)
}

pub spec fn held(start: Board, target: Angle, ticks: Int) -> Board {
  if ticks <= 0 { start } else { held(start, target, ticks - 1).after_tick(target) }
}

pub spec fn loses_none(start: Board, commands: [Command]) -> Bool {
  last = commands.last() else return true
  earlier = commands[..commands.size - 1]
  loses_none(start, earlier) and stays_safe(after(start, earlier), last.target, last.ticks)
}

pub spec fn stays_safe(start: Board, target: Angle, ticks: Int) -> Bool {
  every tick in 1..=ticks { held(start, target, tick).is_safe() }
}
