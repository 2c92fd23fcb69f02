// Runs a lap's commands again and again, on the board that the solution left. Marbles seldom rest
// in quite the same spot twice, so a lap that works once may not work for long.
//
// Only this module can make a Lap, so none can be announced without those runs.
import ./board { Board }
import ./maze { Cell, Maze }
import ./motors { Command, level }
import ./replay { Replay }

pub const max_laps = 100

// Laps count from 1.
pub data WentWrong { lap: Int }

// `planned` has the cells that each of the first lap's commands should leave the marbles in, though
// a leveling's aren't looked at.
pub type Lap {
  pub readonly first: Replay,
  pub readonly planned: List<List<Cell>>,
  pub readonly lasts_forever: Bool,
}

// Each lap's board is kept, with a byte for each tile and 3 KB for its marbles. Each move has up to
// two commands, with their planned cells.
pub fn bytes_to_check(maze: Maze, moves: Int) -> Int {
  max_laps * (maze.rows * maze.columns + 3000) + (80 + 16 * maze.marbles.size) * moves
}

// A board that's back where it once was can only go through the same laps again.
pub fn Lap.checked(take first: Replay, take planned: List<List<Cell>>) -> Lap {
  require planned.size == first.commands.size

  var board = copy first.start, earlier = List<Board>()
  for lap in 1..=max_laps {
    earlier.push(board)
    if not run_lap(edit board, first.commands, planned) { fail WentWrong { lap } }
    if earlier.any(seen => seen.is_identical_to(board)) {
      return Lap { first, planned, lasts_forever: true }
    }
  }

  Lap { first, planned, lasts_forever: false }
}

// Returns false as soon as the lap goes wrong.
fn run_lap(edit board: Board, commands: [Command], planned: [List<Cell>]) -> Bool {
  for index, command in commands {
    if not hold(edit board, command) { return false }
    if command.target != level and board.cells() != planned[index] { return false }
  }

  replay.why_unsolved(board) is none
}

// Returns false as soon as a marble is lost.
fn hold(edit board: Board, command: Command) -> Bool {
  for _ in 0..command.ticks {
    board.tick(command.target)
    if board.fall() is not none { return false }
  }

  true
}
