// Runs a lap's commands again and again, on the board that the solution left. Marbles seldom rest
// in quite the same spot twice, so a lap that works once may not work for long.
//
// Only this module can make a Lap, so none can be announced without those runs.
part proofs/lap

import ./board { Board }
import ./geometry { is_in_cell }
import ./maze { Cell, Maze }
import ./motors { Command, level }
import ./replay { Replay, after, held, is_solved, loses_none, stays_safe }

pub const max_laps = 100

// Laps count from 1.
pub data WentWrong { lap: Int }

// `planned` has the cells that each of the first lap's commands should leave the marbles in, though
// a leveling's aren't looked at.
pub type Lap {
  pub readonly first: Replay,
  pub readonly planned: List<List<Cell>>,
  pub readonly lasts_forever: Bool,
}
  // None of the first 100 laps goes wrong, and if it's said to last forever, none ever does.
  claim every done: Int {
    if done < 100 or @lasts_forever {
      goes_right(after_laps(@first.start, @first.commands, done), @first.commands, @planned)
    }
  }

spec fn after_laps(start: Board, commands: [Command], laps: Int) -> Board {
  if laps <= 0 { start } else { after(after_laps(start, commands, laps - 1), commands) }
}

// No marble is lost, each tilt ends as planned, and the marbles end at rest in their goals.
spec fn goes_right(start: Board, commands: [Command], planned: [List<Cell>]) -> Bool {
  loses_none(start, commands)
    and keeps_to_plan(start, commands, planned)
    and is_solved(after(start, commands), start.maze)
}

spec fn keeps_to_plan(start: Board, commands: [Command], planned: [List<Cell>]) -> Bool {
  last = commands.last() else return true
  keeps_to_plan(start, commands[..commands.size - 1], planned)
    and if last.target != level {
      planned.get(commands.size - 1) is some(cells) and are_in(after(start, commands), cells)
    }
}

spec fn are_in(board: Board, cells: [Cell]) -> Bool {
  balls = board.balls()
  balls.size == cells.size and every i, ball in balls { is_in_cell(ball.position, cells[i]) }
}

// Each lap's board is kept, with a byte for each tile and 3 KB for its marbles. Each move has up to
// two commands, with their planned cells.
pub fn bytes_to_check(maze: Maze, moves: Int) -> Int {
  max_laps * (maze.rows * maze.columns + 3000) + (80 + 16 * maze.marbles.size) * moves
}

// A board that's back where it once was can only go through the same laps again.
pub fn Lap.checked(take first: Replay, take planned: List<List<Cell>>) -> Lap {
  require planned.size == first.commands.size
  claim if succeeds { identical(result.first, first) and result.planned == planned }

  var board = copy first.start, earlier = List<Board>()
  for lap in 1..max_laps + 1 {
    invariant earlier.size == lap - 1
      and identical(board, after_laps(first.start, first.commands, earlier.size))

    // So a board that's found among these is the board after that many laps.
    invariant every done, seen in earlier {
      identical(seen, after_laps(first.start, first.commands, done))
    }

    invariant all_go_right(first.start, first.commands, planned, earlier.size)

    earlier.push(board)
    if not run_lap(edit board, first.commands, planned) { fail WentWrong { lap } }
    if earlier.find_where(seen => seen.is_identical_to(board)) is some(_again) {
      proof goes_on_forever(first.start, first.commands, planned, _again, lap)
      return Lap { first, planned, lasts_forever: true }
    }
  }

  Lap { first, planned, lasts_forever: false }
}

// Returns false as soon as the lap goes wrong.
fn run_lap(edit board: Board, commands: [Command], planned: [List<Cell>]) -> Bool {
  claim if result {
    goes_right(old board, commands, planned) and identical(board, after(old board, commands))
  }

  for index, command in commands {
    invariant identical(board, after(old board, commands[..index])) and board.maze == old board.maze
    invariant keeps_to_plan(old board, commands[..index], planned)

    if not hold(edit board, command) { return false }
    if command.target != level and board.cells() != planned[index] { return false }
  }

  replay.why_unsolved(board) is none
}

// Returns false as soon as a marble is lost.
fn hold(edit board: Board, command: Command) -> Bool {
  claim board.maze == old board.maze
  claim if result {
    identical(board, held(old board, command.target, command.ticks))
  }

  claim if result { stays_safe(old board, command.target, command.ticks) }

  for _ in 0..command.ticks {
    board.tick(command.target)
    if board.fall() is not none { return false }
  }

  true
}
