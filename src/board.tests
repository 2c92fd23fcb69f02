import ./geometry { cell_size, marble_radius }
import ./motors { degree, max_slope }
import ./plain
import ./samples { Crowded, Sample }
import ./vector { millimeter }

fn east(degrees: Int) -> Angle { Angle { east: degrees * degree, south: 0 } }

fn Board.hold(edit self, target: Angle, ticks: Int) {
  for _ in 0..ticks { @tick(target) }
}

fn Board.drawing(self) -> Text { @maze.draw(@cells()) }

test "a marble stays in its dimple until the board is steeper than the dimple's side" {
  var board = Board.new(Maze.parse("a . A"), 100)
  expect board.is_at_rest()
  board.hold(east(1), 1000)
  expect board.drawing() == "a  .  A\n"
  board.hold(east(4), 1000)
  expect board.drawing() == ".  .  aA\n"
}

// Drag balances gravity at 256 * (7005 * sin 15° - 20) micrometers a second, which is 459 mm/s.
test "a marble reaches the speed at which drag balances gravity" {
  var board = Board.new(Maze.parse("aA" + " .".repeat(99)), 1000)
  board.hold(east(15), 2000)
  before = board.balls()[0].position.x
  board.hold(east(15), 1000)
  expect (board.balls()[0].position.x - before - 459 * millimeter).abs() < 3 * millimeter
}

test "marbles line up at a wall, and settle into their dimples when the board is level" {
  var board = Board.new(Maze.parse("a b . c . A B C"), 100)
  board.hold(east(6), 2000)
  expect not board.is_at_rest()
  board.hold(level, 2000)
  expect board.drawing() == ".  .  .  .  .  aA bB cC\n" and board.is_at_rest()
}

test "one marble stays parked while another rolls into a hole" {
  var board = Board.new(Maze.parse("aA # .\nbB . O"), 100)
  while board.fall() is none { board.tick(east(6)) }
  expect board.fall() == Fall { marble: 1, hole: Cell { row: 1, column: 2 } }
  expect board.cells()[0] == Cell { row: 0, column: 0 }
}

test "marbles in identical rooms move as one" (targets: List<Angle>, speed: MotorSpeed) {
  set_time_limit(120s)
  var board = Board.new(Maze.parse("a . # b . # c .\nA . # B . # C ."), speed)
  room = Vector { x: 3 * cell_size, y: 0 }
  for target in targets.first_items(4) {
    for _ in 0..200 {
      board.tick(target)
      for i in 1..3 {
        previous = board.balls()[i - 1]
        expect board.balls()[i] == Ball { ..previous, position: previous.position.plus(room) }
      }
    }
  }
}

type Lean = Int where -1 <= it <= 1

test "however hard the board is shaken, marbles don't sink into each other" (
  sample: Sample,
  leans: [(Lean, Lean); 3],
) {
  set_time_limit(120s)
  var board = Board.new(sample.maze(), 1000)
  for (east, south) in leans {
    for _ in 0..300 {
      board.tick(Angle { east: east * max_slope, south: south * max_slope })
      for i, ball in board.balls() {
        for other in board.balls()[..i] {
          expect ball.position.minus(other.position).length() > 2 * marble_radius - millimeter
        }
      }
    }
  }
}

// Checks every tick against the plain version, and against the rules about walls and holes.
fn expect_plain_ticks(maze: Maze, speed: MotorSpeed, targets: [Angle], ticks: Int) {
  var board = Board.new(maze, speed)
  for target in targets {
    for _ in 0..ticks {
      before = board.balls()
      board.tick(target)
      expected = rolled(maze, board.angle, before)
      expect board.balls() == expected and board.marbles == Marbles.new(maze, expected)
      for i, ball in board.balls() {
        expect plain.misses_walls(maze, before[i].position, ball.position)
      }

      falling =
        board.balls().find_where(ball => geometry.hole_under(maze, ball.position) is not none)
      expect board.fall()?.marble == falling
    }
  }
}

test "marbles move side by side just as they do singly" (
  sample: Sample,
  leans: [(Lean, Lean); 3],
  last: Angle,
) {
  set_time_limit(120s)
  targets = leans.map(((east, south)) => Angle { east: east * max_slope, south: south * max_slope })
  expect_plain_ticks(sample.maze(), 200, targets + [last], 150)
}

test "so they do in a crowd, as it's tilted all around and then leveled" {
  set_time_limit(120s)
  maze = Crowded { seed: each(u32(1), 2, 3), marbles: 8 }.maze()
  slope = each(8 * degree, max_slope)
  targets = [(1, 0), (0, 1), (-1, 1), (-1, 0), (0, -1), (0, 0)].map(((east, south)) => {
    Angle { east: east * slope, south: south * slope }
  })

  expect_plain_ticks(maze, 60, targets, 400)
}

test "so they do at full speed, in the far corner of the largest board" {
  set_time_limit(120s)
  rows = "{". ".repeat(255)}\n".repeat(253) + ". ".repeat(240) + "aA bB . . . . . . . . # . . . .\n"
  maze = Maze.parse(rows + ". ".repeat(240) + "cC . . . . . . . . . . . . . .")
  expect_plain_ticks(maze, 1000, [east(15), Angle { east: max_slope, south: max_slope }], 600)
}
