import ./plain
import ./simulated { usual }

fn Pilot.make_move(edit self, tilt: Tilt, planned: [Cell]) -> Style {
  (moved, style) = plain.make_move(self, tilt, planned)
  self = moved
  style
}

// Makes the moves as the grid plans them, and returns the pilot and the style of each move.
fn flown(drawing: Str, hardware: Hardware, tilts: [Tilt]) -> (Pilot, List<Style>) {
  maze = Maze.parse(drawing)
  var pilot = Pilot.new(maze, hardware), cells = maze.starts(), styles = List<Style>()
  for tilt in tilts {
    cells = plain.after_tilt(maze, cells, tilt) else panic("the plan loses a marble")
    styles.push(pilot.make_move(tilt, cells))
  }

  (pilot, styles)
}

fn Pilot.targets(self) -> List<(Int, Int)> {
  @commands.map(command => (command.target.east / degree, command.target.south / degree))
}

test "it swings from one tilt to the next, and ends level" {
  var (pilot, styles) = flown("a . .\n. . A", usual, [:east, :south])
  pilot.come_to_rest()
  expect styles == [:swing, :swing] and pilot.targets() == [(8, 0), (0, 8), (0, 0)]
  expect pilot.board.is_at_rest() and pilot.board.cells() == pilot.board.maze.goals()
}

test "a longer delay holds a tilt for exactly that much longer" {
  delay = each(1, 250, 3000)
  (prompt, _) = flown("a . . . A", Hardware { ..usual, sensor_delay: 0 }, [:east])
  (late, _) = flown("a . . . A", Hardware { ..usual, sensor_delay: delay }, [:east])
  expect late.sensors.now == prompt.sensors.now + delay
}

test "old readings of still marbles don't end a tilt early" {
  hardware = Hardware { ..usual, motor_speed: 1000, sensor_delay: 2000 }
  expect flown("a . .\n. . A", hardware, [:east, :south]).1 == [:swing, :swing]
}

// During a steep swing, the marble is still pulled east when the wall beside it ends.
test "it levels the board first when a swing would lose a marble" {
  drawing = "a . #\n. . O\n. . O\n. A O"
  (pilot, styles) = flown(drawing, Hardware { ..usual, slope: 15 * degree }, [:east, :south])
  expect styles == [:swing, :from_level] and pilot.targets() == [(15, 0), (0, 0), (0, 15)]
}

test "it tilts gently when a full tilt would jostle a marble out of its lane" {
  drawing = "fF D A . d\nB C . . .\n. E b . .\n# . c a .\nG g . . e"
  hardware = Hardware { ..usual, slope: 15 * degree, motor_speed: 500 }
  (pilot, styles) = flown(drawing, hardware, [:west, :north])
  expect styles == [:swing, :gentle] and pilot.targets() == [(-15, 0), (0, 0), (0, -3)]
}

test "a move that fails in every style leaves the pilot as it was" {
  maze = Maze.parse("a . A")
  var pilot = Pilot.new(maze, Hardware { ..usual, slope: degree })
  expect pilot.make_move(:east, maze.goals()) fails :strayed(0, Cell { row: 0, column: 0 })
  expect pilot.commands.is_empty() and pilot.board == Board.new(maze, usual.motor_speed)
}

test "a marble that falls is a fault" {
  maze = Maze.parse("a O A")
  var pilot = Pilot.new(maze, usual)
  expect pilot.make_move(:east, maze.goals()) fails :fell(Fall {
    marble: 0,
    hole: Cell { row: 0, column: 1 },
  })
}
