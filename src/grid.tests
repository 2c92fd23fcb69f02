import ./plain
import ./samples { Large, Sample }

fn tilted(drawing: Str, tilt: Tilt) -> Text? {
  maze = Maze.parse(drawing)
  grid = Grid.new(maze)
  maze.draw(grid.unpack(try grid.after(grid.pack(maze.starts()), tilt)))
}

fn expect_plain_results(maze: Maze, tilts: [Tilt]) {
  grid = Grid.new(maze)
  var cells = maze.starts()
  for tilt in tilts {
    expected = plain.after_tilt(maze, cells, tilt)
    expect grid.after(grid.pack(cells), tilt).map(packed => grid.unpack(packed)) == expected
    if expected is some(next) { cells = next }
  }
}

test "marbles line up against a wall, in the order that they were in" {
  expect tilted("bA . aB . . # cC .", :east) == "A  .  B  b  a  #  C  c\n"
}

test "a tilt that would lose any marble has no result" {
  expect tilted("a A O\nb B .", :east) is none
  expect tilted("a A O\nb B .", :south) == "a  A  O\nb  B  .\n"
}

test "one cell of floor needs no bits" { expect tilted("aA", each(Tilt.all)) == "aA\n" }

test "a tilt gives what the plain version gives" (sample: Sample, tilts: List<Tilt>) {
  expect_plain_results(sample.maze(), tilts)
}

test "so it does on a large board" (large: Large, tilts: [Tilt; 40]) {
  expect_plain_results(large.maze(), tilts)
}

const eight_marbles = "aA bB cC dD eE fF gG hH . . . . . . . .\n"

test "eight marbles on 256 cells use all 64 bits" {
  maze = Maze.parse(eight_marbles + "{". ".repeat(16)}\n".repeat(15))
  expect Grid.new(maze).arrangement_bits() == 64
  expect_plain_results(maze, [:east, :south, :west, :north])
}

test "one more cell is refused" {
  maze = Maze.parse(eight_marbles + "{". ".repeat(16)}\n".repeat(15) + ". " + "# ".repeat(15))
  expect Grid.new(maze) fails TooManyMarbles { marbles: 8, floor_cells: 257 }
}

test "four marbles fit on the largest board" {
  set_time_limit(120s)
  maze = Maze.parse("aA bB cC dD" + " .".repeat(251) + "\n{". ".repeat(255)}".repeat(254))
  expect_plain_results(maze, [:south, :east, :north, :west])
}
