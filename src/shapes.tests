import random
import ./plain
import ./samples { Large, Sample }

fn expect_plain_results(maze: Maze, arrangements: [List<Cell>]) {
  shapes = Shapes.new(maze)
  for axis in 0..2 {
    lineups = arrangements.map(cells => shapes.lineup(axis, cells))
    var all_next = List.filled(2 * lineups.size, u64(0))
    shapes.all_after(axis, lineups.map(lineup => lineup.shape), edit all_next)
    for index, lineup in lineups {
      for end in 0..2 {
        expected = plain.after_tilt(maze, arrangements[index], tilt_toward(axis, end))
        expect shapes.cells_after(axis, lineup, end) == expected
        next = expected.map(cells => shapes.lineup(1 - axis, cells))
        expect all_next[2 * index + end] == (next?.shape else no_shape)
        expect next == shapes.after(axis, lineup.shape, end).map(tilted => {
          Lineup {
            shape: tilted.shape,
            marbles: order.compose(lineup.marbles, order.inverse(tilted.slots)),
          }
        })
      }
    }
  }
}

// Scatters the marbles over the floor, enough times to fill two blocks and begin a third.
fn scattered(maze: Maze, seed: u32) -> List<List<Cell>> {
  var rng = random.new(seed)
  floor = find_lanes(maze, 0).join([])
  List.filled_by(2 * block + 3, _ => rng.sample(floor, maze.marbles.size))
}

test "a tilt gives what the plain version gives" (sample: Sample) {
  expect_plain_results(sample.maze(), scattered(sample.maze(), sample.seed))
}

test "so it does on a large board" (large: Large) {
  set_time_limit(120s)
  expect_plain_results(large.maze(), scattered(large.maze(), large.seed))
}

test "eight marbles on 256 cells use all 64 bits" {
  maze = Maze.parse("aA bB cC dD eE fF gG hH . . . . . . . .\n" + "{". ".repeat(16)}\n".repeat(15))
  last_column = List.filled_by(8, row => Cell { row, column: 15 })
  expect_plain_results(maze, [last_column] + scattered(maze, each(u32(1), 2)))
}

test "one cell of floor needs no bits" {
  expect_plain_results(Maze.parse("aA"), scattered(Maze.parse("aA"), 1))
}

test "marbles that trade places have the same shape" {
  maze = Maze.parse("aA . # bB\n. . . .")
  shapes = Shapes.new(maze)
  (one, other) = (shapes.lineup(1, maze.starts()), shapes.lineup(1, maze.starts().reversed()))
  expect one.shape == other.shape and one.marbles != other.marbles
}
