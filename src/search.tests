import ./maze { Cell, Maze }
import ./plain
import ./samples { Sample, ample }

fn outcome_of(drawing: Str, max_arrangements: Int? = none) -> Outcome {
  maze = Maze.parse(drawing)
  grid = Grid.new(maze)
  (start, goal) = (grid.pack(maze.starts()), grid.pack(maze.goals()))
  shortest_path(grid, Request { start, goal, max_arrangements }, ample).0
}

test "one marble can be another's stop" {
  :found(path) = outcome_of("a . .\nb . .\n# A B\n") else panic("there's a path")
  expect path.map(move => move.tilt) == [:east, :south, :west, :north, :east, :south]
}

test "a maze that starts solved needs no tilts" { expect outcome_of("aA . bB") == :found([]) }

test "marbles can't swap places in a lane, or cross a hole" {
  expect outcome_of(each("aB . bA", "a O A")) == :no_path
}

test "it gives up once it has visited more than the limit" {
  expect outcome_of("a .\n. A", max_arrangements: 2) == :gave_up
  expect outcome_of("a .\n. A", max_arrangements: 3) is :found(_)
}

// With so little to spare, a search may forget all of its layers, or some, or none.
type SpareBytes = Int where 0 <= it <= 6000

// Random goals can seldom be reached, so this also picks one that can.
test "it agrees with the plain search" (
  sample: Sample,
  pick: u16,
  bans: List<(u16, Tilt)>,
  has_small_batches: Bool,
  spare_bytes: SpareBytes,
) {
  set_time_limit(120s)
  maze = sample.maze()
  grid = Grid.new(maze)
  reachable = plain.distances(maze).keys()
  plain_bans = bans.map(((at, tilt)) => (copy reachable[Int(at) % reachable.size], tilt))
  banned = Set.of(plain_bans.map(((cells, tilt)) => Move { from: grid.pack(cells), tilt }))
  expected = plain.distances(maze, Set.of(plain_bans))
  for goal in [maze.goals(), reachable[Int(pick) % reachable.size]] {
    request = Request { start: grid.pack(maze.starts()), goal: grid.pack(goal), banned }
    min_batch = if has_small_batches { 1 } else { 1000 }
    (outcome, effort) = shortest_path(grid, request, ample, Tuning { min_batch, spare_bytes })
    distance = expected.get(goal) else {
      expect outcome == :no_path and effort.arrangements == expected.size
      continue
    }

    :found(path) = outcome else panic("the plain search found a path")
    expect path.size == distance and not path.any(move => banned.has(move))
    expect end_of(maze, grid, path) == goal
  }
}

test "a path is found again through layers that were forgotten" {
  maze = Maze.parse(". a d D B\n. . . C #\n. . . b A\nc # # . .")
  grid = Grid.new(maze)
  request = Request { start: grid.pack(maze.starts()), goal: grid.pack(maze.goals()) }
  (_, whole) = shortest_path(grid, request, ample)
  (outcome, effort) = shortest_path(grid, request, ample, Tuning { spare_bytes: each(0, 5000) })
  expect effort.arrangements == whole.arrangements and effort.bytes < whole.bytes
  expect outcome is :found(path) and path.size == 16 and end_of(maze, grid, path) == maze.goals()
}

test "the running totals are those of the visited set, and of the layers that are left" (
  sample: Sample,
  spare_bytes: SpareBytes,
) {
  set_time_limit(120s)
  maze = sample.maze()
  grid = Grid.new(maze)
  request = Request { start: grid.pack(maze.starts()), goal: grid.pack(maze.goals()) }
  tuning = Tuning { min_batch: 1, spare_bytes }
  var search = Search.new(grid, request.start)
  _ = search.explore(grid, request, ample, tuning)
  runs = search.layers.join([])
  bytes = search.shards.sum(shard => shard.visited.bytes_kept()) + runs.sum(run => run.bytes_kept())
  expect shortest_path(grid, request, ample, tuning).1.bytes == bytes
  expect search.run_count == runs.size
}

fn end_of(maze: Maze, grid: Grid, path: [Move]) -> List<Cell> {
  var cells = maze.starts()
  for move in path {
    expect grid.unpack(move.from) == cells
    cells = plain.after_tilt(maze, cells, move.tilt) else panic("a marble was lost")
  }

  cells
}
