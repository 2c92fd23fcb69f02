import random
import ./maze { Maze }
import ./plain
import ./samples { Crowded, Sample, ample }
import ./shapes { Shapes }

// Besides the count, it tries some arrangements that can be reached, with their marbles shuffled.
fn expect_plain_results(maze: Maze, seed: u32) {
  var graph = Graph.new(Shapes.new(maze), maze.starts()), rng = random.new(seed)
  while not graph.is_complete() { graph.grow() }
  census = Census.of(graph, maze.starts(), ample)
  reachable = plain.distances(maze).keys()
  expect census.arrangements == reachable.size

  for axis in 0..2 {
    lineups = Set.of(reachable.map(cells => graph.shapes.lineup(axis, cells)))
    for picked in rng.sample(reachable, min(reachable.size, 10)) {
      var cells = copy picked
      for _ in 0..3 {
        lineup = graph.shapes.lineup(axis, cells)
        node = graph.find(axis, lineup.shape) else panic("the shape can be reached")
        expect census.has(node, lineup.marbles) == lineups.has(lineup)
        cells.swap(rng.below(cells.size), rng.below(cells.size))
      }
    }
  }
}

test "it finds what the plain search does" (sample: Sample) {
  set_time_limit(120s)
  expect_plain_results(sample.maze(), sample.seed)
}

test "it finds what the plain search does on a crowded board" (crowded: Crowded) {
  set_time_limit(600s)
  expect_plain_results(crowded.maze(), crowded.seed)
}

test "part of a graph has all within its radius, and none that can't be reached" (sample: Sample) {
  set_time_limit(120s)
  maze = sample.maze()
  distances = plain.distances(maze)
  var graph = Graph.new(Shapes.new(maze), maze.starts())
  while not graph.is_complete() {
    graph.grow()
    near = distances.count((_, distance) => distance <= graph.radius())
    expect near <= Census.of(graph, maze.starts(), ample).arrangements <= distances.size
  }
}

test "it counts a start that no tilt can leave, or come back to" {
  expect_plain_results(Maze.parse(each("aA", "O aA O", ". aA .", "aA bB\ncC dD")), 0)
}
