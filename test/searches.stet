// Tries the search by shapes on drawn mazes that are too large for the tests in src/, which aren't
// optimized. The compact search is proved, so it's the judge wherever it can finish. Beyond that,
// a goal is made by tilting at random, so there's known to be a way.
import random { Rng }
import ../src/census { Census }
import ../src/grid { Arrangement, Grid, Tilt }
import ../src/maze { Maze }
import ../src/search { Effort, Move, Outcome, Request }
import ../src/shape_graph { Graph }
import ../src/shape_search
import ../src/shapes { Shapes }

// The compact search is stopped after this many arrangements.
const judge_limit = 300_000

// A larger graph isn't completed.
const max_graph_size = 300_000

type Puzzle { maze: Maze, grid: Grid, start: Arrangement }

// How many of each kind of case were checked.
type Tally { solved: Int = 0, unsolvable: Int = 0, walks: Int = 0, censuses: Int = 0 }

// Returns none if the marbles don't fit in an arrangement.
fn Puzzle.drawn(edit rng: Rng, min_side: Int, max_side: Int) -> Puzzle? {
  rows = min_side + rng.below(max_side - min_side + 1)
  columns = min_side + rng.below(max_side - min_side + 1)
  (marbles, holes, wall_percent) = (3 + rng.below(6), rng.below(4), 10 + rng.below(30))
  var words: List<Text> = List.filled_by(rows * columns, index => {
    if index < marbles {
      "abcdefgh"[index..index + 1] + "ABCDEFGH"[index..index + 1]
    } else if index < marbles + holes {
      "O"
    } else if rng.below(100) < wall_percent {
      "#"
    } else {
      "."
    }
  })

  rng.shuffle(edit words)
  maze = Maze.parse(words.chunks(columns).map(row => row.join(" ")).join("\n")) catch e {
    panic("{e}")
  }

  grid = Grid.new(maze) catch _ { return none }
  Puzzle { maze, start: grid.pack(maze.starts()), grid }
}

fn Puzzle.check(self, holds: Bool, goal: Arrangement, problem: Str) {
  if holds { return }
  Console.print("{@maze.draw(@maze.starts())}\nThe goal was:\n{@maze.draw(@grid.unpack(goal))}")
  panic("{problem}")
}

// Returns the start, and then where each of some random tilts leaves the marbles.
fn Puzzle.walk(self, edit rng: Rng, tries: Int) -> List<Arrangement> {
  var walk: List<Arrangement> = [@start]
  for _ in 0..tries {
    walk.push(@grid.after(walk[walk.size - 1], Tilt.all[rng.below(4)]) else continue)
  }

  walk
}

fn Puzzle.with_swap(self, edit rng: Rng, arrangement: Arrangement) -> Arrangement {
  var cells = @grid.unpack(arrangement)
  cells.swap(0, 1 + rng.below(cells.size - 1))
  @grid.pack(cells)
}

// It checks each move of a path that's found.
fn Puzzle.by_shapes(self, goal: Arrangement) -> (Outcome, Effort)? {
  (outcome, effort) = try shape_search.shortest_path(@maze, @grid, @grid.unpack(goal))
  if outcome is :found(path) {
    var at = @start
    for move in path {
      @check(move.from == at, goal, "a move doesn't start where the last one ended")
      at = @grid.after(at, move.tilt) else panic("a move loses a marble")
    }

    @check(at == goal, goal, "the path doesn't end at the goal")
  }

  (outcome, effort)
}

fn Puzzle.compare(self, goal: Arrangement, edit tally: Tally) {
  request = Request { start: @start, goal, max_arrangements: judge_limit }
  (expected, visited) = search.shortest_path(@grid, request)
  if expected is :gave_up { return }
  (outcome, effort) = @by_shapes(goal) else return
  if expected is :found(shortest) {
    @check(
      outcome is :found(path) and path.size == shortest.size,
      goal,
      "it's not the fewest tilts",
    )
    tally.solved += 1
  } else {
    @check(outcome is :no_path, goal, "there's no way")
    @check(effort.arrangements == visited.arrangements, goal, "the count is wrong")
    tally.unsolvable += 1
  }
}

// The end of a walk can be reached, and the first part of a shortest way is a shortest way too.
fn Puzzle.follow_walk(self, edit rng: Rng, edit tally: Tally) {
  walk = @walk(edit rng, 80)
  goal = walk[walk.size - 1]
  (outcome, _) = @by_shapes(goal) else return
  @check(outcome is :found(way) and way.size < walk.size, goal, "a walk did better")
  if outcome is :found(path) and not path.is_empty() {
    tilts = rng.below(path.size)
    midway = path[tilts].from
    is_as_short = @by_shapes(midway) is some((:found(part), _)) and part.size == tilts
    @check(is_as_short, midway, "part of a shortest way wasn't shortest")
    tally.walks += 1
  }
}

// "Unsolvable" means that the goal isn't in the census, so all of a long walk has to be in it.
fn Puzzle.check_census(self, edit rng: Rng, edit tally: Tally) {
  var graph = Graph.new(Shapes.new(@maze), @maze.starts())
  while not graph.is_complete() {
    if graph.size() > max_graph_size { return }
    graph.grow()
  }

  census = Census.of(graph, @maze.starts())
  for _ in 0..20 {
    for arrangement in @walk(edit rng, 200)[1..] {
      is_counted = census.has_arrangement(graph, @grid.unpack(arrangement))
      @check(is_counted, arrangement, "the census left out an arrangement")
    }
  }

  tally.censuses += 1
}

fn main() {
  var rng = random.new(8), tally = Tally {}
  for _ in 0..900 {
    puzzle = Puzzle.drawn(edit rng, 7, 12) else continue
    walk = puzzle.walk(edit rng, 200)
    goal = walk[walk.size - 1]
    puzzle.compare(goal, edit tally)
    puzzle.compare(puzzle.with_swap(edit rng, goal), edit tally)
  }

  for _ in 0..400 {
    puzzle = Puzzle.drawn(edit rng, 14, 24) else continue
    puzzle.follow_walk(edit rng, edit tally)
    puzzle.check_census(edit rng, edit tally)
  }

  Console.print(
    "{tally.solved} solved, {tally.unsolvable} unsolvable, {tally.walks} walks, {tally.censuses} censuses"
  )
  if min(min(tally.solved, tally.unsolvable), min(tally.walks, tally.censuses)) < 250 {
    panic("too few cases were checked")
  }
}
