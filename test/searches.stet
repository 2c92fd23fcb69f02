// Tries the searches on drawn mazes that are too large for the tests in src/, which aren't
// optimized. The compact search is proved, so it's the judge wherever it can finish. Beyond that,
// a goal is made by tilting at random, so there's known to be a way. It checks that:
// - shapes give the compact search's verdict, number of tilts and count of arrangements
// - no random walk is shorter than a way by shapes, or leaves the arrangements of the census
// - a search that finds no way keeps few bytes for each arrangement, as rule 6 in NOTES.md asks
// - taking turns with the compact search changes no answer, and doesn't keep far more
// - a lap's way back by shapes goes to the same point as the compact search's, in as few tilts
import random { Rng }
import ../src/census { Census }
import ../src/grid { Arrangement, Grid, Tilt }
import ../src/maze { Maze }
import ../src/memory { Room }
import ../src/planner
import ../src/search { Effort, Move, Outcome, Request }
import ../src/shape_graph { Graph }
import ../src/shape_search
import ../src/shapes { Shapes }
import ../src/way_back { WayBack }

// No search here needs as much as this.
const ample = Room.of(4000)

// The compact search is stopped after this many arrangements.
const judge_limit = 300_000

// A census of a larger graph would take most of this script's time.
const max_graph_size = 300_000

// An arrangement that wasn't compressed would take eight bytes, before any table to find it by.
const max_bytes_each = 8
const spare_bytes = 500_000

// With so few shapes trusted, these mazes often seem not to suit them, as larger ones do with more.
const few_shapes = 64

// A shape takes about 40 bytes. The planner may do a few times as much work as the shapes would.
const max_bytes_per_shape = 200

// Shapes are trusted up to about this size before they have to be compact.
const trusted_bytes = 4_000_000

type Puzzle { maze: Maze, grid: Grid, start: Arrangement }

// How many of each kind of case were checked.
data Tally {
  solved: Int = 0,
  unsolvable: Int = 0,
  walks: Int = 0,
  censuses: Int = 0,
  sized: Int = 0,
  slow_starts: Int = 0,
  corridors: Int = 0,
  ways_back: Int = 0,
  dead_ends: Int = 0,
}

// Each marble is on its goal.
fn drawn_room(edit rng: Rng, rows: Int, columns: Int, names: Str, holes: Int) -> List<Text> {
  wall_percent = 10 + rng.below(30)
  var words: List<Text> = List.filled_by(rows * columns, index => {
    if index < names.size {
      names[index..index + 1] + names[index..index + 1].upper_ascii()
    } else if index < names.size + holes {
      "O"
    } else if rng.below(100) < wall_percent {
      "#"
    } else {
      "."
    }
  })

  rng.shuffle(edit words)
  words.chunks(columns).map(row => row.join(" "))
}

// Returns none if the marbles don't fit in an arrangement.
fn Puzzle.of(rows: [Text]) -> Puzzle? {
  maze = Maze.parse(rows.join("\n")) catch e { panic("{e}") }
  grid = Grid.new(maze) catch _ { return none }
  Puzzle { maze, start: grid.pack(maze.starts()), grid }
}

fn Puzzle.drawn(edit rng: Rng, min_side: Int, max_side: Int) -> Puzzle? {
  rows = min_side + rng.below(max_side - min_side + 1)
  columns = min_side + rng.below(max_side - min_side + 1)
  (marbles, holes) = (3 + rng.below(6), rng.below(4))
  Puzzle.of(drawn_room(edit rng, rows, columns, "abcdefgh"[..marbles], holes))
}

// The marbles are in walled rooms, so that few of them can trade places, or none.
fn Puzzle.in_rooms(edit rng: Rng) -> Puzzle? {
  rooms = ["a b c d e f", "ab c d e f", "ab cd e f"][rng.below(3)]
  var rows = List<Text>()
  for names in rooms.words() {
    rows.append(drawn_room(edit rng, 12, 12, names, 0))
    rows.push("# ".repeat(12))
  }

  Puzzle.of(rows)
}

// Winding corridors join all of the floor, but leave the marbles few places to trade.
fn Puzzle.in_corridors(edit rng: Rng) -> Puzzle? {
  side = 31 + 2 * rng.below(17)
  var words: List<Text> = List.filled(side * side, "#"), trail: List<(Int, Int)> = [(0, 0)]
  words[0] = "."
  while trail.last() is some((row, column)) {
    ways = Tilt.all.filter(way => {
      (next_row, next_column) = (row + 2 * way.row_step, column + 2 * way.column_step)
      0 <= next_row < side
        and 0 <= next_column < side
        and words[next_row * side + next_column] == "#"
    })

    way = rng.choice(ways) else {
      _ = trail.pop()
      continue
    }

    for steps in 1..=2 {
      words[(row + steps * way.row_step) * side + column + steps * way.column_step] = "."
    }

    trail.push((row + 2 * way.row_step, column + 2 * way.column_step))
  }

  floor = List.filled_by(words.size, index => index).filter(index => words[index] == ".")
  for marble, index in rng.sample(floor, 3 + rng.below(3)) {
    words[index] = ["aA", "bB", "cC", "dD", "eE"][marble]
  }

  Puzzle.of(words.chunks(side).map(row => row.join(" ")))
}

fn Puzzle.check(self, holds: Bool, goal: Arrangement, problem: Str) {
  if holds { return }
  Console.print("{@maze.draw(@maze.starts())}\nThe goal was:\n{@maze.draw(@grid.unpack(goal))}")
  Console.print(problem)
  panic("a check failed")
}

// Returns the start, and then where each of some random tilts leaves the marbles.
fn Puzzle.walk(self, edit rng: Rng, tries: Int) -> List<Arrangement> {
  var walk: List<Arrangement> = [@start]
  for _ in 0..tries {
    walk.push(@grid.after(walk[walk.size - 1], Tilt.all[rng.below(4)]) else continue)
  }

  walk
}

fn Puzzle.with_swap(self, edit rng: Rng, arrangement: Arrangement) -> Arrangement {
  var cells = @grid.unpack(arrangement)
  cells.swap(0, 1 + rng.below(cells.size - 1))
  @grid.pack(cells)
}

// It checks each move of a path that's found.
fn Puzzle.by_shapes(self, goal: Arrangement) -> (Outcome, Effort)? {
  var room = ample
  (outcome, effort) = try shape_search.shortest_path(@maze, @grid, @grid.unpack(goal), edit room)
  if outcome is :found(path) {
    var at = @start
    for move in path {
      @check(move.from == at, goal, "a move doesn't start where the last one ended")
      at = @grid.after(at, move.tilt) else panic("a move loses a marble")
    }

    @check(at == goal, goal, "the path doesn't end at the goal")
  }

  (outcome, effort)
}

fn Puzzle.by_planner(self, goal: Arrangement, trusted_size: Int) -> (Outcome, Effort) {
  var room = ample
  request = Request { start: @start, goal }
  planner.find_plan(@maze, @grid, request, edit room, trusted_size)
}

fn Puzzle.compare(self, goal: Arrangement, edit tally: Tally) {
  request = Request { start: @start, goal, max_arrangements: judge_limit }
  (expected, visited) = search.shortest_path(@grid, request, ample)
  if expected is :gave_up { return }
  (outcome, effort) = @by_shapes(goal) else return
  if expected is :found(shortest) {
    @check(
      outcome is :found(path) and path.size == shortest.size,
      goal,
      "it's not the fewest tilts",
    )
    tally.solved += 1
  } else {
    @check(outcome is :no_path, goal, "there's no way")
    @check(effort.arrangements == visited.arrangements, goal, "the count is wrong")
    tally.unsolvable += 1
  }
}

fn Puzzle.way_back(self, maze: Maze, plan: [Move], max_arrangements: Int?) -> WayBack {
  var room = ample
  way_back.find(maze, @grid, plan, edit room, max_arrangements)
}

// Unless it's given a limit, the search for a way back from a solution goes by shapes.
fn Puzzle.compare_ways_back(self, goal: Arrangement, edit tally: Tally) {
  (:found(plan), _) = @by_shapes(goal) else return
  maze = @maze.with_ends(@maze.starts(), @grid.unpack(goal))
  expected = @way_back(maze, plan, judge_limit)
  if expected is :gave_up { return }
  way = @way_back(maze, plan, none)
  if expected is :found(earliest, shortest) {
    is_same = way is :found(point, moves) and point == earliest and moves.size == shortest.size
    @check(is_same, goal, "it's not the shortest way to the earliest point")
    tally.ways_back += 1
  } else {
    @check(way is :no_way, goal, "there's no way back")
    tally.dead_ends += 1
  }
}

// The end of a walk can be reached, and the first part of a shortest way is a shortest way too.
fn Puzzle.follow_walk(self, edit rng: Rng, edit tally: Tally) {
  walk = @walk(edit rng, 80)
  goal = walk[walk.size - 1]
  (outcome, _) = @by_shapes(goal) else return
  @check(outcome is :found(way) and way.size < walk.size, goal, "a walk did better")
  if outcome is :found(path) and not path.is_empty() {
    tilts = rng.below(path.size)
    midway = path[tilts].from
    is_as_short = @by_shapes(midway) is some((:found(part), _)) and part.size == tilts
    @check(is_as_short, midway, "part of a shortest way wasn't shortest")
    tally.walks += 1
  }
}

fn Puzzle.whole_graph(self) -> Graph? {
  var graph = Graph.new(Shapes.new(@maze), @maze.starts())
  while not graph.is_complete() {
    if graph.size() > max_graph_size { return none }
    graph.grow()
  }

  graph
}

// "Unsolvable" means that the goal isn't in the census, so all of a long walk has to be in it.
fn Puzzle.check_census(self, graph: Graph, edit rng: Rng, edit tally: Tally) {
  census = Census.of(graph, @maze.starts(), ample)
  for _ in 0..20 {
    for arrangement in @walk(edit rng, 200)[1..] {
      is_counted = census.has_arrangement(graph, @grid.unpack(arrangement))
      @check(is_counted, arrangement, "the census left out an arrangement")
    }
  }

  tally.censuses += 1
}

// Whichever search the planner would use takes a few bytes for each arrangement that can be
// reached.
fn Puzzle.check_bytes(self, goal: Arrangement, edit tally: Tally) {
  request = Request { start: @start, goal, max_arrangements: 4 * judge_limit }
  (outcome, effort) = @by_shapes(goal) else search.shortest_path(@grid, request, ample)
  if outcome is :found(_) { return }
  is_compact = effort.bytes <= max_bytes_each * effort.arrangements + spare_bytes
  @check(is_compact, goal, "it kept {effort.arrangements} arrangements in {effort.bytes} bytes")
  if effort.bytes > spare_bytes { tally.sized += 1 }
}

// So does the planner itself, where shapes are many and each stands for few arrangements.
fn Puzzle.check_planner_bytes(self, goal: Arrangement, edit tally: Tally) {
  (outcome, effort) = @by_planner(goal, shape_search.usual_trusted_size)
  if outcome is :found(_) { return }
  is_compact = effort.bytes <= max_bytes_each * effort.arrangements + trusted_bytes
  @check(is_compact, goal, "it kept {effort.arrangements} arrangements in {effort.bytes} bytes")
  if effort.arrangements > 100_000 { tally.corridors += 1 }
}

// Even if shapes seem at first not to suit a maze, the answer is the one that they give, and the
// planner doesn't go through millions of arrangements where thousands of shapes would do.
fn Puzzle.check_slow_start(self, graph: Graph, goal: Arrangement, edit tally: Tally) {
  (expected, by_shapes) = @by_shapes(goal) else return
  (outcome, effort) = @by_planner(goal, few_shapes)
  if expected is :found(shortest) {
    @check(outcome is :found(path) and path.size == shortest.size, goal, "the searches differ")
    return
  }

  @check(outcome is :no_path, goal, "there's no way")
  @check(effort.arrangements == by_shapes.arrangements, goal, "the count is wrong")
  allowed = max(by_shapes.bytes, max_bytes_per_shape * graph.size() + spare_bytes)
  @check(effort.bytes <= allowed, goal, "it took {effort.bytes} bytes for {graph.size()} shapes")
  tally.slow_starts += 1
}

fn main() {
  var rng = random.new(8), tally = Tally {}
  for _ in 0..700 {
    puzzle = Puzzle.drawn(edit rng, 7, 12) else continue
    walk = puzzle.walk(edit rng, 200)
    goal = walk[walk.size - 1]
    puzzle.compare(goal, edit tally)
    puzzle.compare(puzzle.with_swap(edit rng, goal), edit tally)
  }

  for _ in 0..300 {
    puzzle = Puzzle.drawn(edit rng, 14, 24) else continue
    puzzle.follow_walk(edit rng, edit tally)
    graph = puzzle.whole_graph() else continue
    puzzle.check_census(graph, edit rng, edit tally)
    puzzle.check_bytes(puzzle.with_swap(edit rng, puzzle.start), edit tally)
  }

  for _ in 0..60 {
    puzzle = Puzzle.in_rooms(edit rng) else continue
    puzzle.check_bytes(puzzle.with_swap(edit rng, puzzle.start), edit tally)
  }

  for _ in 0..200 {
    puzzle = Puzzle.drawn(edit rng, 10, 16) else continue
    graph = puzzle.whole_graph() else continue

    // A planner that did go through them all should fail in seconds.
    if Census.of(graph, puzzle.maze.starts(), ample).arrangements > 30_000_000 { continue }
    walk = puzzle.walk(edit rng, 200)
    puzzle.check_slow_start(graph, walk[walk.size - 1], edit tally)
    puzzle.check_slow_start(graph, puzzle.with_swap(edit rng, puzzle.start), edit tally)
  }

  for _ in 0..300 {
    puzzle = Puzzle.in_corridors(edit rng) else continue
    if puzzle.whole_graph() is none { continue }
    puzzle.check_planner_bytes(puzzle.with_swap(edit rng, puzzle.start), edit tally)
  }

  for _ in 0..400 {
    puzzle = Puzzle.drawn(edit rng, 7, 12) else continue
    walk = puzzle.walk(edit rng, 5 + rng.below(60))
    puzzle.compare_ways_back(walk[walk.size - 1], edit tally)
  }

  Console.print("{tally}")
  if min(min(tally.solved, tally.unsolvable), min(tally.walks, tally.censuses)) < 200
      or min(min(tally.sized, tally.slow_starts), tally.corridors) < 50
      or min(tally.ways_back, tally.dead_ends) < 50 {
    panic("too few cases were checked")
  }
}
