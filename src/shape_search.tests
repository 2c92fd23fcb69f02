import random
import ./plain
import ./samples { Crowded, Sample, ample }
import ./search { Request }

fn by_shapes(
  maze: Maze,
  goal: [Cell],
  trusted_size: Int = usual_trusted_size,
) -> (Outcome, Effort)? {
  var room = ample
  shortest_path(maze, Grid.new(maze), goal, edit room, trusted_size)
}

// Random goals can seldom be reached, so this also tries the farthest arrangement, another that can
// be reached, and that one with two marbles swapped.
fn expect_same_answers(maze: Maze, seed: u32) {
  grid = Grid.new(maze)
  distances = plain.distances(maze)
  var rng = random.new(seed)
  picked = distances.key_at(rng.below(distances.size))
  var swapped = copy picked
  swapped.swap(0, rng.below(swapped.size))
  for goal in [maze.goals(), copy distances.key_at(distances.size - 1), copy picked, swapped] {
    (outcome, effort) = by_shapes(maze, goal) else {
      expect maze.marbles.size <= 2
      continue
    }

    request = Request { start: grid.pack(maze.starts()), goal: grid.pack(goal) }
    expect outcome == search.shortest_path(grid, request, ample).0
    match distances.get(goal) {
      none => expect outcome == :no_path and effort.arrangements == distances.size
      some(distance) => expect outcome is :found(path) and path.size == distance
    }
  }
}

test "it agrees with the plain search, and picks the same way as the other" (sample: Sample) {
  set_time_limit(120s)
  expect_same_answers(sample.maze(), sample.seed)
}

test "so it does on a crowded board" (crowded: Crowded) {
  set_time_limit(600s)
  expect_same_answers(crowded.maze(), crowded.seed)
}

test "marbles can't swap places in a lane, or cross a hole" {
  maze = Maze.parse(each("aB . bA # cC", "a O A # bB # cC"))
  expect by_shapes(maze, maze.goals())?.0 == :no_path
}

test "a large graph is given up if its marbles never trade places" {
  rooms = Maze.parse("a . . # b . . # c . #\n# A . # . B # # . C .\n. . . # . . . # # . .")
  expect by_shapes(rooms, rooms.goals(), trusted_size: 10) is none
  expect by_shapes(rooms, rooms.goals()) is some((:no_path, _))
}

test "only marbles that share a stretch of floor can be in another order" {
  expect possible_orders(Maze.parse("aA # bB O cC")) == 1
  expect possible_orders(Maze.parse("aA # bB # cC\n. . . # dD")) == 4
  expect possible_orders(Maze.parse("aA # bB # cC\n. . . . .")) == 6
}

const draft: [u8] = embed "../mazes/drafts/16-7-in-27.txt"

// Its layers are large enough to be shared among cores.
test "a large graph is kept if they do" {
  set_time_limit(120s)
  maze = Maze.parse(draft.utf8_lossy())
  expect by_shapes(maze, maze.goals(), trusted_size: 10_000) is some((:found(path), _))
    and path.size == 27
}

test "a way is found after the census, if the first attempts ran out of time" {
  maze = Maze.parse(". a d D B\n. . . C #\n. . . b A\nc # # . .")
  expect by_shapes(maze, maze.goals()) is some((:found(path), _)) and path.size == 16
}
