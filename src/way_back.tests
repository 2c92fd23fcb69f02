import random
import ./grid { Tilt }
import ./memory { OutOfMemory }
import ./plain
import ./samples { Crowded, Sample, ample, room_of }

fn plan_of(maze: Maze) -> List<Move> {
  grid = Grid.new(maze)
  request = Request { start: grid.pack(maze.starts()), goal: grid.pack(maze.goals()) }
  var room = ample
  (:found(plan), _) =
    planner.find_plan(maze, grid, request, edit room) else panic("it has no solution")
  plan
}

fn way_back_of(drawing: Str, max_arrangements: Int? = none, take room: Room = ample) -> WayBack {
  maze = Maze.parse(drawing)
  find(maze, Grid.new(maze), plan_of(maze), edit room, max_arrangements)
}

fn WayBack.tilts(self) -> (Int, List<Tilt>)? {
  :found(point, moves) = self else return none
  (point, moves.map(move => move.tilt))
}

test "it goes back to the start, though a later point is nearer" {
  expect way_back_of("b . .\n# O B\n# # #\nd . D").tilts() == (0, [:north, :west])
}

test "it goes back to a later point if it can't reach the start" {
  expect way_back_of(". a .\n# # A").tilts() == (1, [:north])
}

test "there's no way back if the maze starts solved, or no point can be reached" {
  expect way_back_of(each("aA .", ". a A", ". . aB A\n. b . .\n. . . #\nO . # .")) == :no_way
}

test "a limit doesn't make it settle for a later point" {
  drawing = "a . .\n# # .\n# # .\nA . ."
  expect way_back_of(drawing, max_arrangements: 2) == :gave_up
  expect way_back_of(drawing, max_arrangements: 3).tilts() == (0, [:east, :north, :west])
  expect way_back_of(drawing, room: room_of(0)) fails OutOfMemory { .. }
}

test "a start that no tilt could end in is ruled out without a search" {
  expect way_back_of(". . .\n. a A\n. . .", room: room_of(0)) == :no_way
}

// Returns the maze with its goals where some random tilts leave the marbles.
fn solvable(maze: Maze, seed: u16) -> Maze {
  var rng = random.new(seed), cells = maze.starts()
  for _ in 0..rng.below(200) {
    cells = plain.after_tilt(maze, cells, Tilt.all[rng.below(4)]) else continue
  }

  samples.with_goals(maze, cells)
}

// It looks up every point among all the arrangements that the goals lead to.
fn expect_plain_way(maze: Maze, limit: u8) {
  (grid, plan) = (Grid.new(maze), plan_of(maze))
  points = plan.map(move => grid.unpack(move.from))
  distances = plain.distances_from(maze, maze.goals())
  for max_arrangements in [none, some(Int(limit) + 1)] {
    var room = ample
    match find(maze, grid, plan, edit room, max_arrangements) {
      :no_way => expect not points.any(cells => distances.has(cells))
      :gave_up => expect max_arrangements is some(most) and most < distances.size
      :found(point, moves) => {
        expect points.find_where(cells => distances.has(cells)) == point
        expect moves.size == distances.get(points[point])
        var cells = maze.goals()
        for move in moves {
          expect grid.unpack(move.from) == cells
          cells = plain.after_tilt(maze, cells, move.tilt) else panic("a marble was lost")
        }

        expect cells == points[point]
      }
    }
  }
}

test "it agrees with the plain search" (sample: Sample, seed: u16, limit: u8) {
  set_time_limit(120s)
  expect_plain_way(solvable(sample.maze(), seed), limit)
}

test "so it does on a crowded board" (crowded: Crowded, seed: u16, limit: u8) {
  set_time_limit(600s)
  expect_plain_way(solvable(crowded.maze(), seed), limit)
}
