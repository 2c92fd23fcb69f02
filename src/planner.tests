import ./memory { OutOfMemory }
import ./plain
import ./samples { Sample, ample, room_of }

type Bytes = Int where 0 <= it <= 20_000

// The goals are the farthest arrangement, and that with two marbles swapped.
test "with little room, a search gives its usual answer or none" (sample: Sample, bytes: Bytes) {
  set_time_limit(120s)
  maze = sample.maze()
  grid = Grid.new(maze)
  reachable = plain.distances(maze)
  var goal = copy reachable.key_at(reachable.size - 1)
  if each(false, true) { goal.swap(0, goal.size - 1) }
  request = Request { start: grid.pack(maze.starts()), goal: grid.pack(goal) }
  cramped = first_plan(maze, request, room_of(bytes)) catch OutOfMemory(_) { return }
  expect cramped == first_plan(maze, request, ample)
}

fn first_plan(maze: Maze, request: Request, take room: Room) -> (Outcome, Effort) {
  find_plan(maze, Grid.new(maze), request, edit room)
}

test "a search leaves less room for the next, if it went by shapes" {
  maze = Maze.parse(". a d D B\n. . . C #\n. . . b A\nc # # . .")
  grid = Grid.new(maze)
  max_arrangements = each(none, some(1_000_000))
  (start, goal) = (grid.pack(maze.starts()), grid.pack(maze.goals()))
  var room = ample
  _ = find_plan(maze, grid, Request { start, goal, max_arrangements }, edit room)
  expect (room.for_search().bytes < ample.bytes) == (max_arrangements is none)
}
