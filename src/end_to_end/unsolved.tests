// The reports for a maze that has no solution, or that the tool gives up on.
import server/scenarios { CommandResult, run_command }
import ../grid { Tilt }
import ../main { with_tool }
import ../maze { Maze }
import ../plain
import ../samples { Sample }

// Returns the line for a tilt that would move a marble out of its goal. If it moves any of them, it
// moves one that has no marble and no wall in front of it.
fn loose_line(maze: Maze, tilt: Tilt) -> Text? {
  goals = maze.goals()
  if plain.after_tilt(maze, goals, tilt) == goals { return none }
  loose = maze.marbles.filter(marble => {
    next = plain.next_cell(marble.goal, tilt)
    maze.tile(next) != :wall and not goals.has(next)
  })

  first = loose.min_by(marble => marble.name) else panic("some marble moved")
  "  {tilt.name}: nothing stops marble {first.name} at {first.goal}\n"
}

test "a maze with no solution exits with 1" with scenarios {
  with_tool(() => {
    stdout = "Unsolvable: no sequence of tilts puts every marble in its goal.\n\n"
      + "The search kept 1 arrangement in 96 bytes.\n"
    expect run_command("", input: "a O A") == CommandResult { exit_code: 1, stdout }
  })
}

test "goals that no tilt could end in are refused, with a reason for each tilt" with scenarios {
  with_tool(() => {
    stdout = """
      Unsolvable: no tilt can leave every marble in its goal.
        north: nothing stops marble d at row 4, column 4
        east: nothing stops marble b at row 2, column 2
        south: nothing stops marble d at row 4, column 4
        west: nothing stops marble b at row 2, column 2

      """
    input = ". # . . .\n. B O . d\n. # . . .\nb . . D #\n. . . O .\n"
    expect run_command(each("", "--max-arrangements 1"), input)
      == CommandResult { exit_code: 1, stdout }
  })
}

// The tilt is too weak to move a marble, which keeps the simulation short.
test "a maze is searched just if it starts solved, or a tilt could leave it solved" (sample: Sample)
    with scenarios {
  set_time_limit(120s)
  maze = sample.maze()
  lines = Tilt.all.filter_map(tilt => loose_line(maze, tilt))
  with_tool(() => {
    result = run_command("--tilt 1 --motor-speed 500", input: sample.drawing())
    if lines.size < 4 or maze.starts() == maze.goals() {
      expect result.stdout.contains("\nThe search kept ")
      return
    }

    stdout = "Unsolvable: no tilt can leave every marble in its goal.\n" + lines.join("")
    expect result == CommandResult { exit_code: 1, stdout }
    expect not plain.distances(maze).has(maze.goals())
  })
}

test "a goal is stopped by another, whichever marble would get there first" with scenarios {
  with_tool(() => {
    stdout = "Unsolvable: no sequence of tilts puts every marble in its goal.\n\n"
      + "The search kept 14 arrangements in 1,109 bytes.\n"
    expect run_command("", input: ". . . . #\na b B A #\n. . . . .\n")
      == CommandResult { exit_code: 1, stdout }
  })
}

test "a maze that may yet have a solution exits with 3" with scenarios {
  with_tool(() => {
    limited = run_command("two --max-arrangements 3")
    expect limited.exit_code == 3 and limited.stdout.starts_with("Not solved: the search reached")
    weak = run_command("--tilt 1", input: "a . A")
    expect weak.exit_code == 3 and weak.stdout.starts_with("Not solved: the grid has a solution")
    expect weak.stdout.contains("tilt 1, east: marble a stopped off its plan, at row 1, column 1\n")
  })
}

test "a search may visit more than --max-arrangements before it gives up" with scenarios {
  with_tool(() => {
    input = "a .\n. A\n"
    stdout = """
      Not solved: the search reached its limit, so there may still be a solution.

      The search kept 3 arrangements in 241 bytes.

      """
    expect run_command("--max-arrangements 2", input) == CommandResult { exit_code: 3, stdout }
  })
}

test "each first move that fails on the board is listed" with scenarios {
  with_tool(() => {
    input = "a . .\n. # .\nb A B\n"
    stdout = """
      Not solved: the grid has a solution, but none worked on the simulated board.

      Moves that failed on the board:
        tilt 1, south: marble a stopped off its plan, at row 1, column 1
        tilt 1, north: marble b stopped off its plan, at row 3, column 1
        tilt 1, east: marble a stopped off its plan, at row 1, column 1

      The search kept 1 arrangement in 96 bytes.

      """
    expect run_command("--tilt 2", input) == CommandResult { exit_code: 3, stdout }
  })
}
