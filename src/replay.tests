import ./motors { degree }
import ./pilot { Hardware }
import ./samples { Sample }
import ./simulated { replay_of, rest, tilt }
import ./solver
import ./vector { Vector, millimeter }

test "commands that solve the maze make a replay" {
  replay = replay_of("a . .\n. . A", [tilt(8, 0, 900), tilt(0, 8, 800), rest])
  expect replay.duration() == 3200 and replay.escapes().is_empty()
  expect replay.scenes.map(scene => (scene.starts_at, scene.cells[0].row, scene.cells[0].column))
    == [(0, 0, 2), (900, 1, 2), (1700, 1, 2)]
}

test "a run that loses a marble is rejected, though it would have ended in the goal" {
  expect replay_of("a O A", [tilt(15, 0, 900), rest]) fails :fell(Fall {
    marble: 0,
    hole: Cell { row: 0, column: 1 },
  })
}

test "a run is rejected if it ends tilted, or while a marble is moving" {
  expect replay_of("a . A", [tilt(8, 0, 900)]) fails :not_at_rest
  expect replay_of("a . A", [tilt(8, 0, 900), tilt(0, 0, 90)]) fails :not_at_rest
}

test "a run is rejected unless every marble ends in its own goal" {
  drawing = each("a A .", "a . B\nb . A", "a . A\nb B .")
  expect replay_of(drawing, [tilt(8, 0, 900), rest]) fails :not_in_goals
}

// The middle of a lane is 10 mm from the rim of a hole in the next. A slight lean to the south
// brings both marbles nearer.
test "the narrowest escapes come first" {
  drawing = "a . . A\n. . O .\n# # # #\nb . . B\n# O # #"
  straight = replay_of(drawing, [tilt(8, 0, 1200), rest]).escapes()
  expect straight.map(escape => (escape.marble, escape.hole.column, escape.gap / 10_000)).sorted()
    == [(0, 2, 1000), (1, 1, 1000)]

  nudged = replay_of(drawing, [tilt(8, 1, 1200), rest]).escapes()
  expect nudged.map(escape => escape.gap).is_sorted()
  expect nudged.size == 2 and nudged.all(escape => 9 * millimeter < escape.gap < 9_800_000)
}

// Returns each escape's hole by its row and column, and its gap in hundredths of a millimeter.
fn gaps(replay: Replay) -> List<(Int, Int, Int)> {
  replay.escapes().map(escape => (escape.hole.row, escape.hole.column, escape.gap / 10_000))
}

test "a marble that's between two holes escapes from both" {
  passing = replay_of(". O . .\na . . A\n. O . .", [tilt(8, 0, 1200), rest])
  expect gaps(passing) == [(0, 1, 1000), (2, 1, 1000)]

  // It later passes the second hole again, half a millimeter farther off, along the north wall.
  leaving = replay_of(". . . A\nO a O #", [tilt(0, -8, 900), tilt(8, -8, 1200), rest])
  expect gaps(leaving) == [(1, 0, 1000), (1, 2, 1000)]
}

// Returns an escape for every marble and every hole that's in or around its cell.
fn escapes_now(board: Board, at: Int) -> List<Escape> {
  var escapes = List<Escape>()
  for marble, ball in board.balls() {
    here = cell_at(ball.position)
    for row in here.row - 1..=here.row + 1 {
      for column in here.column - 1..=here.column + 1 {
        hole = Cell { row, column }
        if board.maze.tile(hole) != :hole { continue }
        center = Vector { x: (20 * column + 10) * millimeter, y: (20 * row + 10) * millimeter }
        gap = ball.position.minus(center).length() - 10 * millimeter
        escapes.push(Escape { marble, hole, gap, at })
      }
    }
  }

  escapes
}

// Returns the narrowest for each marble and hole, and the earliest of those that tie.
fn narrowest(escapes: [Escape]) -> Set<Escape> {
  groups = escapes.group_by(escape => (escape.marble, escape.hole))
  Set.of(groups.filter_map((_, group) => copy group.min_by(escape => (escape.gap, escape.at))))
}

test "no marble comes nearer to a hole beside it than its escape says" (sample: Sample) {
  set_time_limit(300s)
  maze = samples.with_nearby_goals(Maze.parse(sample.drawing().replace("# .", "O .")))
  hardware = Hardware { slope: 8 * degree, motor_speed: 100, sensor_delay: 0 }
  :solved(solution) = solver.answer_of(maze, hardware).verdict else panic("it wasn't solved")
  replay = solution.replay
  var board = Board.new(maze, hardware.motor_speed), now = 0, whole_run = List<Escape>()
  for index, command in replay.commands {
    var scene = List<Escape>()
    for _ in 0..command.ticks {
      board.tick(command.target)
      now += 1
      scene.append(escapes_now(board, now))
    }

    expect Set.of(replay.scenes[index].escapes) == narrowest(scene)
    whole_run.append(scene)
  }

  escapes = replay.escapes()
  expect Set.of(escapes) == narrowest(whole_run) and escapes.map(escape => escape.gap).is_sorted()
}
