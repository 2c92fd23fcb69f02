import ./simulated { board_of, replay_of, rest, tilt }

// There's one marble, in the first row.
fn in_columns(columns: [Int]) -> List<List<Cell>> {
  columns.map(column => [Cell { row: 0, column }])
}

const there_and_back: List<Command> = [tilt(-8, 0, 900), rest, tilt(8, 0, 900), rest]

test "a lap that leaves the board as an earlier one did lasts forever" {
  lap = Lap.checked(replay_of(". . aA", there_and_back), in_columns([0, 0, 2, 2]))
  expect lap.lasts_forever and not lap.first.end.is_identical_to(lap.first.start)
}

test "a lap goes wrong if a tilt ends off its plan, but a leveling may" {
  first = replay_of(". . aA", there_and_back)
  expect Lap.checked(first, in_columns(each([1, 0, 2, 2], [0, 0, 1, 2]))) fails WentWrong { lap: 1 }
  expect Lap.checked(first, in_columns([0, 1, 2, 1])).lasts_forever
}

fn goes_right_once(drawing: Str, commands: [Command], columns: [Int]) -> Bool {
  var board = board_of(drawing)
  run_lap(edit board, commands, in_columns(columns))
}

test "a lap goes wrong if it loses a marble, though it would have ended in the goal" {
  commands = [tilt(-15, 0, 900), rest, tilt(15, 0, 900), rest]
  expect goes_right_once(". . aA", commands, [0, 0, 2, 2])
  expect not goes_right_once(". O aA", commands, [0, 0, 2, 2])
}

test "a lap goes wrong unless it ends at rest in the goals" {
  expect goes_right_once("a . A", [tilt(8, 0, 900), rest], [2, 2])
  expect not goes_right_once("a A .", [tilt(8, 0, 900), rest], [2, 2])
  expect not goes_right_once("a . A", [tilt(8, 0, 900), tilt(0, 0, 90)], [2, 2])
  expect not goes_right_once("a . A", [tilt(8, 0, 900)], [2])
}
