import ./memory { OutOfMemory }
import ./samples { ample, room_of }
import ./simulated { board_of, replay_of, tilt }

const corner = "a . .\n. . A"
const around_corner: List<Command> = [tilt(8, 0, 1224), tilt(0, 8, 1555), tilt(0, 0, 1200)]

test "each command's length is rounded up, and not the time at which it begins" {
  replay = replay_in_steps(replay_of(corner, around_corner), board_of(corner), 100, ample)
  expect replay.commands == [tilt(8, 0, 1300), tilt(0, 8, 1600), tilt(0, 0, 1200)]
  expect replay.scenes.map(scene => scene.starts_at) == [0, 1300, 2900]
}

test "commands that are rounded up may lose a marble" {
  drawing = "a A . . O"
  flown = replay_of(drawing, [tilt(8, 0, 200), tilt(0, 0, 2000)])
  expect replay_in_steps(flown, board_of(drawing), 1000, ample) fails :fell(_)
}

test "commands that need no rounding are still run, if the board is another" {
  flown = replay_of(corner, around_corner)
  expect replay_in_steps(flown, board_of("a O .\n. . A"), 1, ample) fails :fell(_)
}

test "a run needs room, but only if there's something to round" {
  flown = replay_of(corner, around_corner)
  expect replay_in_steps(flown, flown.start, 1, room_of(0)).commands == around_corner
  expect replay_in_steps(flown, flown.start, 100, room_of(3000)) fails OutOfMemory { .. }
}

test "a run needs room for its escapes" {
  drawing = "a . . A\nO O O O"
  flown = replay_of(drawing, [tilt(8, 0, 1224), tilt(0, 0, 1200)])
  expect replay_in_steps(flown, flown.start, 100, room_of(2500)) fails OutOfMemory { .. }
  expect replay_in_steps(flown, flown.start, 100, room_of(3000)).duration() == 2500
}
