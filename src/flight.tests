import ./grid { Tilt }
import ./memory { OutOfMemory }
import ./motors { degree }
import ./plain
import ./samples { Crowded, ample, room_of }
import ./simulated { Degrees }

// Returns the maze with its goals where the tilts leave the marbles, and the moves that lose none.
fn planned(maze: Maze, tilts: [Tilt]) -> (Maze, List<Move>) {
  grid = Grid.new(maze)
  var plan = List<Move>(), from = grid.pack(maze.starts())
  for tilt in tilts {
    next = grid.after(from, tilt) else continue
    plan.push(Move { from, tilt })
    from = next
  }

  (samples.with_goals(maze, grid.unpack(from)), plan)
}

// Makes the moves one after another, and returns the commands or the first move that fails.
fn plain_flight(maze: Maze, hardware: Hardware, plan: [Move]) -> (List<Command>, Setback?) {
  grid = Grid.new(maze)
  var pilot = Pilot.new(maze, hardware)
  for index, move in plan {
    pilot = (plain.make_move(pilot, move.tilt, planned_cells(grid, move)) catch fault {
      return ([], Setback { move, number: index + 1, fault })
    }).0
  }

  if plan.is_empty() { ([], none) } else { (pilot.leveled(maze.goals()).commands, none) }
}

fn expect_plain_flight(start: Maze, hardware: Hardware, tilts: [Tilt]) {
  (maze, plan) = planned(start, tilts)
  expected = plain_flight(maze, hardware, plan)
  grid = Grid.new(maze)
  replay = fly(maze, grid, hardware, plan, ample) catch Setback(setback) {
    expect expected == ([], setback)
    return
  }

  expect expected == (replay.commands, none)
}

test "it gives the commands that one move at a time would" (
  crowded: Crowded,
  degrees: Degrees,
  tilts: [Tilt; 3],
) {
  set_time_limit(300s)
  hardware = Hardware { slope: degrees * degree, motor_speed: 500, sensor_delay: 10 }
  expect_plain_flight(crowded.maze(), hardware, tilts)
}

test "a move that wouldn't survive leveling is made again, and so is the one after it" {
  set_time_limit(120s)
  start = Maze.parse("# . dD .\ncC . . bB\n. . aA .")
  hardware = Hardware { slope: 13 * degree, motor_speed: 500, sensor_delay: 10 }
  (maze, plan) = planned(start, [:south, :west])
  grid = Grid.new(maze)
  (first, _) = Pilot.new(maze, hardware).tried(:south, planned_cells(grid, plan[0]))
  :made(second) = try_move(grid, first, plan[1], :swing) else panic("the swing looks right")
  expect second.style == :swing and check_leveling(grid, second.pilot, plan[1]) is :failed(_)

  expect_plain_flight(start, hardware, [:south, :west])
  expect_plain_flight(start, hardware, [:south, :west, :north])
}

test "a flight needs room for its commands, and for its escapes" {
  set_time_limit(120s)
  hardware = Hardware { slope: 15 * degree, motor_speed: 500, sensor_delay: 0 }
  fits = [(".", 4), (".", 40), ("O", 4)].map(((edge, tilts)) => {
    start = Maze.parse("aA{" .".repeat(39)}\n" + "{edge} ".repeat(40))
    (maze, plan) = planned(start, List.filled_by(tilts, at => [Tilt.east, :west][at % 2]))
    _ = fly(maze, Grid.new(maze), hardware, plan, room_of(8000)) catch OutOfMemory(_) {
      return false
    }

    true
  })

  expect fits == [true, false, false]
}

// One pilot flies a whole plan here, with the readings that are still on their way after each leg.
// Returns whether it could.
fn check_two_legs(maze: Maze, hardware: Hardware, plan: [Move], pause: Size) -> Bool {
  grid = Grid.new(maze)
  legs = [plan[..plan.size / 2], plan[plan.size / 2..]]
  start = Board.new(maze, hardware.motor_speed)
  flown = some(fly_legs(start, grid, hardware, legs, pause, ample)) catch _ { none }

  var pilot = Pilot.new(maze, hardware), levelings = List<Int>()
  for leg in legs {
    for move in leg {
      pilot = (plain.make_move(pilot, move.tilt, planned_cells(grid, move)) catch _ {
        expect flown is none
        return false
      }).0
    }

    pilot = pilot.leveled(planned_cells(grid, leg[leg.size - 1]))
    levelings.push(pilot.commands.size - 1)
  }

  var expected = copy pilot.commands
  for at in levelings { expected[at].ticks += pause }
  expect flown is some(replay) and replay.commands == expected
  true
}

type Delay = Int where 0 <= it <= 400

test "legs get the commands that one pilot would give, and a pause after each" (
  crowded: Crowded,
  tilts: [Tilt; 4],
  sensor_delay: Delay,
  pause: u8,
) {
  set_time_limit(300s)
  hardware = Hardware { slope: 8 * degree, motor_speed: 500, sensor_delay }
  (maze, plan) = planned(crowded.maze(), tilts)
  if plan.size >= 2 { _ = check_two_legs(maze, hardware, plan, pause) }
}

// Moves hardly ever fail at 8 degrees. This tilt is too weak, but only the second leg moves a
// marble.
test "legs aren't flown if one pilot couldn't fly them" {
  hardware = Hardware { slope: 2 * degree, motor_speed: 500, sensor_delay: 10 }
  (maze, plan) = planned(Maze.parse("aA . ."), [:west, :east])
  expect not check_two_legs(maze, hardware, plan, 0)
}
