import ./samples { Sample }

// Makes a vector from tenths of a millimeter.
fn tenths(x: Int, y: Int) -> Vector { Vector { x: x * 100_000, y: y * 100_000 } }

test "with nothing in the way, a marble moves by its velocity" {
  ball = Ball { position: tenths(100, 100), velocity: tenths(7, 1) }
  expect roll(Maze.parse("a A"), ball) == Ball { ..ball, position: tenths(107, 101) }
}

test "a wall turns a marble back, and doesn't slow it along the wall, even at a joint" {
  y = each(190, 199, 200, 201)
  ball = Ball { position: tenths(100, y), velocity: tenths(10, 1) }
  bounced = roll(Maze.parse("a #\nA #"), ball)
  expect bounced.position == tenths(105, y + 1).minus(Vector { x: 2, y: 0 })
  expect bounced.velocity == tenths(-4, 1)
}

test "in a corner, a marble bounces off both walls" {
  ball = Ball { position: tenths(100, 100), velocity: tenths(-10, -20) }
  expect roll(Maze.parse("a A"), ball).velocity == tenths(4, 8)
}

test "a wall's corner knocks a marble aside" {
  ball = Ball { position: tenths(150, 115), velocity: tenths(10, 0) }
  bounced = roll(Maze.parse("a A\n. #"), ball)
  expect 0 < bounced.velocity.x < ball.velocity.x and bounced.velocity.y < 0
}

type Speed = Int where -10 <= it <= 10

test "a marble that's thrown about never overlaps a wall or gains speed" (
  sample: Sample,
  throws: List<(Speed, Speed)>,
) {
  maze = sample.maze()
  var ball = Ball { position: center_of(maze.starts()[0]), velocity: tenths(0, 0) }
  for (x, y) in throws {
    ball.velocity = tenths(x, y)
    for _ in 0..30 {
      speed = ball.velocity.length()
      ball = roll(maze, ball)
      expect ball.velocity.length() <= speed + 2
      for dx in [-1, 0, 1] {
        for dy in [-1, 0, 1] {
          // These points are just inside the marble, which may touch a wall.
          reach = if dx != 0 and dy != 0 { 6_717_513 } else { marble_radius - 1 }
          rim = ball.position.plus(Vector { x: dx * reach, y: dy * reach })
          expect maze.tile(cell_at(rim)) != :wall
        }
      }
    }
  }
}

test "a marble falls once its center is inside a hole's rim" {
  maze = Maze.parse("a O\nA .")
  hole = Cell { row: 0, column: 1 }
  expect hole_under(maze, tenths(201, 100)) == hole
  expect hole_under(maze, each(tenths(200, 100), tenths(210, 190))) is none
}

fn approaches(maze: Maze, point: Vector) -> List<Approach> {
  var found = List<Approach>()
  each_hole_near(maze, point, approach => found.push(approach))
  found
}

test "the gap is measured to the rim of each hole that's near" {
  maze = Maze.parse("O a O . A")
  expect approaches(maze, tenths(320, 100)) == [
    Approach { hole: Cell { row: 0, column: 0 }, gap: 12 * millimeter },
    Approach { hole: Cell { row: 0, column: 2 }, gap: 8 * millimeter },
  ]
  expect approaches(maze, tenths(900, 100)).is_empty()
}
