test "a marble that starts touching a wall only bounces if it moves toward it" {
  maze = Maze.parse("a #\nA .")
  position = Vector { x: cell_size - marble_radius - each(0, 1, 2), y: cell_size / 2 }
  ball = Ball { position, velocity: Vector { x: each(139..145), y: 0 } }
  var marbles = Marbles.new(maze, [ball])
  marbles.roll(maze, vector.zero)
  velocity = forces.next_velocity(ball, vector.zero, [ball])
  expect marbles.balls() == [geometry.roll(maze, Ball { position, velocity })]
}

test "a marble at nearly the greatest speed moves as it does singly" {
  maze = Maze.parse("a . .\n. . A")
  velocity = Vector { x: each(max_step / 2, max_step - 1), y: each(0, 7, max_step / 2) }
  ball = Ball { position: center_of(Cell { row: 0, column: 1 }), velocity }
  var marbles = Marbles.new(maze, [ball])
  marbles.roll(maze, vector.zero)
  expect marbles.balls() == [
    geometry.roll(maze, Ball { ..ball, velocity: forces.next_velocity(ball, vector.zero, [ball]) }),
  ]
}
