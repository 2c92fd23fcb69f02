test "a fraction is exact at and beside each multiple of its denominator" (multiple: i32) {
  (numerator, denominator) = each((240, 1_000_000), (140, 100), (1, 8))
  value = Int(multiple) / 4096 * denominator + each(-1, 0, 1)
  expect fraction(F64(value), numerator, denominator) == F64(value * numerator / denominator)
}

test "a marble that starts touching a wall only bounces if it moves toward it" {
  maze = Maze.parse("a #\nA .")
  position = Vector { x: cell_size - marble_radius - each(0, 1, 2), y: cell_size / 2 }
  ball = Ball { position, velocity: Vector { x: each(139..145), y: 0 } }
  var marbles = Marbles.new(maze, [ball])
  marbles.roll(maze, vector.zero)
  velocity = forces.next_velocity(ball, vector.zero, [ball])
  expect marbles.balls() == [geometry.roll(maze, Ball { position, velocity })]
}
