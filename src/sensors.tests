import ./maze { Maze }

fn marble_at(x: Int, y: Int) -> Marbles {
  Marbles.new(Maze.parse("a A"), [Ball { position: Vector { x, y }, velocity: vector.zero }])
}

test "a reading arrives rounded, and late by exactly the delay" {
  delay = each(0, 1, 7)
  var sensors = Sensors.new(delay)
  for now in 1..=20 {
    reading = sensors.sense(marble_at(now * millimeter + 49_999, 50_000))
    then = now - delay
    expect reading.map(arrived => (arrived.taken_at, arrived.position(0)))
      == if then < 1 { none } else { (then, Vector { x: then * millimeter, y: 100_000 }) }
  }
}

test "readings are near if the distance between them is within the tolerance" {
  (across, down) = (each(-3..=3), each(-3..=3))
  var sensors = Sensors.new(0)
  (some(earlier), some(later)) = (
    sensors.sense(marble_at(50 * resolution, 50 * resolution)),
    sensors.sense(marble_at((50 + across) * resolution, (50 + down) * resolution)),
  ) else panic("there's no delay")

  distance = later.position(0).minus(earlier.position(0)).length()
  expect later.is_near(earlier, 2) == (distance <= 2 * resolution)
}
