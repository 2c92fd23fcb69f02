// The position sensors. They measure every marble on every tick, but only to a tenth of a
// millimeter, and each reading takes a while to arrive.
import ./geometry { Ball }
import ./vector { Vector, millimeter }

pub const resolution = millimeter / 10

// In ticks.
pub type Delay = Int where 0 <= it <= 10_000

pub data Reading { taken_at: Int, positions: List<Vector> }

pub type Sensors { pub readonly delay: Delay, on_the_way: Deque<Reading> }

pub fn Sensors.new(delay: Delay) -> Sensors { Sensors { delay, on_the_way: Deque() } }

// Takes this tick's reading, and returns the earlier one that arrives now, if there is one yet.
pub fn Sensors.sense(edit self, now: Int, balls: [Ball]) -> Reading? {
  claim if result is some(reading) { reading.taken_at + @delay <= now }

  positions = balls.map(ball => Vector { x: rounded(ball.position.x), y: rounded(ball.position.y) })
  @on_the_way.push_back(Reading { taken_at: now, positions })
  if @on_the_way[0].taken_at + @delay > now { return none }
  @on_the_way.pop_front()
}

fn rounded(coordinate: Int) -> Int { (coordinate + resolution / 2).round_down(resolution) }

test "a reading arrives rounded, and late by exactly the delay" {
  delay = each(0, 1, 7)
  var sensors = Sensors.new(delay)
  for now in 0..20 {
    ball = Ball {
      position: Vector { x: now * millimeter + 49_999, y: 50_000 },
      velocity: vector.zero,
    }

    reading = sensors.sense(now, [ball])
    then = now - delay
    positions: List<Vector> = [Vector { x: then * millimeter, y: 100_000 }]
    expect reading == if then < 0 { none } else { Reading { taken_at: then, positions } }
  }
}
