// The position sensors. They measure every marble on every tick, but only to a tenth of a
// millimeter, and each reading takes a while to arrive.
import ./marbles { Marbles, Row }
import ./maze { max_marbles }
import ./vector { Vector, millimeter }
import ./whole

pub const resolution = millimeter / 10

// In ticks.
pub type Delay = Int where 0 <= it <= 10_000

// Each marble's x and y are whole numbers of the resolution.
pub type Reading { pub readonly taken_at: Int, x: Row, y: Row }

pub fn Reading.position(self, marble: Int) -> Vector {
  whole.vector(@x[marble], @y[marble]).scaled(resolution, 1)
}

// Returns whether each marble is within this many times the resolution of where it was.
pub inline fn Reading.is_near(self, earlier: Reading, tolerance: Int) -> Bool {
  var moved: u32 = 0
  for k in 0..max_marbles {
    (across, down) = (@x[k] - earlier.x[k], @y[k] - earlier.y[k])
    moved |= if across * across + down * down > F64(tolerance * tolerance) {
      u32(1) << k
    } else {
      0
    }
  }

  moved == 0
}

pub type Sensors { pub readonly delay: Delay, on_the_way: Deque<Reading> }

pub fn Sensors.new(delay: Delay) -> Sensors { Sensors { delay, on_the_way: Deque() } }

// Takes this tick's reading, and returns the earlier one that arrives now, if there is one yet.
pub simd fn Sensors.sense(edit self, now: Int, marbles: Marbles) -> Reading? {
  claim if result is some(reading) { reading.taken_at + @delay <= now }

  (x, y) = marbles.positions()
  @on_the_way.push_back(Reading { taken_at: now, x: rounded(x), y: rounded(y) })
  if @on_the_way[0].taken_at + @delay > now { return none }
  @on_the_way.pop_front()
}

inline fn rounded(coordinates: Row) -> Row {
  var steps = copy coordinates
  for k in 0..max_marbles {
    steps[k] = whole.fraction(coordinates[k] + F64(resolution / 2), 1, resolution)
  }

  steps
}
