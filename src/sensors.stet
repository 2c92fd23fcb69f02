// The position sensors. They measure every marble on every tick, but only to a tenth of a
// millimeter, and each reading takes a while to arrive.
import ./geometry { Ball }
import ./marbles { Marbles, Row }
import ./maze { max_marbles }
import ./vector { Vector, millimeter }
import ./whole { int, is_whole }

pub const resolution = millimeter / 10

// In ticks.
pub type Delay = Int where 0 <= it <= 10_000

// Each marble's x and y are whole numbers of the resolution.
pub type Reading { pub readonly taken_at: Int, x: Row, y: Row }

pub fn Reading.position(self, marble: Int) -> Vector {
  claim if 0 <= marble < max_marbles and is_whole(@x[marble]) and is_whole(@y[marble]) {
    result.x == int(@x[marble]) * resolution and result.y == int(@y[marble]) * resolution
  }

  whole.vector(@x[marble], @y[marble]).scaled(resolution, 1)
}

// Returns whether each marble is within this many times the resolution of where it was.
pub inline fn Reading.is_near(self, earlier: Reading, tolerance: Int) -> Bool {
  var moved: u32 = 0
  for k in 0..max_marbles {
    (across, down) = (@x[k] - earlier.x[k], @y[k] - earlier.y[k])
    moved |= if across * across + down * down > F64(tolerance * tolerance) {
      u32(1) << k
    } else {
      0
    }
  }

  moved == 0
}

// Each marble's position is right to within half of the resolution.
pub spec fn Reading.shows(self, balls: [Ball]) -> Bool {
  balls.size <= max_marbles and every k, ball in balls {
    is_nearest(@x[k], ball.position.x) and is_nearest(@y[k], ball.position.y)
  }
}

spec fn is_nearest(steps: F64, coordinate: Int) -> Bool {
  is_whole(steps) and -resolution / 2 < int(steps) * resolution - coordinate <= resolution / 2
}

// `now` counts the ticks, and `history[t - 1]` has the marbles as they were at tick t.
pub type Sensors {
  pub readonly delay: Delay,
  pub readonly now: Size = 0,
  pub readonly history: ProofOnly<List<List<Ball>>> = proof_only([]),
  on_the_way: Deque<Reading> = Deque(),
}
  claim @history.size == @now and @on_the_way.size == min(@delay, @now)
  claim every i, reading in @on_the_way.items() {
    reading.taken_at == @now - @on_the_way.size + i + 1
      and reading.shows(@history[reading.taken_at - 1])
  }

pub fn Sensors.new(delay: Delay) -> Sensors {
  claim result.delay == delay and result.now == 0

  Sensors { delay }
}

// Takes the next tick's reading, and returns the earlier one that arrives now, if there is one yet.
pub simd fn Sensors.sense(edit self, marbles: Marbles) -> Reading? {
  proved require every k in 0..marbles.count { marbles.is_whole(k) }
  claim @delay == old @delay and @now == old @now + 1 and @history == old @history + [marbles.all()]

  // A reading is late by just the delay, and shows the marbles as they were when it was taken.
  claim (result is none) == (@now <= @delay)
  claim if result is some(reading) {
    reading.taken_at + @delay == @now and reading.shows(@history[reading.taken_at - 1])
  }

  (x, y) = marbles.positions()
  reading = Reading { taken_at: @now + 1, x: rounded(x), y: rounded(y) }
  prove reading.shows(marbles.all())
  @now += 1
  @history = proof_only(@history + [marbles.all()])
  @on_the_way.push_back(reading)
  if @on_the_way.size <= @delay { return none }
  @on_the_way.pop_front()
}

inline fn rounded(coordinates: Row) -> Row {
  claim every k, coordinate in coordinates {
    if is_whole(coordinate) and 0 <= int(coordinate) <= whole.max_coordinate - resolution {
      is_nearest(result[k], int(coordinate))
    }
  } by {
    whole.adds(coordinate, F64(resolution / 2))
  }

  var steps = copy coordinates
  for k in 0..max_marbles {
    steps[k] = whole.fraction(coordinates[k] + F64(resolution / 2), 1, resolution)
  }

  steps
}
