// All of a board's marbles, moved side by side in the lanes of a vector. It gives just what
// forces.stet and geometry.stet do for one marble at a time.
//
// The whole nanometers are held in floats, and whole.stet has the arithmetic that keeps them exact.
part proofs/lanes, proofs/pushes, proofs/moves

import cpu/simd512
import ./forces
import ./geometry { Ball, cell_at, cell_size, center_of, marble_radius, max_step }
import ./maze { Cell, Maze, max_marbles }
import ./vector { Vector }
import ./whole

// There's a lane for each marble. Those that are left over hold a marble that never moves.
pub type Row = [F64; max_marbles]
type Marble = Int where 0 <= it < max_marbles

const zeros: Row = [0.0; max_marbles]
const half_cell = F64(cell_size / 2)
const diameter = 2 * marble_radius

const slack = F64(geometry.slack)

// The offset at which a marble touches a wall beside its cell, or one that it can't reach.
inline fn limit(has_wall: Bool) -> F64 {
  if has_wall { slack } else { F64(cell_size) }
}

// A marble may overlap a corner if the square of the distance to it is below this. It has room for
// that square's rounding.
inline fn corner_reach(is_wall: Bool) -> F64 {
  if is_wall { F64(marble_radius * marble_radius) - 0.5 } else { 0.0 }
}

// The marbles along one axis. An offset is from the center of the marble's cell, and the limits
// are the offsets at which it touches a wall.
type Track {
  centers: Row = zeros,
  offsets: Row = zeros,
  speeds: Row = zeros,
  low_limits: Row = zeros,
  high_limits: Row = zeros,
}

// Two marbles whose cells touch. `signs` has 1 in the first's lane and -1 in the second's.
type Pair { first: Marble, second: Marble, signs: Row }
  claim @first < @second
  claim every k, sign in @signs {
    sign == if k == @first { 1.0 } else if k == @second { -1.0 } else { 0.0 }
  }

pub type Marbles {
  pub readonly count: Int,
  is_real: Row = zeros,  // 1 or 0
  x: Track = Track {},
  y: Track = Track {},

  // The rest only changes when a marble enters another cell. For the cells to the northwest,
  // northeast, southwest and southeast, `corners` has the `corner_reach`.
  cells: [Cell; max_marbles] = [Cell { row: 0, column: 0 }; max_marbles],
  corners: [Row; 4] = [zeros; 4],
  pairs: List<Pair> = [],

  // Each has a bit for each marble: whether its cell is a hole, and whether one is or touches it.
  pub readonly in_hole_cells: u8 = 0,
  pub readonly near_holes: u8 = 0,
} where 0 <= count <= max_marbles

// The marble that a lane stands for.
pub spec fn Marbles.ball(self, k: Marble) -> Ball {
  Ball {
    position: Vector { x: @x.position(k), y: @y.position(k) },
    velocity: Vector { x: int(@x.speeds[k]), y: int(@y.speeds[k]) },
  }
}

pub spec fn Marbles.all(self) -> [Ball] {
  claim @are(result)

  range_list(0, @count).map(k => @ball(k))
}

pub spec fn Marbles.are(self, balls: [Ball]) -> Bool {
  balls.size == @count and every k in 0..@count { balls[k] == @ball(k) }
}

pub fn Marbles.new(maze: Maze, balls: [Ball]) -> Marbles {
  claim result.is_on(maze) and result.are(balls)

  var marbles = Marbles { count: balls.size }
  for marble, ball in balls {
    invariant marbles.count == balls.size
    invariant every k in 0..marble { marbles.is_sound(maze, k) and marbles.ball(k) == balls[k] }

    marbles.enter(maze, marble, cell_at(ball.position))
    marbles.set_ball(marble, ball)
  }

  marbles.find_pairs()
  marbles
}

pub inline fn Marbles.position(self, marble: Marble) -> Vector {
  claim if @is_whole(marble) { result == @ball(marble).position } by {
    position_is_whole(self, marble)
  }

  whole.vector(@x.centers[marble] + @x.offsets[marble], @y.centers[marble] + @y.offsets[marble])
}

pub fn Marbles.balls(self) -> List<Ball> {
  claim result.size == @count
  claim every maze: Maze {
    if @is_on(maze) { result == @all() }
  }

  claim every k, ball in result {
    if @is_whole(k) { ball == @ball(k) }
  }

  List.filled_by(@count, marble => {
    Ball {
      position: @position(marble),
      velocity: whole.vector(@x.speeds[marble], @y.speeds[marble]),
    }
  })
}

// Returns each marble's x and y.
pub inline fn Marbles.positions(self) -> (Row, Row) {
  claim every k in 0..max_marbles {
    if @is_whole(k) {
      holds(result.0[k], @ball(k).position.x) and holds(result.1[k], @ball(k).position.y)
    }
  } by {
    position_is_whole(self, k)
  }

  var x = zeros, y = zeros
  for k in 0..max_marbles {
    x[k] = @x.centers[k] + @x.offsets[k]
    y[k] = @y.centers[k] + @y.offsets[k]
  }

  (x, y)
}

pub inline fn Marbles.are_still(self) -> Bool {
  var moving = 0
  for k in 0..max_marbles { moving |= Int((@x.speeds[k] != 0.0) | (@y.speeds[k] != 0.0)) }
  moving == 0
}

// Unlike `==`, this tells the two zeros of a float apart.
pub fn Marbles.is_identical_to(self, other: Marbles) -> Bool {
  claim if result { identical(self, other) }

  self == other
    and have_same_bits(@is_real, other.is_real)
    and @x.is_identical_to(other.x)
    and @y.is_identical_to(other.y)
    and (every at, corner in @corners { have_same_bits(corner, other.corners[at]) })
    and every at, pair in @pairs { have_same_bits(pair.signs, other.pairs[at].signs) }
}

fn Track.is_identical_to(self, other: Track) -> Bool {
  claim if result { identical(self, other) }

  have_same_bits(@centers, other.centers)
    and have_same_bits(@offsets, other.offsets)
    and have_same_bits(@speeds, other.speeds)
    and have_same_bits(@low_limits, other.low_limits)
    and have_same_bits(@high_limits, other.high_limits)
}

fn have_same_bits(one: Row, other: Row) -> Bool {
  claim if result { identical(one, other) }

  every k in 0..max_marbles { one[k].bits() == other[k].bits() }
}

// Moves the marbles by one tick, with the same pull on them all.
pub simd fn Marbles.roll(edit self, maze: Maze, pull: Vector) {
  proved require @is_on(maze), pull.x.abs() <= max_step, pull.y.abs() <= max_step
  spec before = (old self).all()
  claim @is_on(maze) and @count == old @count

  // Each marble moves just as the plain code would move it.
  claim every k, ball in before {
    if forces.next_velocity(ball, pull, before) returns velocity {
      if geometry.roll(maze, Ball { ..ball, velocity }) returns plain { @ball(k) == plain }
    }
  }

  claim every k, ball in before {
    is_clear(maze, @ball(k).position) and is_open_between(maze, ball.position, @ball(k).position)
  }

  simd512.enable()
  (speed_x, speed_y) = @next_speeds(maze, pull)
  spec start = self
  @move(maze, speed_x, speed_y)
  prove every k, ball in before {
    is_clear(maze, @ball(k).position)
      and is_open_between(maze, ball.position, @ball(k).position)
      and if geometry.roll(maze, start.ball_at_speed(k, speed_x[k], speed_y[k])) returns plain {
        @ball(k) == plain
      }
  } by {
    unfold is_rolled(maze, start.ball_at_speed(k, speed_x[k], speed_y[k]), @ball(k))
  }
}

inline fn Marbles.next_speeds(self, maze: Maze, pull: Vector) -> (Row, Row) {
  proved require @is_on(maze), pull.x.abs() <= max_step, pull.y.abs() <= max_step
  claim every k, ball in @all() {
    hold(result.0[k], result.1[k], forces.exact_velocity(ball, pull, @all()), max_step)
  }

  (speed_x, speed_y) = @driven(maze, pull)
  if is_too_fast(speed_x, speed_y) { panic("drag limits a marble's speed") }
  var slowed_x = zeros, slowed_y = zeros
  for k in 0..max_marbles {
    (slowed_x[k], slowed_y[k]) = after_friction(speed_x[k], speed_y[k])
  }

  (slowed_x, slowed_y)
}

inline fn is_too_fast(speed_x: Row, speed_y: Row) -> Bool {
  claim result or every k in 0..max_marbles { is_slow(speed_x[k]) and is_slow(speed_y[k]) }

  var fast: u32 = 0
  for k in 0..max_marbles {
    fast |= if is_slow(speed_x[k]) & is_slow(speed_y[k]) { 0 } else { u32(1) << k }
  }

  fast != 0
}

inline fn is_slow(speed: F64) -> Bool {
  claim if result and is_whole(speed) { is_within(speed, max_step) }

  speed.abs() <= F64(max_step)
}

// Returns the speeds after every force but friction.
inline fn Marbles.driven(self, _maze: Maze, pull: Vector) -> (Row, Row) {
  proved require @is_on(_maze), pull.x.abs() <= max_step, pull.y.abs() <= max_step
  spec balls = @all()
  claim every k in 0..@count {
    hold(result.0[k], result.1[k], exact_driven(balls, k, pull), whole.limit)
  } by {
    all_pushes_are_listed(self, _maze, balls, k, @count)
  }

  var speed_x = @x.pulled(pull.x, @is_real), speed_y = @y.pulled(pull.y, @is_real)
  prove every k in 0..@count {
    hold(speed_x[k], speed_y[k], exact_pulled(balls[k], pull), 3 * max_step)
      and listed_pushes(balls, @pairs[..0], k, @count) == Motion { x: 0, y: 0 }
  } by {
    prove @is_sound(_maze, k)
    no_pairs_no_pushes(balls, @pairs[..0], k, @count)
  }

  for at, pair in @pairs {
    invariant every k in 0..@count {
      hold(
        speed_x[k],
        speed_y[k],
        exact_pulled(balls[k], pull).plus(listed_pushes(balls, @pairs[..at], k, @count)),
        (at + 2) * whole.max_speed,
      )
    }

    spec push = exact_push(balls[pair.first], balls[pair.second])
    prove every k in 0..@count {
      listed_pushes(balls, @pairs[..at + 1], k, @count)
        == listed_pushes(balls, @pairs[..at], k, @count)
          .plus(Motion { x: share(pair, k, push.x), y: share(pair, k, push.y) })
    } by {
      one_more_pair(balls, @pairs, at, k, @count)
    }

    prove @is_sound(_maze, pair.first) and @is_sound(_maze, pair.second)
    (push_x, push_y) = @push(pair) else continue
    speed_x = pair.pushed(speed_x, push_x)
    speed_y = pair.pushed(speed_y, push_y)
  }

  (speed_x, speed_y)
}

inline fn Pair.pushed(self, speeds: Row, push: F64) -> Row {
  proved require is_within(push, whole.max_speed)
  claim every k, speed in speeds {
    if is_within(speed, whole.limit - whole.max_speed) {
      holds(result[k], int(speed) + share(self, k, int(push)))
    }
  } by {
    whole.adds_signed(speed, @signs[k], push)
  }

  var pushed = zeros
  for k in 0..max_marbles { pushed[k] = speeds[k] + @signs[k] * push }
  pushed
}

inline fn after_friction(x: F64, y: F64) -> (F64, F64) {
  claim if is_within(x, max_step) and is_within(y, max_step) {
    hold(result.0, result.1, forces.exact_friction(Motion { x: int(x), y: int(y) }), max_step)
  }

  speed = whole.length(x, y)
  drag = whole.fraction(speed, 1, forces.drag)
  remaining = speed - F64(forces.rolling_resistance) - drag
  proof if is_within(x, max_step) and is_within(y, max_step) {
    friction_is_bounded(int(x), int(y))
    whole.length_bounds(int(x), int(y))
    whole.converts(0)
    whole.subtracts(speed, F64(forces.rolling_resistance))
    whole.subtracts(speed - F64(forces.rolling_resistance), drag)
    whole.compares(remaining, 0.0)
    unfold forces.exact_friction(Motion { x: int(x), y: int(y) })
  }

  (slowed_x, slowed_y) = (whole.scaled(x, remaining, speed), whole.scaled(y, remaining, speed))
  (if remaining <= 0.0 { 0.0 } else { slowed_x }, if remaining <= 0.0 { 0.0 } else { slowed_y })
}

// Returns the speeds after the board's pull and the dimples'.
inline fn Track.pulled(self, pull: Int, is_real: Row) -> Row {
  proved require pull.abs() <= max_step
  claim every k in 0..max_marbles {
    if @is_sound(k) and is_real[k] == 1.0 {
      holds(result[k], int(@speeds[k]) + pull - forces.exact_dimple(int(@offsets[k])))
    }
  } by {
    whole.converts(pull)
    whole.adds_signed(@speeds[k], is_real[k], F64(pull))
    whole.subtracts(@speeds[k] + is_real[k] * F64(pull), dimple(@offsets[k]))
  }

  var speeds = zeros
  for k in 0..max_marbles {
    speeds[k] = @speeds[k] + is_real[k] * F64(pull) - dimple(@offsets[k])
  }

  speeds
}

inline fn dimple(offset: F64) -> F64 {
  claim if is_whole(offset) { holds(result, forces.exact_dimple(int(offset))) }

  (low, high) = (F64(-forces.dimple_bottom_radius), F64(forces.dimple_bottom_radius))
  capped = if offset < high { offset } else { high }
  outward = if capped > low { capped } else { low }

  whole.fraction(outward, forces.dimple_pull, forces.dimple_bottom_radius)
}

// Returns the push on the first marble, which is the opposite of that on the second.
inline fn Marbles.push(self, pair: Pair) -> (F64, F64)? {
  spec one = @ball(pair.first)
  spec other = @ball(pair.second)
  proved require @is_whole(pair.first), @is_whole(pair.second)
  proved require (one.position.x - other.position.x).abs() <= 2 * cell_size
  proved require (one.position.y - other.position.y).abs() <= 2 * cell_size
  claim is_push(result, exact_push(one, other))

  (away_x, speed_x) = @x.between(pair.first, pair.second)
  (away_y, speed_y) = @y.between(pair.first, pair.second)
  contact(away_x, away_y, speed_x, speed_y)
}

// Returns the way to the first marble from the second, and how fast the second is catching up.
inline fn Track.between(self, first: Marble, second: Marble) -> (F64, F64) {
  proved require @is_whole(first), @is_whole(second)
  claim holds(result.0, @position(first) - @position(second))
  claim holds(result.1, int(@speeds[second]) - int(@speeds[first]))

  (cells, offsets) = (@centers[first] - @centers[second], @offsets[first] - @offsets[second])
  proof {
    whole.subtracts(@centers[first], @centers[second])
    whole.adds(cells, offsets)
  }

  (cells + offsets, @speeds[second] - @speeds[first])
}

inline fn contact(x: F64, y: F64, speed_x: F64, speed_y: F64) -> (F64, F64)? {
  proved require is_within(x, 2 * cell_size), is_within(y, 2 * cell_size)
  proved require is_within(speed_x, whole.max_speed), is_within(speed_y, whole.max_speed)
  claim is_push(result, exact_contact(int(x), int(y), int(speed_x), int(speed_y)))

  proof { whole.squares_compare(x, y, diameter * diameter) }

  if x * x + y * y >= F64(diameter * diameter) - 0.5 { return none }
  distance = whole.length(x, y)
  proof { whole.length_bounds(int(x), int(y)) }

  if distance == 0.0 { panic("two marbles can't be at one point") }
  proof whole.projection_bounds(int(speed_x), int(speed_y), int(x), int(y), int(distance))
  force = contact_force(distance, whole.projection(speed_x, speed_y, x, y, distance))
  proof {
    whole.scaling_shrinks(int(x), int(force), int(distance))
    whole.scaling_shrinks(int(y), int(force), int(distance))
  }

  (whole.scaled(x, force, distance), whole.scaled(y, force, distance))
}

inline fn contact_force(distance: F64, closing_speed: F64) -> F64 {
  proved require is_within(distance, diameter), is_within(closing_speed, 2 * whole.max_speed)
  claim holds(
    result,
    max(
      (diameter - int(distance)) / forces.contact_give
        + int(closing_speed) / forces.contact_damping,
      0,
    ),
  )

  spring = whole.fraction(F64(diameter) - distance, 1, forces.contact_give)
  damping = whole.fraction(closing_speed, 1, forces.contact_damping)
  proof {
    whole.subtracts(F64(diameter), distance)
    whole.adds(spring, damping)
  }

  if spring + damping < 0.0 { 0.0 } else { spring + damping }
}

// Moves each marble at its new speed, and bounces it off any wall that's in the way.
inline fn Marbles.move(edit self, maze: Maze, speed_x: Row, speed_y: Row) {
  proved require @is_on(maze)
  proved require every k in 0..@count {
    is_within(speed_x[k], max_step) and is_within(speed_y[k], max_step)
  }

  claim @is_on(maze) and @count == old @count
  claim every k in 0..@count {
    is_rolled(maze, (old self).ball_at_speed(k, speed_x[k], speed_y[k]), @ball(k))
  }

  unusual = @unusual_moves(maze, speed_x, speed_y)
  (before_x, before_y) = (@x.offsets, @y.offsets)
  @x.advance(speed_x)
  @y.advance(speed_y)
  prove every k in 0..@count {
    if not has_bit(unusual, k) {
      @is_sound(maze, k)
        and is_rolled(maze, (old self).ball_at_speed(k, speed_x[k], speed_y[k]), @ball(k))
    }
  } by {
    prove (old self).is_sound(maze, k)
    usual_move_is_plain(maze, old self, self, k, speed_x[k], speed_y[k])
  }

  if unusual != 0 {
    @move_singly(maze, unusual, before_x, before_y, speed_x, speed_y)
  }
}

// Returns a bit for each marble that would reach its cell's edge, or hit the corner of a wall and
// not a side.
inline fn Marbles.unusual_moves(self, _maze: Maze, speed_x: Row, speed_y: Row) -> u32 {
  proved require @is_on(_maze)
  proved require every k in 0..@count {
    is_within(speed_x[k], max_step) and is_within(speed_y[k], max_step)
  }

  claim every k in 0..@count {
    has_bit(result, k) or @is_usual_move(_maze, k, speed_x[k], speed_y[k])
  } by {
    prove @is_sound(_maze, k)
    whole.adds(@x.offsets[k], speed_x[k])
    whole.adds(@y.offsets[k], speed_y[k])
    stays_usual(self, _maze, k, @x.offsets[k] + speed_x[k], @y.offsets[k] + speed_y[k])
  }

  var unusual: u32 = 0
  for k in 0..max_marbles {
    invariant every j in 0..k {
      has_bit(unusual, j)
        or @is_usual_place(j, @x.offsets[j] + speed_x[j], @y.offsets[j] + speed_y[j])
    }

    is_usual_place = @is_usual_place(k, @x.offsets[k] + speed_x[k], @y.offsets[k] + speed_y[k])
    unusual |= if is_usual_place { 0 } else { u32(1) << k }
  }

  unusual
}

inline fn Marbles.is_usual_place(self, k: Marble, x: F64, y: F64) -> Bool {
  (edge_x, edge_y) = (half_cell - x.abs(), half_cell - y.abs())
  north_corner = if x < 0.0 { @corners[0][k] } else { @corners[1][k] }
  south_corner = if x < 0.0 { @corners[2][k] } else { @corners[3][k] }
  corner = if y < 0.0 { north_corner } else { south_corner }
  (edge_x > 0.0) & (edge_y > 0.0) & (edge_x * edge_x + edge_y * edge_y >= corner)
}

// Moves each marble at its speed, and bounces it off the side of a wall.
inline fn Track.advance(edit self, speeds: Row) {
  claim every k in 0..max_marbles {
    if (old self).can_advance(k, speeds[k]) { @has_advanced(old self, k, speeds[k]) }
  }

  claim identical(self, Track { ..old self, offsets: @offsets, speeds: @speeds })

  for k in 0..max_marbles {
    (@offsets[k], @speeds[k]) = advanced(@offsets[k], speeds[k], @low_limits[k], @high_limits[k])
  }
}

// Returns the next offset and speed.
inline fn advanced(before: F64, speed: F64, low: F64, high: F64) -> (F64, F64) {
  spec is_valid =
    is_within(before, cell_size / 2) and is_within(speed, max_step) and are_limits(low, high)
  spec line = Line { offset: int(before) + int(speed), speed: int(speed) }.off_walls(
    low == -slack,
    high == slack,
  )
  claim if is_valid {
    holds(result.0, line.offset) and holds(result.1, line.speed) and is_within(result.1, max_step)
  }

  rest = F64(geometry.slack - geometry.bounce_margin)
  offset = before + speed
  (is_low, is_high) = (offset < low, offset > high)
  lost = whole.fraction(speed, 100 + geometry.bounce_percent, 100)
  is_turned = (is_low & (speed < 0.0)) | (is_high & (speed > 0.0))
  proof if is_valid {
    whole.adds(before, speed)
    whole.subtracts(speed, lost)
    whole.converts(geometry.slack - geometry.bounce_margin)
    whole.negates(rest)
    whole.converts_back(offset)
    whole.converts_back(speed)
    prove is_low == (low == -slack and int(offset) < -geometry.slack)
    prove is_high == (high == slack and int(offset) > geometry.slack)
    prove (speed < 0.0) == (int(speed) < 0) and (speed > 0.0) == (int(speed) > 0)
  }

  (
    if is_low { -rest } else if is_high { rest } else { offset },
    if is_turned { speed - lost } else { speed },
  )
}

// Moves some marbles again, from their offsets before the tick.
fn Marbles.move_singly(
  edit self,
  maze: Maze,
  which: u32,
  before_x: Row,
  before_y: Row,
  speed_x: Row,
  speed_y: Row,
) {
  proved require are_all_pairs(@pairs, @cells, @count)
  proved require every k in 0..@count {
    @knows_cell(maze, k)
      and is_within(before_x[k], cell_size)
      and is_within(before_y[k], cell_size)
      and is_whole(speed_x[k])
      and is_whole(speed_y[k])
      and (has_bit(which, k) or @is_sound(maze, k))
  }

  claim @is_on(maze) and @count == old @count
  claim every k in 0..@count {
    if has_bit(which, k) {
      is_rolled(
        maze,
        (old self).ball_of(k, before_x[k], before_y[k], speed_x[k], speed_y[k]),
        @ball(k),
      )
    } else {
      @ball(k) == (old self).ball(k)
    }
  }

  for marble in 0..@count {
    invariant every k in 0..@count {
      if k < marble and has_bit(which, k) {
        @is_sound(maze, k)
          and is_rolled(
            maze,
            (old self).ball_of(k, before_x[k], before_y[k], speed_x[k], speed_y[k]),
            @ball(k),
          )
      } else {
        @has_same_cell(old self, k) and @has_same_motion(old self, k)
      }
    }

    if (which >> marble) & 1 == 0 { continue }
    proof {
      prove @knows_cell(maze, marble)
      whole.adds(@x.centers[marble], before_x[marble])
      whole.adds(@y.centers[marble], before_y[marble])
    }

    position =
      whole.vector(@x.centers[marble] + before_x[marble], @y.centers[marble] + before_y[marble])
    @move_one(maze, marble, Ball {
      position,
      velocity: whole.vector(speed_x[marble], speed_y[marble]),
    })
  }
}

inline fn Marbles.move_one(edit self, maze: Maze, marble: Marble, from: Ball) {
  proved require @knows_cell(maze, marble), are_all_pairs(@pairs, @cells, @count)
  claim @is_sound(maze, marble) and is_rolled(maze, from, @ball(marble))
  claim @has_same_lanes(old self, marble) and are_all_pairs(@pairs, @cells, @count)

  ball = geometry.roll(maze, from)
  cell = cell_at(ball.position)
  if cell != @cells[marble] {
    @enter(maze, marble, cell)
    @find_pairs()
  }

  @set_ball(marble, ball)
}

// The marble has to have entered the ball's cell.
inline fn Marbles.set_ball(edit self, marble: Marble, ball: Ball) {
  require ball.velocity.x.abs() <= max_step, ball.velocity.y.abs() <= max_step
  proved require 0 <= ball.position.x <= whole.max_coordinate,
    0 <= ball.position.y <= whole.max_coordinate
  proved require holds(@x.centers[marble], middle(cell_at(ball.position).column))
  proved require holds(@y.centers[marble], middle(cell_at(ball.position).row))
  claim @ball(marble) == ball and @x.is_sound(marble) and @y.is_sound(marble)
  claim @has_same_lanes(old self, marble) and @has_same_cell(old self, marble)
  claim identical(@pairs, old @pairs) and @cells == old @cells

  @x.set(marble, ball.position.x, ball.velocity.x)
  @y.set(marble, ball.position.y, ball.velocity.y)
}

inline fn Track.set(edit self, marble: Marble, position: Int, speed: Int) {
  proved require is_whole(@centers[marble]), (position - int(@centers[marble])).abs() <= cell_size
  proved require position.abs() <= whole.limit, speed.abs() <= max_step

  proof { whole.subtracts(F64(position), @centers[marble]) }

  @offsets[marble] = F64(position) - @centers[marble]
  @speeds[marble] = F64(speed)
}

// Notes what's around a marble's new cell.
fn Marbles.enter(edit self, maze: Maze, marble: Marble, cell: Cell) {
  require maze.tile(cell) != :wall
  claim @cells[marble] == cell and @knows_cell(maze, marble)
  claim @has_same_lanes(old self, marble)

  (is_wall, is_near_hole) = surroundings(maze, cell)
  @is_real[marble] = 1.0
  @cells[marble] = cell
  @x.enter(marble, center_of(cell).x, is_wall[1][0], is_wall[1][2])
  @y.enter(marble, center_of(cell).y, is_wall[0][1], is_wall[2][1])
  @corners[0][marble] = corner_reach(is_exposed(is_wall, 0, 0))
  @corners[1][marble] = corner_reach(is_exposed(is_wall, 0, 2))
  @corners[2][marble] = corner_reach(is_exposed(is_wall, 2, 0))
  @corners[3][marble] = corner_reach(is_exposed(is_wall, 2, 2))
  @in_hole_cells = with_bit(@in_hole_cells, marble, maze.tile(cell) == :hole)
  @near_holes = with_bit(@near_holes, marble, is_near_hole)
}

// Whether each cell is a wall, in a square of nine.
type Walls = [[Bool; 3]; 3]

// Returns the walls around a cell, and whether any of those nine cells is a hole.
inline fn surroundings(maze: Maze, cell: Cell) -> (Walls, Bool) {
  claim every row in 0..3 {
    every column in 0..3 {
      result.0[row][column] == has_wall(maze, cell, row - 1, column - 1)
    }
  }

  var is_wall = [[false; 3]; 3], is_near_hole = false
  for row in 0..3 {
    for column in 0..3 {
      tile = maze.tile(Cell { row: cell.row + (row - 1), column: cell.column + (column - 1) })
      is_wall[row][column] = tile == :wall
      is_near_hole = is_near_hole or tile == :hole
    }
  }

  (is_wall, is_near_hole)
}

// A wall beside the cell is always nearer than the corner behind it.
inline fn is_exposed(is_wall: Walls, row: Int, column: Int) -> Bool {
  is_wall[row][column] and not is_wall[1][column] and not is_wall[row][1]
}

inline fn with_bit(bits: u8, marble: Marble, is_set: Bool) -> u8 {
  (bits & ~(u8(1) << marble)) | (u8(is_set) << marble)
}

fn Track.enter(edit self, marble: Marble, center: Int, has_low_wall: Bool, has_high_wall: Bool) {
  proved require 0 <= center <= whole.limit

  proof whole.converts(center)
  @centers[marble] = F64(center)
  @low_limits[marble] = -limit(has_low_wall)
  @high_limits[marble] = limit(has_high_wall)
}

// A marble is smaller than a cell, so only these can touch.
fn Marbles.find_pairs(edit self) {
  claim are_all_pairs(@pairs, @cells, @count)
  claim identical(self, Marbles { ..old self, pairs: @pairs })

  @pairs.clear()
  for second in 1..@count {
    for first in 0..second {
      invariant are_pairs_so_far(@pairs, @cells, first, second)

      rows_apart = (@cells[first].row - @cells[second].row).abs()
      columns_apart = (@cells[first].column - @cells[second].column).abs()
      if max(rows_apart, columns_apart) > 1 { continue }
      var signs = zeros
      (signs[first], signs[second]) = (1.0, -1.0)
      @pairs.push(Pair { first, second, signs })
    }
  }
}
