// The simulated board: its angle and its marbles, a tick at a time.
import ./forces
import ./geometry { Ball, cell_at, center_of, is_clear, is_open_between, is_over_hole, middle }
import ./marbles { Marbles }
import ./maze { Cell, Maze }
import ./motors { Angle, MotorSpeed, level }
import ./vector { Vector, zero }

// A marble, by its index, that fell into a hole.
pub data Fall { marble: Int, hole: Cell }

pub type Board {
  pub readonly maze: Maze,
  pub readonly motor_speed: MotorSpeed,
  pub readonly angle: Angle,
  pub readonly marbles: Marbles,
}
  claim @marbles.is_on(@maze)

// The board starts level, with each marble still in the middle of its cell.
pub fn Board.new(maze: Maze, motor_speed: MotorSpeed) -> Board {
  claim result.maze == maze and result.motor_speed == motor_speed and result.angle == level
  claim result.marbles.count == maze.marbles.size
  claim every i, ball in result.marbles.all() {
    start = maze.marbles[i].start
    ball.position.x == middle(start.column)
      and ball.position.y == middle(start.row)
      and ball.velocity == zero
  }

  balls = maze.marbles.map(marble => Ball { position: center_of(marble.start), velocity: zero })
  Board { maze, motor_speed, angle: level, marbles: Marbles.new(maze, balls) }
}

pub fn Board.balls(self) -> List<Ball> {
  claim result == @marbles.all()

  @marbles.balls()
}

// Lets a millisecond pass, with the motors turning toward the target.
pub fn Board.tick(edit self, target: Angle) {
  spec before = (old self).balls()
  claim identical(self, (old self).after_tick(target))
  claim @maze == old @maze and @motor_speed == old @motor_speed
  claim @angle == (old @angle).turned_toward(target, @motor_speed)
  claim @balls().size == before.size

  // Every marble feels the board's one angle, and moves just as it does in the plain version.
  claim every i, ball in @balls() {
    if moved(@maze, forces.gravity(@angle), before[i], before) returns plain { ball == plain }
  }

  // No marble ends up in a wall, or passes through one on its way.
  claim every i, ball in @balls() {
    is_clear(@maze, ball.position) and is_open_between(@maze, before[i].position, ball.position)
  }

  @angle = @angle.turned_toward(target, @motor_speed)
  @marbles.roll(@maze, forces.gravity(@angle))
}

// This is the plain version of a tick, which moves one marble at a time. Each marble's move depends
// only on where they all were before, so their order doesn't matter.
fn rolled(maze: Maze, angle: Angle, balls: [Ball]) -> List<Ball> {
  claim result.size == balls.size

  // Every marble feels the board's one angle.
  claim every i, ball in balls { result[i] == moved(maze, forces.gravity(angle), ball, balls) }

  // No marble ends up in a wall, or passes through one on its way.
  claim every i, ball in result {
    is_clear(maze, ball.position) and is_open_between(maze, balls[i].position, ball.position)
  }

  pull = forces.gravity(angle)
  balls.map(ball => moved(maze, pull, ball, balls))
}

fn moved(maze: Maze, pull: Vector, ball: Ball, balls: [Ball]) -> Ball {
  geometry.roll(maze, Ball { ..ball, velocity: forces.next_velocity(ball, pull, balls) })
}

// Returns the first marble that's falling into a hole. A run has to ask after every tick.
pub fn Board.fall(self) -> Fall? {
  claim (result is none) == @is_safe()

  if @marbles.in_hole_cells == 0 {
    proof marbles.none_is_over_a_hole(@marbles, @maze)
    return none
  }

  for marble, ball in @balls() {
    if geometry.hole_under(@maze, ball.position) is some(hole) { return Fall { marble, hole } }
  }

  none
}

// No marble is over a hole.
pub spec fn Board.is_safe(self) -> Bool {
  every ball in @marbles.all() { not is_over_hole(@maze, ball.position) }
}

pub fn Board.cells(self) -> List<Cell> { @balls().map(ball => cell_at(ball.position)) }

// Returns whether the board is level and would stay just as it is.
pub fn Board.is_at_rest(self) -> Bool {
  @angle == level and @marbles.are_still() and rolled(@maze, level, @balls()) == @balls()
}

// Returns whether the two are the same in every bit, so that any commands do the same to both.
pub fn Board.is_identical_to(self, other: Board) -> Bool {
  claim if result { identical(self, other) }

  @marbles.is_identical_to(other.marbles) and self == other
}

// Claims can't edit a board, so they use this in place of `tick`.
pub fn Board.after_tick(self, target: Angle) -> Board {
  var marbles = copy @marbles
  angle = @angle.turned_toward(target, @motor_speed)
  marbles.roll(@maze, forces.gravity(angle))
  Board { ..self, angle, marbles }
}
