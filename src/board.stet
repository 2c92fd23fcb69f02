// The simulated board: its angle and its marbles, a tick at a time.
import ./forces
import ./geometry { Ball, cell_at, center_of }
import ./maze { Cell, Maze }
import ./motors { Angle, MotorSpeed, level }
import ./vector { zero }

// A marble, by its index, that fell into a hole.
pub data Fall { marble: Int, hole: Cell }

pub type Board {
  pub readonly maze: Maze,
  pub readonly motor_speed: MotorSpeed,
  pub readonly angle: Angle,
  pub readonly balls: List<Ball>,
}

// The board starts level, with each marble still in the middle of its cell.
pub fn Board.new(maze: Maze, motor_speed: MotorSpeed) -> Board {
  balls = maze.marbles.map(marble => Ball { position: center_of(marble.start), velocity: zero })
  Board { maze, motor_speed, angle: level, balls }
}

// Lets a millisecond pass, with the motors turning toward the target.
pub fn Board.tick(edit self, target: Angle) {
  @angle = @angle.turned_toward(target, @motor_speed)
  @balls = rolled(@maze, @angle, @balls)
}

// Each marble's move depends only on where they all were before, so their order doesn't matter.
fn rolled(maze: Maze, angle: Angle, balls: [Ball]) -> List<Ball> {
  pull = forces.gravity(angle)
  balls.map(ball => {
    geometry.roll(maze, Ball { ..ball, velocity: forces.next_velocity(ball, pull, balls) })
  })
}

// Returns the first marble that's falling into a hole. A run has to ask after every tick.
pub fn Board.fall(self) -> Fall? {
  for marble, ball in @balls {
    if geometry.hole_under(@maze, ball.position) is some(hole) { return Fall { marble, hole } }
  }

  none
}

pub fn Board.cells(self) -> List<Cell> { @balls.map(ball => cell_at(ball.position)) }

// Returns whether the board is level and would stay just as it is.
pub fn Board.is_at_rest(self) -> Bool {
  @angle == level
    and @balls.all(ball => ball.velocity == zero)
    and rolled(@maze, level, @balls) == @balls
}
