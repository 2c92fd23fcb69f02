// The two motors that tilt the board. Each turns at a steady speed toward the angle that it was
// last given, and the two move at the same time.

// Angles are in thousandths of a degree.
pub const degree = 1000
pub const max_slope = 15 * degree

pub type Slope = Int where -max_slope <= it <= max_slope

// In degrees a second, which is also thousandths of a degree a tick.
pub type MotorSpeed = Int where 1 <= it <= 1000

// How steeply the board slopes down toward the east, and toward the south.
pub data Angle { east: Slope, south: Slope }

pub const level = Angle { east: 0, south: 0 }

// The motors are given a target, and then left alone for some ticks.
pub data Command { target: Angle, ticks: Size }

// Returns the angle one tick later.
pub fn Angle.turned_toward(self, target: Angle, speed: MotorSpeed) -> Angle {
  claim is_one_turn(@east, result.east, target.east, speed)
  claim is_one_turn(@south, result.south, target.south, speed)

  Angle { east: turn(@east, target.east, speed), south: turn(@south, target.south, speed) }
}

fn turn(slope: Slope, target: Slope, speed: MotorSpeed) -> Slope {
  if target > slope { min(slope + speed, target) } else { max(slope - speed, target) }
}

// A motor turns by no more than its speed, and gets as near to its target as that allows.
spec fn is_one_turn(before: Int, after: Int, target: Int, speed: Int) -> Bool {
  (after - before).abs() <= speed
    and (target - after).abs() == max((target - before).abs() - speed, 0)
}

test "both motors turn at once, and each stops at its target" {
  target = Angle { east: 0, south: 25 }
  start = Angle { east: 15, south: 0 }
  expect start.turned_toward(target, 10) == Angle { east: 5, south: 10 }
  expect start.turned_toward(target, 20) == Angle { east: 0, south: 20 }
  expect target.turned_toward(target, 20) == target
}
