// Adding up the pushes a pair at a time gives each marble the sum of the pushes on it.
part of marbles

import ../forces { Motion, exact_contact, exact_pulled, exact_push, exact_pushes }

// A marble's velocity after every force but friction.
spec fn exact_driven(balls: [Ball], k: Int, pull: Vector) -> Motion {
  require 0 <= k < balls.size

  exact_pulled(balls[k], pull).plus(exact_pushes(balls[k], balls, balls.size))
}

// The pushes on marble k from those of the first few marbles that it's paired with.
spec fn listed_pushes(balls: [Ball], pairs: [Pair], k: Int, count: Int) -> Motion {
  if not (0 < count <= balls.size and 0 <= k < balls.size) { return Motion { x: 0, y: 0 } }
  earlier = listed_pushes(balls, pairs, k, count - 1)
  if not has_pair(pairs, min(k, count - 1), max(k, count - 1)) { return earlier }
  earlier.plus(exact_push(balls[k], balls[count - 1]))
}

// What a pair adds to marble k, if the first of the two gets this push.
spec fn share(pair: Pair, k: Int, push: Int) -> Int {
  if k == pair.first { push } else if k == pair.second { -push } else { 0 }
}

proof fn no_pairs_no_pushes(balls: [Ball], pairs: [Pair], k: Int, count: Int) {
  require pairs.size == 0
  claim listed_pushes(balls, pairs, k, count) == Motion { x: 0, y: 0 }

  if count > 0 { no_pairs_no_pushes(balls, pairs, k, count - 1) }
}

proof fn one_more_pair(balls: [Ball], pairs: [Pair], at: Int, k: Int, count: Int) {
  require 0 <= at < pairs.size, are_in_order(pairs), pairs[at].second < balls.size
  require 0 <= k < balls.size, 0 <= count <= balls.size

  spec pair = pairs[at]
  spec push = exact_push(balls[pair.first], balls[pair.second])
  spec before = listed_pushes(balls, pairs[..at], k, count)
  claim listed_pushes(balls, pairs[..at + 1], k, count)
    == if pair.first + pair.second - k < count {
      before.plus(Motion { x: share(pair, k, push.x), y: share(pair, k, push.y) })
    } else {
      before
    }

  if count > 0 {
    one_more_pair(balls, pairs, at, k, count - 1)
    push_is_returned(balls[pair.first], balls[pair.second])
  }
}

proof fn push_is_returned(one: Ball, other: Ball) {
  claim exact_push(one, other).plus(exact_push(other, one)) == Motion { x: 0, y: 0 }

  forces.pushes_are_opposite(
    one.position.x - other.position.x,
    one.position.y - other.position.y,
    other.velocity.x - one.velocity.x,
    other.velocity.y - one.velocity.y,
  )
}

// The marbles that aren't paired are too far apart to push.
proof fn all_pushes_are_listed(marbles: Marbles, maze: Maze, balls: [Ball], k: Marble, count: Int) {
  require marbles.is_on(maze), marbles.are(balls), k < balls.size, 0 <= count <= balls.size
  claim listed_pushes(balls, marbles.pairs, k, count) == exact_pushes(balls[k], balls, count)

  if count > 0 {
    all_pushes_are_listed(marbles, maze, balls, k, count - 1)
    (one, other) = (balls[k], balls[count - 1])
    if not has_pair(marbles.pairs, min(k, count - 1), max(k, count - 1)) {
      forces.far_marbles_do_not_push(
        one.position.x - other.position.x,
        one.position.y - other.position.y,
        other.velocity.x - one.velocity.x,
        other.velocity.y - one.velocity.y,
      )
    }
  }
}

// The floats hold this velocity, and it's no faster than that on either axis.
spec fn hold(x: F64, y: F64, velocity: Motion, bound: Int) -> Bool {
  holds(x, velocity.x) and holds(y, velocity.y) and max(velocity.x.abs(), velocity.y.abs()) <= bound
}

spec fn is_push(found: (F64, F64)?, push: Motion) -> Bool {
  (x, y) = found else return push == Motion { x: 0, y: 0 }
  hold(x, y, push, whole.max_speed)
}
