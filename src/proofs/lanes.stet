// What the lanes of Marbles stand for, and what they remember about the maze.
part of marbles

import ../geometry { Line, has_corner, has_wall, middle }
import ../whole { holds, int, is_whole, is_within }

// Every marble is in the cell that it's thought to be in, and what's noted of that cell is true.
pub spec fn Marbles.is_on(self, maze: Maze) -> Bool {
  are_all_pairs(@pairs, @cells, @count) and every k in 0..@count { @is_sound(maze, k) }
}

spec fn Marbles.is_sound(self, maze: Maze, k: Marble) -> Bool {
  @knows_cell(maze, k) and @x.is_sound(k) and @y.is_sound(k)
}

spec fn Marbles.knows_cell(self, maze: Maze, k: Marble) -> Bool {
  cell = @cells[k]
  not has_wall(maze, cell, 0, 0)
    and @is_real[k] == 1.0
    and @x.knows(k, cell.column, has_wall(maze, cell, 0, -1), has_wall(maze, cell, 0, 1))
    and @y.knows(k, cell.row, has_wall(maze, cell, -1, 0), has_wall(maze, cell, 1, 0))
    and @corners[0][k] == corner_reach(has_corner(maze, cell, -1, -1))
    and @corners[1][k] == corner_reach(has_corner(maze, cell, -1, 1))
    and @corners[2][k] == corner_reach(has_corner(maze, cell, 1, -1))
    and @corners[3][k] == corner_reach(has_corner(maze, cell, 1, 1))
    and has_bit(@in_hole_cells, k) == (maze.tile(cell) == :hole)
}

spec fn has_bit(bits: u32, k: Marble) -> Bool { (bits >> k) & 1 == 1 }

spec fn Track.knows(self, k: Marble, index: Int, has_low_wall: Bool, has_high_wall: Bool) -> Bool {
  holds(@centers[k], middle(index))
    and @low_limits[k] == -limit(has_low_wall)
    and @high_limits[k] == limit(has_high_wall)
}

spec fn Track.is_sound(self, k: Marble) -> Bool {
  is_whole(@offsets[k])
    and -cell_size / 2 <= int(@offsets[k]) < cell_size / 2
    and is_within(@speeds[k], max_step)
}

// The two have the same in this lane, leaving aside the offsets and the speeds.
spec fn Marbles.has_same_cell(self, other: Marbles, k: Marble) -> Bool {
  @cells[k] == other.cells[k]
    and identical(@is_real[k], other.is_real[k])
    and @x.has_same_cell(other.x, k)
    and @y.has_same_cell(other.y, k)
    and (every corner in 0..4 { identical(@corners[corner][k], other.corners[corner][k]) })
    and has_bit(@in_hole_cells, k) == has_bit(other.in_hole_cells, k)
}

spec fn Track.has_same_cell(self, other: Track, k: Marble) -> Bool {
  identical(@centers[k], other.centers[k])
    and identical(@low_limits[k], other.low_limits[k])
    and identical(@high_limits[k], other.high_limits[k])
}

spec fn Marbles.has_same_motion(self, other: Marbles, k: Marble) -> Bool {
  identical(@x.offsets[k], other.x.offsets[k])
    and identical(@x.speeds[k], other.x.speeds[k])
    and identical(@y.offsets[k], other.y.offsets[k])
    and identical(@y.speeds[k], other.y.speeds[k])
}

spec fn Marbles.has_same_lanes(self, other: Marbles, except: Marble) -> Bool {
  @count == other.count and every k in 0..max_marbles {
    k == except or (@has_same_cell(other, k) and @has_same_motion(other, k))
  }
}

spec fn are_near(one: Cell, other: Cell) -> Bool {
  (one.row - other.row).abs() <= 1 and (one.column - other.column).abs() <= 1
}

spec fn has_pair(pairs: [Pair], first: Int, second: Int) -> Bool {
  any pair in pairs { pair.first == first and pair.second == second }
}

spec fn comes_before(pair: Pair, first: Int, second: Int) -> Bool {
  pair.second < second or (pair.second == second and pair.first < first)
}

spec fn are_in_order(pairs: [Pair]) -> Bool {
  every j in 0..pairs.size {
    every i in 0..j { comes_before(pairs[i], pairs[j].first, pairs[j].second) }
  }
}

// Any two marbles whose cells touch are listed, and just once.
spec fn are_all_pairs(pairs: [Pair], cells: [Cell; max_marbles], count: Int) -> Bool {
  are_pairs_so_far(pairs, cells, 0, count)
}

spec fn are_pairs_so_far(
  pairs: [Pair],
  cells: [Cell; max_marbles],
  first: Int,
  second: Int,
) -> Bool {
  pairs.size <= max_marbles * second + first
    and are_in_order(pairs)
    and (every pair in pairs {
      comes_before(pair, first, second) and are_near(cells[pair.first], cells[pair.second])
    })
    and every j in 0..max_marbles {
      every i in 0..j {
        if (j < second or (j == second and i < first)) and are_near(cells[i], cells[j]) {
          has_pair(pairs, i, j)
        }
      }
    }
}

pub spec fn Marbles.is_whole(self, k: Marble) -> Bool { @x.is_whole(k) and @y.is_whole(k) }

spec fn Track.is_whole(self, k: Marble) -> Bool {
  @is_sound(k) and is_whole(@centers[k]) and middle(0) <= int(@centers[k]) <= middle(maze.max_side)
}

spec fn Track.position(self, k: Marble) -> Int { int(@centers[k]) + int(@offsets[k]) }

proof fn position_is_whole(marbles: Marbles, k: Marble) {
  require marbles.is_whole(k)
  claim holds(marbles.x.centers[k] + marbles.x.offsets[k], marbles.ball(k).position.x)
  claim holds(marbles.y.centers[k] + marbles.y.offsets[k], marbles.ball(k).position.y)

  whole.adds(marbles.x.centers[k], marbles.x.offsets[k])
  whole.adds(marbles.y.centers[k], marbles.y.offsets[k])
}

pub proof fn none_is_over_a_hole(marbles: Marbles, maze: Maze) {
  require marbles.is_on(maze), marbles.in_hole_cells == 0
  claim every k, ball in marbles.all() { not geometry.is_over_hole(maze, ball.position) } by {
    prove marbles.is_sound(maze, k)
    geometry.only_own_hole_is_near(ball.position)
  }
}
