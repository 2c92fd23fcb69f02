// The maze as the quick search sees it. Where a tilt leaves the marbles depends only on how many
// are in each lane along the tilt's axis, and not on where in the lane they are or which is which.
// That much is a *shape*. A large maze's millions of arrangements have only thousands of shapes.
import ./grid { Tilt, cell_toward }
import ./maze { Cell, Maze, max_marbles }
import ./order { Order }

// Axis 0 runs from north to south, and axis 1 from west to east. End 0 is north or west.
pub type Axis = Int where 0 <= it <= 1
pub type End = Int where 0 <= it <= 1

pub fn tilt_toward(axis: Axis, end: End) -> Tilt {
  [[Tilt.north, :south], [Tilt.west, :east]][axis][end]
}

// Each axis lists the floor lane by lane, and a cell's *spot* is its position in that list. A lane
// is known by its first spot. A shape has a slot for each marble, in the order of their spots, and
// each slot holds its marble's lane. The first slot is in the lowest bits.
pub type Shape = u64

// It stands for a tilt that loses a marble. It would put eight marbles in a lane of one cell.
pub const no_shape: Shape = u64.max_value()

// A shape, and the marble that's in each of its slots. It tells two arrangements apart only if
// tilts along the axis would.
pub data Lineup { shape: Shape, marbles: Order }

// A shape on the other axis, and the slot there that each marble of the old shape is in.
pub data Tilted { shape: Shape, slots: Order }

// Where a marble stops, as seen from the other axis. Its lane is in the upper half, and its spot in
// the lower.
type Landing = u32
const lost: Landing = u32.max_value()

// `landings[end][lane + n]` is for a marble that has n others between it and that end of its lane.
type Lanes { cells: List<Cell>, landings: [List<Landing>; 2] }

type SlotBits = Int where 0 <= it <= 16
type MarbleCount = Int where 1 <= it <= max_marbles

pub type Shapes {
  pub readonly marble_count: MarbleCount,
  slot_bits: SlotBits,
  columns: Int,
  by_axis: [Lanes; 2],
  places: [List<Landing>; 2],  // Each cell's lane and spot, by its row and column.
}

// The maze has to be one that Grid.new accepts.
pub fn Shapes.new(maze: Maze) -> Shapes {
  lanes = [find_lanes(maze, 0), find_lanes(maze, 1)]
  places = [find_places(maze, lanes[0]), find_places(maze, lanes[1])]
  slot_bits = (lanes[0].sum(lane => lane.size) - 1).bit_width()
  if slot_bits * maze.marbles.size > 64 { panic("the grid refuses a maze that doesn't fit") }
  by_axis = [Lanes.new(maze, 0, lanes[0], places[1]), Lanes.new(maze, 1, lanes[1], places[0])]
  Shapes { marble_count: maze.marbles.size, slot_bits, columns: maze.columns, by_axis, places }
}

fn find_lanes(maze: Maze, axis: Axis) -> List<List<Cell>> {
  (across, along) = if axis == 0 { (maze.columns, maze.rows) } else { (maze.rows, maze.columns) }
  var lanes = List<List<Cell>>()
  for line in 0..across {
    cells = List.filled_by(along, at => {
      if axis == 0 { Cell { row: at, column: line } } else { Cell { row: line, column: at } }
    })

    for lane in cells.split_where(cell => maze.tile(cell) != :floor) {
      if not lane.is_empty() { lanes.push(lane) }
    }
  }

  lanes
}

fn find_places(maze: Maze, lanes: [List<Cell>]) -> List<Landing> {
  var places = List.filled(maze.rows * maze.columns, lost), first = 0
  for lane in lanes {
    for at, cell in lane {
      places[cell.row * maze.columns + cell.column] = u32((first << 16) | (first + at))
    }

    first += lane.size
  }

  places
}

fn Lanes.new(maze: Maze, axis: Axis, lanes: [List<Cell>], crossing: [Landing]) -> Lanes {
  var landings = [List<Landing>(), List<Landing>()]
  for end in 0..2 {
    tilt = tilt_toward(axis, end)
    for lane in lanes {
      stops = if end == 0 { copy lane } else { lane.reversed() }
      is_lost = maze.tile(cell_toward(stops[0], tilt)) == :hole
      for cell in stops {
        landings[end].push(
          if is_lost { lost } else { crossing[cell.row * maze.columns + cell.column] }
        )
      }
    }
  }

  Lanes { cells: lanes.join([]), landings }
}

pub fn Shapes.lineup(self, axis: Axis, cells: [Cell]) -> Lineup {
  var places = [lost; max_marbles]
  for marble, cell in cells {
    places[marble] = @places[axis][cell.row * @columns + cell.column]
  }

  tilted = @sorted(places)
  Lineup { shape: tilted.shape, marbles: order.inverse(tilted.slots) }
}

// Returns the lineups that some tilt turns into this arrangement, with their axes.
pub fn Shapes.resting_lineups(self, cells: [Cell]) -> List<(Axis, Lineup)> {
  var lineups = List<(Axis, Lineup)>()
  for axis in 0..2 {
    lineup = @lineup(axis, cells)
    if [0, 1].any(end => @cells_after(axis, lineup, end) is some(next) and next == cells) {
      lineups.push((axis, lineup))
    }
  }

  lineups
}

// Returns the cell that each marble stops in, or none if one would be lost.
pub fn Shapes.cells_after(self, axis: Axis, lineup: Lineup, end: End) -> List<Cell>? {
  landings = @landings(axis, lineup.shape, end)
  if landings[..@marble_count].has(lost) { return none }
  slots = order.inverse(lineup.marbles)
  List.filled_by(@marble_count, marble => {
    @by_axis[1 - axis].cells[Int(landings[order.at(slots, marble)] & 0xffff)]
  })
}

// Returns none if the tilt would lose a marble.
pub inline fn Shapes.after(self, axis: Axis, shape: Shape, end: End) -> Tilted? {
  landings = @landings(axis, shape, end)
  var lost_count = 0
  for landing in landings { lost_count += Int(landing == lost) }
  if lost_count > max_marbles - @marble_count { return none }
  @sorted(landings)
}

// The slots that have no marble are left as `lost`.
inline fn Shapes.landings(self, axis: Axis, shape: Shape, end: End) -> [Landing; max_marbles] {
  table = @by_axis[axis].landings[end]
  var landings = [lost; max_marbles], previous = -1, ahead = 0
  for turn in 0..@marble_count {
    slot = if end == 0 { turn } else { @marble_count - 1 - turn }
    lane = Int((shape >> (slot * @slot_bits)) & @slot_mask())
    ahead = (ahead + 1) * Int(lane == previous)
    landings[slot] = table[lane + ahead]
    previous = lane
  }

  landings
}

inline fn Shapes.slot_mask(self) -> u64 { (u64(1) << @slot_bits) - 1 }

inline fn Shapes.sorted(self, landings: [Landing; max_marbles]) -> Tilted {
  var ranks = [u32(0); max_marbles]
  for other in 0..max_marbles {
    for slot in 0..max_marbles { ranks[slot] += u32(landings[other] < landings[slot]) }
  }

  var shape: Shape = 0, slots = order.identity
  for slot in 0..@marble_count {
    shape |= u64(landings[slot] >> 16) << (Int(ranks[slot]) * @slot_bits)
    slots ^= (ranks[slot] ^ u32(slot)) << (4 * slot)
  }

  Tilted { shape, slots }
}

const block = 16

// Finds the shapes that `after` does, many at once. Shape i's go in `next[2 * i + end]`, with
// `no_shape` for a tilt that loses a marble.
pub simd fn Shapes.all_after(self, axis: Axis, shapes: [Shape], edit next: [Shape]) {
  require next.size == 2 * shapes.size

  whole = shapes.size.round_down(block)
  for first in 0..whole by block {
    @block_after(axis, shapes[first..first + block], edit next[2 * first..2 * (first + block)])
  }

  for at in whole..shapes.size {
    for end in 0..2 {
      next[2 * at + end] = @after(axis, shapes[at], end)?.shape else no_shape
    }
  }
}

// Each row holds one slot of every shape in the block.
inline fn Shapes.block_after(self, axis: Axis, shapes: [Shape], edit next: [Shape]) {
  require shapes.size == block, next.size == 2 * block

  (count, bits, mask) = (@marble_count, @slot_bits, @slot_mask())
  var lanes = [[u16(0); block]; max_marbles]
  for slot in 0..count {
    shift = slot * bits
    for k in 0..block { lanes[slot][k] = u16((shapes[k] >> shift) & mask) }
  }

  for end in 0..2 {
    table = @by_axis[axis].landings[end]
    var crossing = [[u16(0); block]; max_marbles]
    var previous = [u16.max_value(); block], stops = [u16(0); block]
    for turn in 0..count {
      slot = if end == 0 { turn } else { count - 1 - turn }
      for k in 0..block {
        stops[k] = if lanes[slot][k] == previous[k] { stops[k] + 1 } else { lanes[slot][k] }
      }

      previous = lanes[slot]
      for k in 0..block { crossing[turn][k] = u16(table[Int(stops[k])] >> 16) }
    }

    // This is an insertion sort, which leaves any lost marble last.
    for turn in 1..count {
      var rising = crossing[turn]
      for slot in 0..turn {
        row = crossing[slot]
        for k in 0..block { crossing[slot][k] = min(row[k], rising[k]) }
        for k in 0..block { rising[k] = max(row[k], rising[k]) }
      }

      crossing[turn] = rising
    }

    // A lost marble's lane is too wide for its field, so it's cut to fit.
    var packed = [u64(0); block]
    for slot in 0..count {
      shift = slot * bits
      field = mask << shift
      for k in 0..block { packed[k] |= (u64(crossing[slot][k]) <<% shift) & field }
    }

    for k in 0..block {
      next[2 * k + end] = if crossing[count - 1][k] == u16(lost >> 16) {
        no_shape
      } else {
        packed[k]
      }
    }
  }
}
