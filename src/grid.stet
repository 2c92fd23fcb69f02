// The maze as the search sees it. Marbles rest one to a cell, and a tilt rolls each of them until a
// wall or another marble stops it.
import ./maze { Cell, Maze, max_marbles }

pub table Tilt | row_step: Int | column_step: Int {
  north        | -1            | 0
  east         | 0             | 1
  south        | 1             | 0
  west         | 0             | -1
}

// Where every marble rests. Only floor cells are numbered, and each marble's number takes as few
// bits as the floor allows, with the first marble's lowest.
pub type Arrangement = u64

// An arrangement would need more than 64 bits.
pub data TooManyMarbles { marbles: Int, floor_cells: Int }

pub TooManyMarbles is Shown {
  fn text(self) -> Text {
    "a maze with {@marbles} marbles can have at most {1 << (64 / @marbles)} cells of floor, and "
      + "this one has {@floor_cells}"
  }
}

// For each tilt, the floor is listed lane by lane, with each lane's lowest cell first. A cell's
// rank is its position in that list, and `bottom` is the rank of its lane's lowest cell. Marbles
// that roll down a lane fill the ranks from `bottom` on.
type Place { rank: u16, bottom: u16 }

// It's the `bottom` of a lane that ends in a hole. No cell has this rank.
const lost: u16 = 0xffff

type Lanes { places: List<Place>, by_rank: List<u16> }

type CellBits = Int where 0 <= it <= 16
type MarbleCount = Int where 1 <= it <= max_marbles

pub type Grid {
  floor: List<Cell>,
  numbers: Map<Cell, u16>,
  cell_bits: CellBits,
  marble_count: MarbleCount,
  lanes_by_tilt: List<Lanes>,
}

pub fn Grid.new(maze: Maze) -> Grid {
  var floor = List<Cell>(), numbers = Map<Cell, u16>()
  for row in 0..maze.rows {
    for column in 0..maze.columns {
      cell = Cell { row, column }
      if maze.tile(cell) != :floor { continue }
      numbers[cell] = u16(floor.size)
      floor.push(cell)
    }
  }

  cell_bits = (floor.size - 1).bit_width()
  marble_count = maze.marbles.size
  if cell_bits * marble_count > 64 {
    fail TooManyMarbles { marbles: marble_count, floor_cells: floor.size }
  }

  lanes_by_tilt = Tilt.all.map(tilt => find_lanes(maze, numbers, tilt))
  Grid { floor, numbers, cell_bits, marble_count, lanes_by_tilt }
}

fn find_lanes(maze: Maze, numbers: Map<Cell, u16>, tilt: Tilt) -> Lanes {
  var places = List.filled(numbers.size, Place { rank: 0, bottom: lost }), by_rank = List<u16>()
  for lowest, _ in numbers {
    bottom = match maze.tile(cell_toward(lowest, tilt)) {
      :floor => continue
      :wall => u16(by_rank.size)
      :hole => lost
    }

    var cell = lowest
    while numbers.get(cell) is some(number) {
      places[number] = Place { rank: u16(by_rank.size), bottom }
      by_rank.push(number)
      cell = cell_toward(cell, tilt, -1)
    }
  }

  Lanes { places, by_rank }
}

// Returns the cell that's this many cells down the slope, or up it if the count is negative.
pub fn cell_toward(cell: Cell, tilt: Tilt, count: Int = 1) -> Cell {
  Cell { row: cell.row + count * tilt.row_step, column: cell.column + count * tilt.column_step }
}

// Returns how many of an arrangement's bits are used.
pub fn Grid.arrangement_bits(self) -> Int { @cell_bits * @marble_count }

pub fn Grid.pack(self, cells: [Cell]) -> Arrangement {
  require cells.size == @marble_count

  var packed: Arrangement = 0
  for marble, cell in cells {
    number = @numbers.get(cell) else panic("a marble can only rest on the floor")
    packed |= u64(number) << (marble * @cell_bits)
  }

  packed
}

pub fn Grid.unpack(self, packed: Arrangement) -> List<Cell> {
  List.filled_by(@marble_count, marble => @floor[@cell_number(packed, marble)])
}

inline fn Grid.cell_number(self, packed: Arrangement, marble: Int) -> Int {
  Int((packed >> (marble * @cell_bits)) & ((u64(1) << @cell_bits) - 1))
}

// Returns where the marbles rest after a tilt, or none if one of them would fall into a hole.
pub inline fn Grid.after(self, packed: Arrangement, tilt: Tilt) -> Arrangement? {
  lanes = @lanes_by_tilt[Int(tilt)]
  var ranks = [lost; max_marbles], bottoms = [lost; max_marbles]
  for marble in 0..@marble_count {
    place = lanes.places[@cell_number(packed, marble)]
    if place.bottom == lost { return none }
    ranks[marble] = place.rank
    bottoms[marble] = place.bottom
  }

  // Each marble stops a cell short of the bottom for every marble that's below it in its lane.
  var stops = copy bottoms
  for other in 0..max_marbles {
    for marble in 0..max_marbles {
      stops[marble] += u16((bottoms[other] == bottoms[marble]) & (ranks[other] < ranks[marble]))
    }
  }

  var result: Arrangement = 0
  for marble in 0..@marble_count {
    result |= u64(lanes.by_rank[stops[marble]]) << (marble * @cell_bits)
  }

  result
}
