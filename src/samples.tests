// Mazes for the tests of every module.
import random
import ./maze { Cell, Maze, max_marbles }
import ./memory { Room }
import ./order { Order }
import ./plain

// No test needs as much as this.
pub const ample = Room.of(4000)

// Returns a room of just this many bytes, which is less than any limit gives.
pub fn room_of(bytes: Int) -> Room { ample.less(ample.bytes - bytes) }

pub type Span = Int where 2 <= it <= 6
pub type MarbleCount = Int where 1 <= it <= 4

// The recipe for a small random maze.
pub data Sample { seed: u32, rows: Span, columns: Span, marbles: MarbleCount }

pub fn Sample.drawing(self) -> Text {
  var rng = random.new(@seed)
  count = @rows * @columns
  var words: List<Text> = List.filled_by(count, _ => match rng.below(12) {
    0 => "O"
    1..=3 => "#"
    else => "."
  })

  // Starts and goals come from the same few cells, so that they often share one.
  var order = List.filled_by(count, index => index)
  rng.shuffle(edit order)
  goals = rng.sample(order.first_items(2 * @marbles), @marbles)
  for index in order.first_items(2 * @marbles) { words[index] = "" }
  for marble in 0..@marbles { words[order[marble]].add("abcd"[marble..marble + 1]) }
  for marble in 0..@marbles { words[goals[marble]].add("ABCD"[marble..marble + 1]) }
  for edit word in words {
    if word.is_empty() { word = "." }
  }

  words.chunks(@columns).map(row => row.join(" ")).join("\n")
}

pub fn Sample.maze(self) -> Maze { Maze.parse(@drawing()) }

// A small board with many marbles, which can reach some of their orders and not others.
pub type Crowd = Int where 4 <= it <= 8
pub data Crowded { seed: u32, marbles: Crowd }

pub fn Crowded.maze(self) -> Maze {
  var rng = random.new(@seed)
  (rows, columns) = if @marbles > 5 { (3, 4) } else { (4, 4) }
  var words: List<Text> = List.filled_by(rows * columns, index => {
    if index < @marbles {
      "abcdefgh"[index..index + 1] + "ABCDEFGH"[index..index + 1]
    } else if index < @marbles + 2 {
      ["#", "#", "#", ".", "O"][rng.below(5)]
    } else {
      "."
    }
  })

  rng.shuffle(edit words)
  Maze.parse(words.chunks(columns).map(row => row.join(" ")).join("\n"))
}

pub fn with_goals(maze: Maze, goals: [Cell]) -> Maze {
  var rows = maze.draw(maze.starts())
    .lines()
    .map(line => {
      line.words().map(word => word.trim_chars(ascii_set("ABCDEFGH.")))
    })
    .map(row => row.map(word => "{word}"))

  for marble, goal in goals {
    rows[goal.row][goal.column].push_char(maze.marbles[marble].name.upper_ascii())
  }

  Maze.parse(
    rows.map(row => row.map(word => if word == "" { "." } else { word }).join(" ")).join("\n")
  )
}

// Returns the maze with its goals moved to an arrangement that's at most three tilts away.
pub fn with_nearby_goals(maze: Maze) -> Maze {
  nearby = plain.distances(maze).filter((_, distance) => distance <= 3).keys()
  with_goals(maze, nearby[nearby.size - 1])
}

// Returns an order that shuffles some of the first few places.
pub fn some_order(seed: u16, places: Int) -> Order {
  var rng = random.new(seed), items = List.filled_by(max_marbles, place => u32(place))
  for _ in 0..rng.below(3) + 1 { items.swap(rng.below(places), rng.below(places)) }
  var shuffled: Order = 0
  for place, item in items { shuffled |= item << (4 * place) }
  shuffled
}

// The recipe for a maze of a puzzle maker's size, with each marble on its goal. Eight marbles have
// room on any of these.
pub type LargeSpan = Int where 7 <= it <= 16
pub data Large { seed: u32, rows: LargeSpan, columns: LargeSpan, marbles: Crowd }

pub fn Large.maze(self) -> Maze {
  var rng = random.new(@seed)
  (holes, wall_percent) = (rng.below(4), 10 + rng.below(30))
  var words: List<Text> = List.filled_by(@rows * @columns, index => {
    if index < @marbles {
      "abcdefgh"[index..index + 1] + "ABCDEFGH"[index..index + 1]
    } else if index < @marbles + holes {
      "O"
    } else if rng.below(100) < wall_percent {
      "#"
    } else {
      "."
    }
  })

  rng.shuffle(edit words)
  Maze.parse(words.chunks(@columns).map(row => row.join(" ")).join("\n"))
}
