// The maze as the puzzle maker draws it: a grid of walls, holes and floor, and a start and a goal
// for each marble.

pub const max_marbles = 8

// With this, every cell's number fits in 16 bits.
pub const max_side = 255

pub type Side = Int where 1 <= it <= max_side

pub table Tile | symbol: Str {
  floor        | "."
  wall         | "#"
  hole         | "O"
}

// Rows count south and columns count east, from 0. A cell may be off the board.
pub data Cell { row: Int, column: Int }

// People count from 1.
pub Cell is Shown {
  fn text(self) -> Text { "row {@row + 1}, column {@column + 1}" }
}

// A marble is named by a small letter, and its goal by the capital.
pub data Marble { name: Char, start: Cell, goal: Cell }

pub type Maze {
  pub readonly rows: Side,
  pub readonly columns: Side,
  tiles: List<Tile>,
  pub readonly marbles: List<Marble>,
} where tiles.size == rows * columns, 1 <= marbles.size <= max_marbles

pub type ParseError =
  | unknown_symbol(Cell)
  | uneven_row(Int)
  | too_large
  | repeated_letter(Char)
  | no_goal(Char)
  | no_marble(Char)
  | no_marbles

pub ParseError is Shown {
  fn text(self) -> Text {
    match self {
      :unknown_symbol(cell) =>
        "{cell}: expected #, O, a period, a marble (a to h), a goal (A to H) or both (aB), with "
          + "spaces between cells"
      :uneven_row(row) => "row {row + 1} doesn't have as many cells as row 1"
      :too_large => "a maze can have at most {max_side} rows and {max_side} columns"
      :repeated_letter(letter) => "{letter} is drawn more than once"
      :no_goal(name) => "marble {name} has no goal"
      :no_marble(goal) => "goal {goal} has no marble"
      :no_marbles => "the maze has no marbles"
    }
  }
}

const line_ends = ascii_set("\r\n")

// A word that's this long is wrong, even without a byte-order mark before it and a slash after it.
const max_word_bytes = 8

// Reads a drawing with a word for each cell. Blank lines and // comments are skipped. It takes the
// drawing in pieces, and keeps so little of them that a drawing can be of any length.
pub type Parser {
  tiles: List<Tile> = [],
  letters: Map<u8, Cell> = Map(),
  rows: Int = 0,
  columns: Int = 0,
  words: List<Text> = [],  // of this line
  word: List<u8> = [],
  is_at_start: Bool = true,
  is_in_comment: Bool = false,
}

pub fn Parser.new() -> Parser { Parser {} }

pub fn Parser.add(edit self, piece: [u8]) {
  for byte in piece {
    if line_ends.has(byte) {
      @end_line()
    } else if @is_in_comment {
      continue
    } else if byte.is_space() {
      @end_word()
    } else if byte == '/' and @word.last() == '/' {
      @word.pop()
      @is_in_comment = true
    } else {
      @word.truncate(max_word_bytes - 1)
      @word.push(byte)
    }
  }
}

fn Parser.end_word(edit self) {
  mark = if replace(edit @is_at_start, false) { "\u{feff}" } else { "" }
  if @word.is_empty() { return }
  text = @word.take().into_text_lossy()
  if text == mark { return }
  if @rows == max_side or @words.size == max_side { fail ParseError.too_large }
  @words.push(text.trim_prefix(mark))
}

fn Parser.end_line(edit self) {
  @end_word()
  @is_in_comment = false
  if @words.is_empty() { return }
  for column, word in @words {
    @tiles.push(parse_cell(word, Cell { row: @rows, column }, edit @letters))
  }

  if @rows == 0 { @columns = @words.size }
  if @words.size != @columns { fail ParseError.uneven_row(@rows) }
  @words.clear()
  @rows += 1
}

pub fn Parser.finish(take self) -> Maze {
  @end_line()
  marbles = pair_letters(@letters)
  Maze { rows: @rows, columns: @columns, tiles: @tiles, marbles }
}

pub fn Maze.parse(drawing: Str) -> Maze {
  var parser = Parser.new()
  parser.add(drawing)
  parser.finish()
}

// Returns the cell's tile, and notes where its letters are.
fn parse_cell(word: Str, cell: Cell, edit letters: Map<u8, Cell>) -> Tile {
  if Tile.all.first_where(tile => tile.symbol == word) is some(tile) { return tile }
  if word.bytes is not ['a'..='h'] | ['A'..='H'] | ['a'..='h', 'A'..='H'] {
    fail ParseError.unknown_symbol(cell)
  }

  for letter in word.bytes {
    if letters.has(letter) { fail ParseError.repeated_letter(Char(letter)) }
    letters[letter] = cell
  }

  :floor
}

fn pair_letters(letters: Map<u8, Cell>) -> List<Marble> {
  var marbles = List<Marble>()
  for name in "abcdefgh".bytes {
    capital = name.upper_ascii()
    match (letters.get(name), letters.get(capital)) {
      (some(start), some(goal)) => marbles.push(Marble { name: Char(name), start, goal })
      (some(_), none) => fail ParseError.no_goal(Char(name))
      (none, some(_)) => fail ParseError.no_marble(Char(capital))
      (none, none) => {}
    }
  }

  if marbles.is_empty() { fail ParseError.no_marbles }
  marbles
}

// The board has a frame, so everything outside the drawing is wall.
pub fn Maze.tile(self, cell: Cell) -> Tile {
  if 0 <= cell.row < @rows and 0 <= cell.column < @columns {
    @tiles[cell.row * @columns + cell.column]
  } else {
    :wall
  }
}

pub fn Maze.starts(self) -> List<Cell> { @marbles.map(marble => marble.start) }

pub fn Maze.goals(self) -> List<Cell> { @marbles.map(marble => marble.goal) }

// Returns the same walls and holes, with other starts and goals on their floor.
pub fn Maze.with_ends(self, starts: [Cell], goals: [Cell]) -> Maze {
  require starts.size == @marbles.size, goals.size == @marbles.size
  claim result.starts() == starts and result.goals() == goals
  claim result.rows == @rows and result.columns == @columns and result.tiles == @tiles

  marbles = List.filled_by(@marbles.size, at => {
    Marble { name: @marbles[at].name, start: starts[at], goal: goals[at] }
  })

  Maze { ..self, marbles }
}

// Draws the maze with its marbles in the given cells, in the form that `parse` reads.
pub fn Maze.draw(self, places: [Cell]) -> Text {
  require places.size == @marbles.size

  var drawing = ""
  for row in 0..@rows {
    words = List.filled_by(@columns, column => @word(Cell { row, column }, places).pad_end(3))
    drawing.add("{words.join("").trim_end()}\n")
  }

  drawing
}

fn Maze.word(self, cell: Cell, places: [Cell]) -> Text {
  var word = ""
  if places.find(cell) is some(index) { word.push_char(@marbles[index].name) }
  if @marbles.first_where(marble => marble.goal == cell) is some(owner) {
    word.push_char(owner.name.upper_ascii())
  }

  if word.is_empty() { @tile(cell).symbol } else { word }
}
