import ./samples { Sample }

test "a drawing gives the tiles, the starts and the goals" {
  maze = Maze.parse("// A swap.\r\n\r\nbA . #\r\nO\t. aB  // The second row.\r\n")
  expect maze.rows == 2 and maze.columns == 3
  expect maze.tiles == [:floor, :floor, :wall, :hole, :floor, :floor]
  expect maze.starts() == [Cell { row: 1, column: 2 }, Cell { row: 0, column: 0 }]
  expect maze.goals() == [Cell { row: 0, column: 0 }, Cell { row: 1, column: 2 }]
  expect maze.draw(maze.goals()) == "aA .  #\nO  .  bB\n"
}

test "a row ends at any kind of line end" {
  drawing = ["a .", "", ". A  // The goal.", ". #"].join(each("\n", "\r\n", "\r"))
  expect Maze.parse(drawing).draw([Cell { row: 0, column: 0 }]) == "a  .\n.  A\n.  #\n"
}

test "everything outside the drawing is wall" {
  (row, column) = each((-1, 0), (0, -1), (2, 0), (0, 2))
  expect Maze.parse("a .\n. A").tile(Cell { row, column }) == :wall
}

test "a bad drawing is refused" {
  expect Maze.parse("a A\n. x") fails :unknown_symbol(Cell { row: 1, column: 1 })
  expect Maze.parse("a..A") fails :unknown_symbol(Cell { row: 0, column: 0 })
  expect Maze.parse("ab A B") fails :unknown_symbol(Cell { row: 0, column: 0 })
  expect Maze.parse("a A\n.") fails :uneven_row(1)
  expect Maze.parse("a A a") fails :repeated_letter('a')
  expect Maze.parse("a A b") fails :no_goal('b')
  expect Maze.parse("a A C") fails :no_marble('C')
  expect Maze.parse(each("", ". #")) fails :no_marbles
}

test "a side can be 255 cells long, and no longer" {
  expect Maze.parse("aA" + " .".repeat(254)).columns == 255
  expect Maze.parse("aA" + "\n.".repeat(254)).rows == 255
  expect Maze.parse("aA" + each(" .", "\n.").repeat(255)) fails :too_large
}

test "a maze that's drawn reads back the same" (sample: Sample) {
  maze = sample.maze()
  expect Maze.parse(maze.draw(maze.starts())) == maze
}

test "a damaged drawing is read or refused" (sample: Sample, position: u8, new_byte: u8?) {
  var drawing = sample.drawing().into_bytes()
  index = Int(position) % drawing.size
  if new_byte is some(byte) { drawing[index] = byte } else { drawing.truncate(index) }
  maze = Maze.parse(drawing.utf8_lossy()) catch _ { return }
  expect (maze.starts() + maze.goals()).all(cell => maze.tile(cell) == :floor)
}

fn outcome_of(drawing: [u8], piece_size: Int) -> Text {
  var parser = Parser.new()
  for piece in drawing.chunks(piece_size) {
    parser.add(piece) catch e { return "{e}" }
  }

  maze = parser.finish() catch e { return "{e}" }
  maze.draw(maze.starts())
}

// Splits the whole drawing into lines and words, and puts a ? for each word that can't be a cell.
fn tidied(drawing: Str) -> Text {
  lines = drawing.trim_prefix("\u{feff}").split_in(line_ends).map(line => {
    line.cut_text("//").0.words().map(word => if word.size > 2 { "?" } else { word }).join(" ")
  })

  lines.join("\n")
}

const scraps: List<Text> = [
  " ",
  "\t",
  "\u{b}",
  "\u{c}",
  "\r",
  "\n",
  "/",
  "//",
  " // é",
  "\u{feff}",
  "aA",
  "........",
  " .",
]

test "pieces of any size, spaces, comments and long words change nothing" (
  sample: Sample,
  insertions: List<(u8, u8)>,
  piece_size: u8,
) {
  var drawing = sample.drawing().into_bytes()
  if each(false, true) { drawing = concat(["\u{feff}", drawing]) }
  for (position, pick) in insertions {
    at = Int(position) % (drawing.size + 1)
    drawing = concat([drawing[..at], scraps[Int(pick) % scraps.size], drawing[at..]])
  }

  expect outcome_of(drawing, Int(piece_size) + 1) == outcome_of(tidied(drawing.utf8_lossy()), 1000)
}
