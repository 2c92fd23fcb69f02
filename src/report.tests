test "a long report comes in pieces, with a blank line between every two sections" {
  maze = Maze.parse("a A")
  long = "{"x".repeat(min_piece_bytes)}\n"
  drawing = Section.drawing("Title", maze.goals())
  var report = Report { maze, sections: [drawing, :words(long), drawing, :words("End\n")] }
  expect report.next_piece() == "Title\n.  aA\n\n{long}"
  expect report.next_piece() == "\nTitle\n.  aA\n\nEnd\n"
  expect report.next_piece() is none
}
