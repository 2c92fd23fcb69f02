// tilt [FILE]
//
// Reads a maze, and draws it.
import cli
import io
import system
import ./maze { Maze }

// Finds the tilts that roll every marble of a maze to its goal.
data Options {
  file: cli.File?,  // the maze's drawing, or standard input if it's left out
}

Options is cli.Cli { file as "FILE" }

fn read_maze(file: cli.File?) -> Maze {
  Maze.parse(io.reader_or_stdin(file?.path()).read_all().utf8_lossy())
}

fn complain(exit_code: u8, message: Str) -> u8 {
  io.report(exit_code, "tilt: {system.unquoted_line(message)}")
}

fn main() -> u8 {
  options = cli.read<Options>("tilt") catch e { return cli.report(e) }
  maze = read_maze(options.file) catch e { return complain(2, "{e}") }
  io.write_stdout(maze.draw(maze.starts())) catch e { return complain(4, "output was lost: {e}") }
  0
}
