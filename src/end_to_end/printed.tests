// Reads back what the tool prints, for the tests in this folder.
import server/scenarios { CommandResult, run_command }
import ../motors { Angle, Command, degree }

// Reads the time and the two angles from each row of the printed table.
pub fn printed_commands(output: Str) -> List<(Int, Angle)> {
  output.lines().filter_map(line => {
    [time, _, east, south, ..] = line.words().list() else return none
    at = try time.replace(".", "").to_int()
    (at, Angle { east: try east.to_int() * degree, south: try south.to_int() * degree })
  })
}

// Reads the commands back from a report that has one table, and its total in the first line.
pub fn timed_commands(output: Str) -> List<Command> {
  total = output.words().first_where(word => word.contains("."))?.replace(".", "").to_int()
  rows = printed_commands(output)
  List.filled_by(rows.size, index => {
    ends_at = rows.get(index + 1)?.0 else total else panic("{output}")
    Command { target: rows[index].1, ticks: ends_at - rows[index].0 }
  })
}

// Runs the tool with --loop and without it, and returns what --loop adds after a blank line.
pub fn lap_of(options: Str, input: Str, lap_options: Str = "") -> CommandResult {
  solved = run_command(options, input)
  looped = run_command("{options} --loop {lap_options}", input)
  expect solved.exit_code == 0
  stdout = looped.stdout.strip_prefix("{solved.stdout}\n") else panic("{looped.stdout}")
  CommandResult { ..looped, stdout }
}
