// Words the solver's answer for the puzzle maker.
import ./answer { Answer, Solution }
import ./flight { Setback }
import ./lap { max_laps }
import ./looper { Loop }
import ./maze { Cell, Maze }
import ./motors { Angle, Slope, degree, level }
import ./pilot { Fault, Hardware }
import ./replay { Rejection, Replay, Scene }
import ./search { Effort }
import ./stops { LooseGoal }
import ./timer { Stray }
import ./vector { millimeter }

const listed_escapes = 5

// A report's drawings could fill memory, so they're only made as it's read, a piece at a time.
pub type Report {
  maze: Maze,
  sections: List<Section>,
  follows_another: Bool = false,
  done: Size = 0,
}

// A drawing has its title, and where the marbles are.
type Section = words(Text) | drawing(title: Text, places: List<Cell>)

// Any report that would fit in a pipe is one piece.
const min_piece_bytes = 1 << 20

// Returns none once the whole report has been read.
pub fn Report.next_piece(edit self) -> Text? {
  var piece = ""
  while piece.size < min_piece_bytes and @sections.get(@done) is some(section) {
    if @done > 0 or @follows_another { piece.add("\n") }
    match section {
      :words(words) => piece.add(words)
      :drawing(title, places) => piece.add("{title}\n{@maze.draw(places)}")
    }

    @done += 1
  }

  if piece.is_empty() { none } else { piece }
}

pub fn describe(maze: Maze, hardware: Hardware, answer: Answer, draws_each_tilt: Bool) -> Report {
  var sections: List<Section> = match answer.verdict {
    :solved(solution) => solution_sections(solution, hardware, draws_each_tilt)
    :hopeless(loose) => [:words(loose_goal_list(maze, loose))]
    :unsolvable => [:words("Unsolvable: no sequence of tilts puts every marble in its goal.\n")]
    :unflyable => not_solved("the grid has a solution, but none worked on the simulated board")
    :spoiled(step, why) =>
      not_solved("with the commands rounded up to steps of {step} ms, {rejection_text(maze, why)}")
    :gave_up => not_solved("the search reached its limit, so there may still be a solution")
    :out_of_memory(limit) => not_solved(
      "the search reached its memory limit of {limit} MB, so there may still be a solution"
    )
  }

  if not answer.setbacks.is_empty() {
    lines = answer.setbacks.map(setback => setback_line(maze, setback))
    sections.push(:words("Moves that failed on the board:\n{lines.join("")}"))
  }

  if answer.effort is some(effort) { sections.push(:words(effort_line(effort))) }
  Report { maze, sections }
}

fn not_solved(reason: Str) -> List<Section> { [:words("Not solved: {reason}.\n")] }

fn solution_sections(
  solution: Solution,
  hardware: Hardware,
  draws_each_tilt: Bool,
) -> List<Section> {
  replay = solution.replay
  maze = replay.start.maze
  tilts = replay.commands.count(command => command.target != level)
  summary =
    "Solved in {tilts.with_noun("tilt")} and {seconds(replay.duration())} s, with motors that turn "
      + "{replay.start.motor_speed}°/s and sensors {hardware.sensor_delay} ms late.\n"
  warning = solution.stray.map(stray => warning_line(maze, stray)) else ""
  var sections: List<Section> = [:words(summary + warning), :words(maze.draw(maze.starts()))]
  if replay.commands.is_empty() { return sections }
  sections.append(replay_sections(replay, "tilt", draws_each_tilt))
  sections
}

fn warning_line(maze: Maze, stray: Stray) -> Text {
  "Warning: with steps of {stray.step} ms, tilt {stray.tilt} leaves marble "
    + "{maze.marbles[stray.marble].name} off its plan, so this solution may depend on luck.\n"
}

// It follows the solution's report, so it begins with a blank line.
pub fn describe_loop(maze: Maze, verdict: looper.Verdict, draws_each_tilt: Bool) -> Report {
  sections: List<Section> = match verdict {
    :looped(found) => loop_sections(found, draws_each_tilt)
    :no_way_back => [
      :words("No loop: no tilts lead from the goals back to an earlier point of the solution.\n"),
    ]
    :went_wrong(lap) => not_looped("lap {lap} went wrong on the simulated board")
    :gave_up => not_looped("the search reached its limit, so there may still be a way back")
    :out_of_memory(limit) => not_looped(
      "the search reached its memory limit of {limit} MB, so there may still be a way back"
    )
  }

  Report { maze, sections, follows_another: true }
}

fn not_looped(reason: Str) -> List<Section> { [:words("Not looped: {reason}.\n")] }

fn loop_sections(found: Loop, draws_each_tilt: Bool) -> List<Section> {
  first = found.lap.first
  summary =
    "A lap takes {seconds(first.duration())} s: {found.tilts_back.with_noun("tilt")} back, and "
      + "then the solution from tilt {found.from_tilt}.\n"
  var sections: List<Section> = [:words(summary)]
  sections.append(replay_sections(first, "lap tilt", draws_each_tilt))
  sections.push(:words(endurance_line(found.lap.lasts_forever)))
  sections
}

fn endurance_line(lasts_forever: Bool) -> Text {
  if lasts_forever { return "The lap can be repeated forever.\n" }
  "The lap ran {max_laps} times without a fault, but isn't known to last forever.\n"
}

// The noun is what a drawing's title calls a tilt.
fn replay_sections(replay: Replay, noun: Str, draws_each_tilt: Bool) -> List<Section> {
  var sections: List<Section> = [:words(command_table(replay))]
  if draws_each_tilt { sections.append(drawings(replay, noun)) }
  sections.push(:words(escape_list(replay)))
  sections
}

// Has a row for each motor command: when it's given, the two angles, the narrowest escape while it
// holds, and where each marble ends up.
fn command_table(replay: Replay) -> Text {
  names = replay.start.maze.marbles.map(marble => "{marble.name}")
  var rows: List<List<Text>> = [["time (s)", "tilt", "east (°)", "south (°)", "gap (mm)"] + names]
  var before = replay.start.cells()
  for index, scene in replay.scenes {
    target = replay.commands[index].target
    gap = scene.escapes.map(escape => escape.gap).min().map(least => millimeters(least)) else "-"
    var row: List<Text> = [
      seconds(scene.starts_at),
      direction(target),
      degrees(target.east),
      degrees(target.south),
      gap,
    ]
    if target != level { row.append(destinations(before, scene)) }
    rows.push(row)
    before = scene.cells
  }

  aligned(rows)
}

fn destinations(before: [Cell], scene: Scene) -> List<Text> {
  List.filled_by(before.size, marble => {
    cell = scene.cells[marble]
    if cell == before[marble] { "parked" } else { "{cell.row + 1},{cell.column + 1}" }
  })
}

// The first row has every column, and the others may stop short.
fn aligned(rows: [List<Text>]) -> Text {
  var widths = List.filled(rows[0].size, 0), text = ""
  for row in rows {
    for column, entry in row { widths[column] = max(widths[column], entry.char_count()) }
  }

  for row in rows {
    padded = List.filled_by(row.size, column => {
      " ".repeat(widths[column] - row[column].char_count()) + row[column]
    })

    text.add("{padded.join("  ")}\n")
  }

  text
}

fn drawings(replay: Replay, noun: Str) -> List<Section> {
  var sections = List<Section>()
  for index, scene in replay.scenes {
    target = replay.commands[index].target
    if target == level { continue }
    title = "After {noun} {sections.size + 1}, {direction(target)}:"
    sections.push(:drawing(title, scene.cells))
  }

  sections
}

fn escape_list(replay: Replay) -> Text {
  escapes = replay.escapes()
  if escapes.is_empty() { return "No marble came next to a hole.\n" }
  var text = "Narrowest escapes, from a marble's center to a hole's rim:\n"
  for escape in escapes.first_items(listed_escapes) {
    name = replay.start.maze.marbles[escape.marble].name
    text.add("{millimeters(escape.gap).pad_start(7)} mm  marble {name} at {seconds(escape.at)} s, ")
    text.add("by the hole at {escape.hole}\n")
  }

  text
}

fn loose_goal_list(maze: Maze, loose: [LooseGoal]) -> Text {
  lines = loose.map(each => {
    marble = maze.marbles[each.marble]
    "  {each.tilt.name}: nothing stops marble {marble.name} at {marble.goal}\n"
  })

  "Unsolvable: no tilt can leave every marble in its goal.\n{lines.join("")}"
}

fn setback_line(maze: Maze, setback: Setback) -> Text {
  "  tilt {setback.number}, {setback.move.tilt.name}: {fault_text(maze, setback.fault)}\n"
}

fn fault_text(maze: Maze, fault: Fault) -> Text {
  match fault {
    :fell(fall) => "marble {maze.marbles[fall.marble].name} fell into the hole at {fall.hole}"
    :strayed(marble, cell) => "marble {maze.marbles[marble].name} stopped off its plan, at {cell}"
    :restless => "the marbles didn't come to rest"
  }
}

fn rejection_text(maze: Maze, rejection: Rejection) -> Text {
  match rejection {
    :fell(fall) => fault_text(maze, :fell(fall))
    :not_at_rest => "the marbles hadn't come to rest by the end"
    :not_in_goals => "the marbles didn't all end in their goals"
  }
}

fn effort_line(effort: Effort) -> Text {
  noun = if effort.arrangements == 1 { "arrangement" } else { "arrangements" }
  count = effort.arrangements.with_commas()
  "The search kept {count} {noun} in {effort.bytes.with_commas()} bytes.\n"
}

// The pilot only commands one slope at a time.
fn direction(angle: Angle) -> Text {
  match (angle.east.sign(), angle.south.sign()) {
    (0, 0) => "level"
    (0, -1) => "north"
    (1, 0) => "east"
    (0, 1) => "south"
    (-1, 0) => "west"
    else => "diagonal"
  }
}

fn seconds(ticks: Int) -> Text { "{ticks / 1000}.{(ticks % 1000).zero_pad(3)}" }

fn degrees(slope: Slope) -> Text { "{F64(slope) / F64(degree)}" }

// It rounds down, so that no escape looks wider than it was.
fn millimeters(length: Int) -> Text {
  hundredths = length / (millimeter / 100)
  "{hundredths / 100}.{(hundredths % 100).zero_pad(2)}"
}
