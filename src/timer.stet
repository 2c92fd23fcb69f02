// A timer can only hold a command for a whole number of its steps. Marbles that touch keep jostling
// while a tilt is held, so longer commands may not do what the shorter ones did.
import ./board { Board }
import ./flight
import ./maze { Cell }
import ./memory { Room }
import ./motors { Command, level }
import ./replay { Playback, Replay }

// In ticks.
pub type Step = Int where 1 <= it <= 1000

// Every command lasts a whole number of steps.
pub spec fn can_keep(commands: [Command], step: Step) -> Bool {
  every command in commands { command.ticks % step == 0 }
}

// The angles are the same, none is cut short, and none is held for a whole step longer.
pub spec fn are_lengthened(longer: [Command], commands: [Command], step: Step) -> Bool {
  longer.size == commands.size and every i, command in commands {
    longer[i].target == command.target and command.ticks <= longer[i].ticks < command.ticks + step
  }
}

// Lengthens each of a flight's commands to the next whole step, and runs them from `start`.
pub fn replay_in_steps(take flown: Replay, start: Board, step: Step, room: Room) -> Replay {
  claim if succeeds { identical(result.start, start) }
  claim if succeeds { are_lengthened(result.commands, flown.commands, step) }
  claim if succeeds { can_keep(result.commands, step) }

  commands = flown.commands.map(command => rounded_up(command, step))
  if commands == flown.commands and start.is_identical_to(flown.start) { return flown }

  // There may only be room for one playback.
  drop(flown)
  var playback = Playback.new(start)
  for command in commands {
    room.need(flight.playback_bytes(commands.size, playback.escape_count))
    playback.add(command)
  }

  playback.finish()
}

// With this step, a tilt left a marble in another cell than it does unrounded. Tilts count from 1,
// without the levelings, and the marble is given by its index.
pub data Stray { step: Step, tilt: Int, marble: Int }

// Returns the first marble of the first tilt that's out of place. `unrounded` has the cells that
// each command left the marbles in before it was rounded.
pub fn first_stray(rounded: Replay, unrounded: [List<Cell>], step: Step) -> Stray? {
  require unrounded.size == rounded.commands.size
  claim (result is none) == every i, command in rounded.commands {
    command.target == level or rounded.scenes[i].cells == unrounded[i]
  }

  var tilt = 0
  for index, command in rounded.commands {
    if command.target == level { continue }
    tilt += 1
    cells = rounded.scenes[index].cells
    if cells == unrounded[index] { continue }
    var marble = 0
    while cells[marble] == unrounded[index][marble] { marble += 1 }
    return Stray { step, tilt, marble }
  }

  none
}

fn rounded_up(command: Command, step: Step) -> Command {
  Command { ..command, ticks: command.ticks.round_up(step) }
}
