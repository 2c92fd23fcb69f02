// Once the board is as it was after an earlier lap, every later lap repeats one that went right.
part of lap

spec fn all_go_right(start: Board, commands: [Command], planned: [List<Cell>], laps: Int) -> Bool {
  every done in 0..laps {
    goes_right(after_laps(start, commands, done), commands, planned)
  }
}

proof fn repeats(start: Board, commands: [Command], again: Int, laps: Int, done: Int) {
  require 0 <= again < laps <= done
  require identical(after_laps(start, commands, laps), after_laps(start, commands, again))
  claim identical(
    after_laps(start, commands, done),
    after_laps(start, commands, done - (laps - again)),
  )

  if done > laps { repeats(start, commands, again, laps, done - 1) }
}

proof fn later_lap_goes_right(
  start: Board,
  commands: [Command],
  planned: [List<Cell>],
  again: Int,
  laps: Int,
  done: Int,
) {
  require 0 <= again < laps, all_go_right(start, commands, planned, laps)
  require identical(after_laps(start, commands, laps), after_laps(start, commands, again))
  claim goes_right(after_laps(start, commands, done), commands, planned)

  if done >= laps {
    repeats(start, commands, again, laps, done)
    later_lap_goes_right(start, commands, planned, again, laps, done - (laps - again))
  } else if done < 0 {
    prove identical(after_laps(start, commands, done), after_laps(start, commands, 0))
  }
}

proof fn goes_on_forever(
  start: Board,
  commands: [Command],
  planned: [List<Cell>],
  again: Int,
  laps: Int,
) {
  require 0 <= again < laps, all_go_right(start, commands, planned, laps)
  require identical(after_laps(start, commands, laps), after_laps(start, commands, again))
  claim every done: Int {
    goes_right(after_laps(start, commands, done), commands, planned)
  } by {
    later_lap_goes_right(start, commands, planned, again, laps, done)
  }
}
