import ./samples { ample, room_of }

// Of three jobs, the second needs far more room than the others as it works.
fn after_uneven_jobs(room: Room) -> List<State> {
  var wave = Wave.new(List.filled_by(3 * states_per_job, state => u64(state)))
  costly = wave.frontier()[states_per_job]
  wave.advance(room, (states, share) => {
    share.need(if states[0] == costly { 500_000 } else { 10_000 })
    states.map(state => state + 10_000)
  })

  copy wave.frontier()
}

test "a job that needs more than its share gets all the room that's left, and keeps its place" {
  expect after_uneven_jobs(ample).size == 3 * states_per_job
  expect after_uneven_jobs(room_of(600_000)) == after_uneven_jobs(ample)
  expect after_uneven_jobs(room_of(500_000)) fails OutOfMemory { .. }
}
