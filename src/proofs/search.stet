// The search keeps a set of arrangements that's closed under tilts, apart from its last layer.
part of search

// The tilt leads nowhere, or to one of these arrangements, or back to where it began.
spec fn leads_into(
  grid: Grid,
  banned: Set<Move>,
  from: Arrangement,
  tilt: Tilt,
  known: [u64],
) -> Bool {
  if moved(grid, banned, from, tilt) is some(next) { known.has(next) }
}

spec fn all_lead_into(grid: Grid, banned: Set<Move>, sources: [u64], known: [u64]) -> Bool {
  every from in sources {
    every tilt: Tilt { leads_into(grid, banned, from, tilt, known) }
  }
}

spec fn has_all_within(grid: Grid, request: Request, count: Int, known: [u64]) -> Bool {
  every tilts: List<Tilt> {
    if tilts.size <= count and end_after(grid, request, tilts) is some(end) { known.has(end) }
  }
}

proof fn closed_set_has_all(grid: Grid, request: Request, known: [u64], tilts: [Tilt]) {
  require known.has(request.start), all_lead_into(grid, request.banned, known, known)
  claim if end_after(grid, request, tilts) is some(end) { known.has(end) }

  if tilts.last() is some(tilt) {
    closed_set_has_all(grid, request, known, tilts[..tilts.size - 1])
  }
}

proof fn one_tilt_farther(grid: Grid, request: Request, count: Int, known: [u64], layer: [u64]) {
  require count >= 0, has_all_within(grid, request, count, known)
  require all_lead_into(grid, request.banned, known, known + layer)
  claim every tilts: List<Tilt> {
    if tilts.size <= count + 1 and end_after(grid, request, tilts) is some(end) {
      (known + layer).has(end)
    }
  }
}

proof fn more_is_known(grid: Grid, banned: Set<Move>, sources: [u64], known: [u64], more: [u64]) {
  require all_lead_into(grid, banned, sources, known), every key in known { more.has(key) }
  claim all_lead_into(grid, banned, sources, more)
}

spec fn is_visited(grid: Grid, shards: [Shard], key: Arrangement) -> Bool {
  shards.get(shard_of(grid, key)) is some(shard) and shard.visited.keys().has(key)
}

spec fn is_sent(grid: Grid, outbox: [List<Arrangement>], key: Arrangement) -> Bool {
  outbox.get(shard_of(grid, key)) is some(keys) and keys.has(key)
}

spec fn has_sent(
  grid: Grid,
  banned: Set<Move>,
  from: Arrangement,
  tilt: Tilt,
  outbox: [List<Arrangement>],
) -> Bool {
  if moved(grid, banned, from, tilt) is some(next) { is_sent(grid, outbox, next) }
}

// The shard has taken in these keys. Each that it has is one that it had, or is fresh.
spec fn Shard.has_taken(
  self,
  before: Shard,
  outboxes: [List<List<Arrangement>>],
  index: Int,
  goal: Arrangement,
) -> Bool {
  (every outbox in outboxes {
    if outbox.get(index) is some(keys) {
      every key in keys { @visited.keys().has(key) }
    }
  })
    and (every key in @visited.keys() {
      before.visited.keys().has(key) or keys_in(@fresh).has(key)
    })
    and @has_goal == keys_in(@fresh).has(goal)
}
