// Finds a shortest sequence of tilts by breadth-first search, on all cores.
//
// The visited set is divided into shards. For each batch of the newest layer, the threads first
// work out where its arrangements lead, and then each shard takes in its own share of the results.
// There are no locks, and the answer is the same on any number of cores.
//
// No arrangement records its parent, since that would take more room than the arrangement itself.
// The layers are kept instead, and the path is found by going through them again, backward. If even
// they grow too large, the oldest are forgotten, and that part of the path is searched for again.
part proofs/search

import parallel
import ./grid { Arrangement, Grid, Tilt }
import ./key_set { KeySet }
import ./memory { Room, max_bytes_kept, usual_spare_bytes }
import ./run { Run, is_ascending, keys_in }

const shard_bits = 6
const shard_count = 1 << shard_bits

// A batch's results take eight bytes each, so a batch is only a small part of the visited set. It
// does grow with the set, since it may have to unpack all of that.
const batches_per_set = 32
const usual_min_batch = 1 << 17

// One thread expands one run of a layer.
const max_layer_run = 1 << 14

// An arrangement leads to at most three others, since repeating a tilt moves nothing. Each of those
// takes up to 16 bytes in an outbox, and 24 as it's sorted and stored. An outbox also has a list
// for each shard, however short its run is.
const batch_bytes_per_key = 3 * 40
const batch_bytes_per_run = 56 * shard_count

// Besides its runs' own bytes, a layer takes a list, which has spare room for as many runs again.
const list_bytes = 24
const spare_bytes_per_run = 48

pub data Move { from: Arrangement, tilt: Tilt }
pub const move_bytes = 16

pub data Request {
  start: Arrangement,
  goal: Arrangement,
  banned: Set<Move> = Set(),
  max_arrangements: Int? = none,  // This is only looked at between batches.
}

pub type Outcome = found(List<Move>) | no_path | gave_up

// What a search kept, at its end.
pub data Effort { arrangements: Int, bytes: Int }

// Tests lower these, so that a small maze is searched as a large one is.
pub data Tuning { min_batch: Int = usual_min_batch, spare_bytes: Int = usual_spare_bytes }

// Once layers have to be forgotten, one part in this many of the room is freed at a time.
const parts_to_forget = 16

// Holds the arrangements that are first reached after some number of tilts.
type Layer = List<Run>

type Shard {
  visited: KeySet,
  fresh: List<Run> = [],
  has_goal: Bool = false,
  visited_bytes: Int = 0,  // as of its last `measure`
}

// This goes through all of the set's runs, so it's too slow to do whenever a size is needed.
fn Shard.measure(edit self) { @visited_bytes = @visited.bytes_kept() }

// A waypoint was alone in a forgotten layer, so every path to a later layer goes through it.
type Search {
  shards: List<Shard>,
  visited_count: Int,
  layers: List<Layer>,
  run_count: Int,  // in the layers
  run_bytes: Int,
  forgotten: Size = 0,  // how many layers came before those
  waypoints: List<Arrangement> = [],
} where shards.size == shard_count

// Returns how many tilts the last layer is from the start.
fn Search.depth(self) -> Int { @forgotten + @layers.size - 1 }

// Where these tilts leave the marbles, or none if one of them is banned or loses a marble.
pub spec fn end_after(grid: Grid, request: Request, tilts: [Tilt]) -> Arrangement? {
  tilt = tilts.last() else return request.start
  from = try end_after(grid, request, tilts[..tilts.size - 1])
  if request.banned.has(Move { from, tilt }) { none } else { grid.after(from, tilt) }
}

// Each move is allowed, and leads to where the next begins.
pub spec fn is_way(
  grid: Grid,
  banned: Set<Move>,
  start: Arrangement,
  path: [Move],
  goal: Arrangement,
) -> Bool {
  (path.first()?.from else goal) == start and every i, move in path {
    not banned.has(move) and grid.after(move.from, move.tilt) == (path.get(i + 1)?.from else goal)
  }
}

// There's only no path if no sequence of tilts reaches the goal, and none is shorter than a path
// that's found.
pub spec fn Outcome.is_right(self, grid: Grid, request: Request) -> Bool {
  match self {
    :no_path => every tilts: List<Tilt> { end_after(grid, request, tilts) != request.goal }
    :found(path) => is_way(grid, request.banned, request.start, path, request.goal)
      and every tilts: List<Tilt> {
        tilts.size >= path.size or end_after(grid, request, tilts) != request.goal
      }
    :gave_up => request.max_arrangements is not none
  }
}

pub fn shortest_path(
  grid: Grid,
  request: Request,
  room: Room,
  tuning: Tuning = Tuning {},
) -> (Outcome, Effort) {
  claim if succeeds { result.0.is_right(grid, request) }

  var search = Search.new(grid, request.start)
  progress = search.explore(grid, request, room, tuning)

  // A shard is measured when a batch adds to it, which may never have happened to the start's.
  search.shards[shard_of(grid, request.start)].measure()
  effort = Effort { arrangements: search.visited_count, bytes: search.bytes_kept() }
  match progress {
    :whole => (:no_path, effort)
    :has_goal => (:found(search.into_path(grid, request, room, tuning)), effort)
    :gave_up => (:gave_up, effort)
  }
}

fn Search.new(grid: Grid, start: Arrangement) -> Search {
  claim result.layers.size == 1 and keys_in(result.layers[0]) == [start] and result.forgotten == 0
  claim every key: u64 {
    if is_visited(grid, result.shards, key) { key == start }
  }

  var shards = List.filled_by(shard_count, _ => Shard { visited: KeySet.new() })
  _ = shards[shard_of(grid, start)].visited.add_all([start])
  first = Run.of([start])
  Search {
    shards,
    visited_count: 1,
    run_count: 1,
    run_bytes: first.bytes_kept(),
    layers: [[first]],
  }
}

// How far the search got with a layer, or with all of them.
type Progress = whole | has_goal | gave_up

fn Search.explore(edit self, grid: Grid, request: Request, room: Room, tuning: Tuning) -> Progress {
  proved require @layers.size == 1 and keys_in(@layers[0]) == [request.start] and @forgotten == 0
  proved require every key: u64 {
    if is_visited(grid, @shards, key) { key == request.start }
  }

  claim if succeeds and result is :whole { Outcome.no_path.is_right(grid, request) }
  claim if succeeds and result is :gave_up { request.max_arrangements is not none }
  claim if succeeds and result is :has_goal {
    every tilts: List<Tilt> {
      tilts.size >= @depth() or end_after(grid, request, tilts) != request.goal
    }
  }

  if request.start == request.goal { return :has_goal }

  // These are the arrangements in every layer but the last.
  spec var inner: [u64] = []
  loop {
    spec known = inner + keys_in(@layers[@layers.size - 1])

    invariant @layers.size > 0
    invariant known.has(request.start) and not known.has(request.goal)
    invariant all_lead_into(grid, request.banned, inner, known)

    // The layers have had all that's within this many tilts, and the visited set has no more.
    invariant has_all_within(grid, request, @depth(), known)
    invariant every key: u64 {
      if is_visited(grid, @shards, key) { known.has(key) }
    }

    spec (depth, before) = (@depth(), inner + keys_in(@layers[@layers.size - 1]))
    if @layers[@layers.size - 1].is_empty() {
      prove every tilts: List<Tilt> { end_after(grid, request, tilts) != request.goal } by {
        closed_set_has_all(grid, request, inner, tilts)
      }

      return :whole
    }

    progress = @add_layer(grid, request, room, tuning, proof_only(before))

    // The goal is traced back through the layer before its own.
    needed = if progress is :has_goal { 2 } else { 1 }
    @forget_layers(needed, tuning.spare_bytes)
    if progress is not :whole { return progress }

    spec added = keys_in(@layers[@layers.size - 1])
    proof one_tilt_farther(grid, request, depth, before, added)

    spec inner = before
  }
}

// `known` has every arrangement that's been visited.
fn Search.add_layer(
  edit self,
  grid: Grid,
  request: Request,
  room: Room,
  tuning: Tuning,
  known: ProofOnly<List<u64>>,
) -> Progress {
  spec sources = keys_in((old @layers)[old @layers.size - 1])
  proved require @layers.size > 0 and every key in sources { known.has(key) }
  proved require every key: u64 {
    if is_visited(grid, @shards, key) { known.has(key) }
  }

  claim @layers.size == old @layers.size + 1 and @layers[..old @layers.size] == old @layers
  claim @forgotten == old @forgotten
  claim if succeeds and result is :gave_up { request.max_arrangements is not none }
  claim if succeeds and result is :whole {
    not keys_in(@layers[@layers.size - 1]).has(request.goal)
      and all_lead_into(grid, request.banned, sources, known + keys_in(@layers[@layers.size - 1]))
      and every key: u64 {
        if is_visited(grid, @shards, key) { (known + keys_in(@layers[@layers.size - 1])).has(key) }
      }
  }

  depth = @layers.size - 1
  @layers.push([])
  var done = 0
  while done < @layers[depth].size {
    invariant @layers.size == depth + 2
      and @layers[..depth + 1] == old @layers
      and 0 <= done <= @layers[depth].size
    invariant not keys_in(@layers[depth + 1]).has(request.goal)
    invariant all_lead_into(
      grid,
      request.banned,
      keys_in(@layers[depth][..done]),
      known + keys_in(@layers[depth + 1]),
    )
    invariant every key: u64 {
      if is_visited(grid, @shards, key) { (known + keys_in(@layers[depth + 1])).has(key) }
    }

    if request.max_arrangements is some(limit) and @visited_count > limit { return :gave_up }
    wanted = max(tuning.min_batch, @visited_count / batches_per_set)
    batch = first_runs(@layers[depth][done..], wanted)
    room.need(@bytes_held() + bytes_to_expand(batch))
    spec (earlier, runs, had) = (@layers[depth][..done], batch, known + keys_in(@layers[depth + 1]))
    done += batch.size
    prove @layers[depth][..done] == earlier + runs
    outboxes = parallel.map(batch, run => expand(grid, request.banned, run))
    if @take_in(grid, outboxes, request.goal) { return :has_goal }
    spec has = known + keys_in(@layers[depth + 1])
    proof more_is_known(grid, request.banned, keys_in(earlier), had, has)
    prove every i, each in runs { all_lead_into(grid, request.banned, each.items, has) } by {
      prove every from in each.items {
        every tilt: Tilt { leads_into(grid, request.banned, from, tilt, has) }
      } by {
        prove has_sent(grid, request.banned, from, tilt, outboxes[i])
      }
    }

    prove all_lead_into(grid, request.banned, keys_in(runs), has)
    prove keys_in(earlier + runs) == keys_in(earlier) + keys_in(runs)
  }

  :whole
}

// Forgets the oldest layers if the search has outgrown `max_bytes_kept`, but not the last few
// that are needed.
fn Search.forget_layers(edit self, needed: Int, spare_bytes: Int) {
  require 1 <= needed <= @layers.size
  claim @depth() == (old self).depth() and @shards == old @shards
  claim @layers.size > 0 and @layers[@layers.size - 1] == (old @layers)[old @layers.size - 1]

  allowed = max_bytes_kept(@visited_count, spare_bytes)
  if @bytes_kept() <= spare_bytes or @bytes_held() <= allowed { return }
  var count = 0
  while count < @layers.size - needed
      and @bytes_held() - list_bytes * count > allowed - allowed / parts_to_forget {
    @run_count -= @layers[count].size
    @run_bytes -= @layers[count].sum(run => run.bytes_kept())
    count += 1
  }

  lone = @layers[..count].find_where(layer => layer.sum(run => run.size) == 1)
  if lone is some(at) { @waypoints.push(@layers[at][0].first) }
  @layers.remove_range(0, count)
  @forgotten += count
}

// These come from running totals, since a deep search needs them after each of millions of layers.
fn Search.bytes_kept(self) -> Int { @run_bytes + @shards.sum(shard => shard.visited_bytes) }

fn Search.bytes_held(self) -> Int {
  @bytes_kept() + list_bytes * @layers.size + spare_bytes_per_run * @run_count
}

fn bytes_to_expand(batch: [Run]) -> Int {
  batch.sum(run => batch_bytes_per_run + batch_bytes_per_key * run.size)
}

// Returns the fewest runs that hold `wanted` keys, and at least one.
fn first_runs(runs: [Run], wanted: Int) -> [Run] {
  var total = 0
  for i, run in runs {
    total += run.size
    if total >= wanted { return runs[..i + 1] }
  }

  runs
}

// Returns where a run's arrangements lead, in a list for each shard.
simd fn expand(grid: Grid, banned: Set<Move>, run: Run) -> List<List<Arrangement>> {
  claim every from in run.items {
    every tilt: Tilt { has_sent(grid, banned, from, tilt, result) }
  }

  var outbox = List.filled_by(shard_count, _ => List<Arrangement>())
  for from in run.keys() {
    spec before = outbox
    for tried, tilt in Tilt.all {
      invariant every key: u64 {
        if is_sent(grid, before, key) { is_sent(grid, outbox, key) }
      }

      invariant every earlier: Tilt {
        if Int(earlier) < tried { has_sent(grid, banned, from, earlier, outbox) }
      }

      next = moved(grid, banned, from, tilt) else continue
      outbox[shard_of(grid, next)].push(next)
    }
  }

  outbox
}

// Returns none if the tilt is banned, loses a marble or moves none.
inline fn moved(grid: Grid, banned: Set<Move>, from: Arrangement, tilt: Tilt) -> Arrangement? {
  next = try grid.after(from, tilt)
  if next == from or (not banned.is_empty() and banned.has(Move { from, tilt })) { return none }
  next
}

// Adds the arrangements that are new to the visited set and the last layer, and returns whether the
// goal is one of them.
fn Search.take_in(
  edit self,
  _grid: Grid,
  outboxes: [List<List<Arrangement>>],
  goal: Arrangement,
) -> Bool {
  proved require @layers.size > 0
  spec last = old @layers.size - 1
  claim @layers.size == last + 1 and @layers[..last] == (old @layers)[..last]
  claim @forgotten == old @forgotten
  claim every key in keys_in((old @layers)[last]) { keys_in(@layers[last]).has(key) }
  claim if not result and keys_in(@layers[last]).has(goal) {
    keys_in((old @layers)[last]).has(goal)
  }

  claim every outbox in outboxes {
    every key: u64 {
      if is_sent(_grid, outbox, key) { is_visited(_grid, @shards, key) }
    }
  }

  claim every key: u64 {
    if is_visited(_grid, @shards, key) {
      is_visited(_grid, old @shards, key) or keys_in(@layers[last]).has(key)
    }
  }

  @shards.parallel_each((index, edit shard) => {
    invariant every i in 0..index { @shards[i].has_taken((old @shards)[i], outboxes, i, goal) }

    shard.take_in(outboxes, index, goal)
  })

  spec taken = @shards
  edit layer = @layers[@layers.size - 1]
  for at, edit shard in @shards {
    invariant every i in 0..at {
      every key in keys_in(taken[i].fresh) { keys_in(layer).has(key) }
    }

    @visited_count += shard.fresh.sum(run => run.size)
    @run_count += shard.fresh.size
    @run_bytes += shard.fresh.sum(run => run.bytes_kept())
    layer.append(shard.fresh.take())
  }

  @shards.any(shard => shard.has_goal)
}

fn Shard.take_in(edit self, outboxes: [List<List<Arrangement>>], index: Int, goal: Arrangement) {
  claim @has_taken(old self, outboxes, index, goal)

  var arrivals = List<Arrangement>()
  arrivals.reserve(outboxes.sum(outbox => outbox[index].size))
  for at, outbox in outboxes {
    invariant every earlier in outboxes[..at] {
      if earlier.get(index) is some(keys) {
        every key in keys { arrivals.has(key) }
      }
    }

    arrivals.extend(outbox[index])
  }

  fresh = @visited.add_all(arrivals)
  @has_goal = fresh.has(goal)
  @fresh = layer_runs(fresh)
  if not fresh.is_empty() { @measure() }
}

fn layer_runs(keys: [u64]) -> List<Run> {
  proved require is_ascending(keys)
  claim keys_in(result) == keys

  var runs = List<Run>(), done = 0
  while done < keys.size {
    end = min(done + max_layer_run, keys.size)
    runs.push(Run.of(keys[done..end]))
    done = end
  }

  runs
}

// Only the key's upper half is hashed, so that keys which are close together stay together. The
// factor is 2^64 over the golden ratio.
inline fn shard_of(grid: Grid, key: Arrangement) -> Int {
  upper_half = key >> (grid.arrangement_bits() / 2)
  Int((upper_half *% u64(0x9e37_79b9_7f4a_7c15)) >> (64 - shard_bits))
}

// Returns a path to the goal, which is in the last layer. Where layers were forgotten, it searches
// from each waypoint to the next.
fn Search.into_path(
  take self,
  grid: Grid,
  request: Request,
  room: Room,
  tuning: Tuning,
) -> List<Move> {
  claim if succeeds {
    result.size == @depth() and is_way(grid, request.banned, request.start, result, request.goal)
  }

  Search { shards, layers, forgotten, waypoints, .. } = take self
  drop(shards)
  ending = trace_back(grid, request, layers[..layers.size - 1])
  drop(layers)

  // The path is copied as it grows.
  rest = room.less(2 * move_bytes * (forgotten + ending.size))
  var path = List<Move>(), stretch = Request { ..request, max_arrangements: none }
  for goal in waypoints + [ending.first()?.from else request.goal] {
    invariant stretch.banned == request.banned
    invariant is_way(grid, request.banned, request.start, path, stretch.start)

    if goal == stretch.start { continue }
    stretch.goal = goal
    (outcome, _) = shortest_path(grid, stretch, rest, tuning)
    :found(part) = take outcome else panic("the first search came this way")
    path.append(part)
    stretch.start = goal
  }

  if path.size != forgotten { panic("a path has a move from each layer") }
  path.append(ending)
  path
}

// Returns a move from each layer, the last of which reaches the goal.
fn trace_back(grid: Grid, request: Request, layers: [Layer]) -> List<Move> {
  claim result.size == layers.size
    and is_way(grid, request.banned, result.first()?.from else request.goal, result, request.goal)

  // Every one of these moves is replaced, from the last to the first.
  var path = List.filled(layers.size, Move { from: 0, tilt: :north }), target = request.goal
  for at, layer in reverse layers {
    invariant path.size == layers.size
      and is_way(grid, request.banned, target, path[at..], request.goal)

    candidates = parallel.map(layer, run => move_into(grid, request.banned, run, target))
    move = candidates.filter_map(found => found).first()
      else panic("every arrangement came from the layer before its own")
    path[at] = move
    target = move.from
  }

  path
}

// Returns the position of the arrangement that `trace_back` would pick, if they all led to its
// target from a layer that was found in one batch.
pub fn favorite(grid: Grid, candidates: [Arrangement]) -> Int {
  candidates.find_min_by(key => (shard_of(grid, key), ~key)) else panic("there's a candidate")
}

simd fn move_into(grid: Grid, banned: Set<Move>, run: Run, target: Arrangement) -> Move? {
  claim if result is some(move) {
    run.items.has(move.from) and moved(grid, banned, move.from, move.tilt) == target
  }

  var found: Move? = none
  for from in run.keys() {
    for tilt in Tilt.all {
      if moved(grid, banned, from, tilt) == target { found = Move { from, tilt } }
    }
  }

  found
}
