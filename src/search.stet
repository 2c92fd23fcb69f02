// Finds a shortest sequence of tilts by breadth-first search, on all cores.
//
// The visited set is divided into shards. For each batch of the newest layer, the threads first
// work out where its arrangements lead, and then each shard takes in its own share of the results.
// There are no locks, and the answer is the same on any number of cores.
//
// No arrangement records its parent, since that would take more room than the arrangement itself.
// The layers are kept instead, and the path is found by going through them again, backward.
import parallel
import ./grid { Arrangement, Grid, Tilt }
import ./key_set { KeySet }
import ./run { Run }

const shard_bits = 6
const shard_count = 1 << shard_bits

// A batch's results take eight bytes each, so a batch is only a small part of the visited set. It
// does grow with the set, since it may have to unpack all of that.
const batches_per_set = 32
const usual_min_batch = 1 << 17

// One thread expands one run of a layer.
const max_layer_run = 1 << 14

pub data Move { from: Arrangement, tilt: Tilt }

pub data Request {
  start: Arrangement,
  goal: Arrangement,
  banned: Set<Move> = Set(),
  max_arrangements: Int? = none,  // This is only looked at between batches.
}

pub type Outcome = found(List<Move>) | no_path | gave_up

// The bytes are those of the visited set and the layers together.
pub data Effort { arrangements: Int, bytes: Int }

// Holds the arrangements that are first reached after some number of tilts.
type Layer = List<Run>

type Shard { visited: KeySet, fresh: List<Run> = [], has_goal: Bool = false }

type Search { shards: List<Shard>, layers: List<Layer>, visited_count: Int }

pub fn shortest_path(
  grid: Grid,
  request: Request,
  min_batch: Int = usual_min_batch,
) -> (Outcome, Effort) {
  var search = Search.new(grid, request.start)
  outcome = search.explore(grid, request, min_batch)
  (outcome, search.effort())
}

fn Search.new(grid: Grid, start: Arrangement) -> Search {
  var shards = List.filled_by(shard_count, _ => Shard { visited: KeySet.new() })
  _ = shards[shard_of(grid, start)].visited.add_all([start])
  Search { shards, layers: [[Run.of([start])]], visited_count: 1 }
}

fn Search.explore(edit self, grid: Grid, request: Request, min_batch: Int) -> Outcome {
  if request.start == request.goal { return :found([]) }
  loop {
    depth = @layers.size - 1
    if @layers[depth].is_empty() { return :no_path }
    @layers.push([])
    var done = 0
    while done < @layers[depth].size {
      if request.max_arrangements is some(limit) and @visited_count > limit { return :gave_up }
      wanted = max(min_batch, @visited_count / batches_per_set)
      batch = first_runs(@layers[depth][done..], wanted)
      done += batch.size
      outboxes = parallel.map(batch, run => expand(grid, request.banned, run))
      @take_in(outboxes, request.goal)
      if @shards.any(shard => shard.has_goal) {
        return :found(trace_back(grid, request, @layers[..depth + 1]))
      }
    }
  }
}

// Returns the fewest runs that hold `wanted` keys, and at least one.
fn first_runs(runs: [Run], wanted: Int) -> [Run] {
  var total = 0
  for i, run in runs {
    total += run.size
    if total >= wanted { return runs[..i + 1] }
  }

  runs
}

// Returns where a run's arrangements lead, in a list for each shard.
simd fn expand(grid: Grid, banned: Set<Move>, run: Run) -> List<List<Arrangement>> {
  var outbox = List.filled_by(shard_count, _ => List<Arrangement>())
  for from in run.keys() {
    each_move(grid, banned, from, (_, next) => outbox[shard_of(grid, next)].push(next))
  }

  outbox
}

inline fn each_move(
  grid: Grid,
  banned: Set<Move>,
  from: Arrangement,
  visit: fn(Tilt, Arrangement),
) {
  for tilt in Tilt.all {
    next = grid.after(from, tilt) else continue
    if next == from { continue }
    if banned.is_empty() or not banned.has(Move { from, tilt }) { visit(tilt, next) }
  }
}

// Adds the arrangements that are new to the visited set and the last layer.
fn Search.take_in(edit self, outboxes: [List<List<Arrangement>>], goal: Arrangement) {
  @shards.parallel_each((index, edit shard) => {
    var arrivals = List<Arrangement>()
    arrivals.reserve(outboxes.sum(outbox => outbox[index].size))
    for outbox in outboxes { arrivals.extend(outbox[index]) }
    fresh = shard.visited.add_all(arrivals)
    shard.has_goal = fresh.has(goal)
    shard.fresh = fresh.chunks(max_layer_run).map(keys => Run.of(keys))
  })

  edit layer = @layers[@layers.size - 1]
  for edit shard in @shards {
    @visited_count += shard.fresh.sum(run => run.size)
    layer.append(shard.fresh.take())
  }
}

// Only the key's upper half is hashed, so that keys which are close together stay together. The
// factor is 2^64 over the golden ratio.
inline fn shard_of(grid: Grid, key: Arrangement) -> Int {
  upper_half = key >> (grid.arrangement_bits() / 2)
  Int((upper_half *% u64(0x9e37_79b9_7f4a_7c15)) >> (64 - shard_bits))
}

// Returns a move from each layer, the last of which reaches the goal.
fn trace_back(grid: Grid, request: Request, layers: [Layer]) -> List<Move> {
  var path = List<Move>(), target = request.goal
  for layer in reverse layers {
    candidates = parallel.map(layer, run => move_into(grid, request.banned, run, target))
    move = candidates.filter_map(found => found).first()
      else panic("every arrangement came from the layer before its own")
    path.push(move)
    target = move.from
  }

  path.reverse()
  path
}

// Returns the position of the arrangement that `trace_back` would pick, if they all led to its
// target from a layer that was found in one batch.
pub fn favorite(grid: Grid, candidates: [Arrangement]) -> Int {
  candidates.find_min_by(key => (shard_of(grid, key), ~key)) else panic("there's a candidate")
}

simd fn move_into(grid: Grid, banned: Set<Move>, run: Run, target: Arrangement) -> Move? {
  var found: Move? = none
  for from in run.keys() {
    each_move(grid, banned, from, (tilt, next) => {
      if next == target { found = Move { from, tilt } }
    })
  }

  found
}

fn Search.effort(self) -> Effort {
  set_bytes = @shards.sum(shard => shard.visited.byte_count())
  layer_bytes = @layers.sum(layer => layer.sum(run => run.byte_count()))
  Effort { arrangements: @visited_count, bytes: set_bytes + layer_bytes }
}
