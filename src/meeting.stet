// Searches for the shortest way from both ends at once, with the marbles told apart. An arrangement
// can be reached from a vast number of others, nearly all of which the start never leads to. So the
// search from the goal keeps to the graph of shapes, and to those that are near enough to the
// start.
import parallel
import ./grid { Tilt }
import ./maze { Cell }
import ./memory { OutOfMemory, Room }
import ./numbering { Numbering, batch_size }
import ./order { Order, compose, inverse }
import ./shape_graph { Edge, Graph, Node, axis_of, end_of, no_edge, source_of }
import ./shapes { Axis, End, Lineup, tilt_toward }

// A node, and the marble that's in each of its slots.
type State = u64

inline fn state_of(node: Node, marbles: Order) -> State { (u64(node) << 32) | u64(marbles) }
inline fn node_of(state: State) -> Node { Int(state >> 32) }
inline fn marbles_of(state: State) -> Order { u32.wrap(state) }

fn find_states(graph: Graph, lineups: [(Axis, Lineup)]) -> List<State> {
  lineups.filter_map(
    ((axis, lineup)) => state_of(try graph.find(axis, lineup.shape), lineup.marbles)
  )
}

// The states that one of the two searches has found. `ends[n]` of them are within n tilts of its
// end.
type Wave { states: Numbering, ends: List<Int> }

fn Wave.new(first: [State]) -> Wave {
  var states = Numbering.new(), numbers = List.filled(first.size, u32(0))
  states.add_all(first, edit numbers)
  Wave { ends: [states.size()], states }
}

fn Wave.depth(self) -> Int { @ends.size - 1 }

fn Wave.bytes_held(self) -> Int { @states.bytes_kept() + 8 * @ends.size }

fn Wave.frontier(self) -> [State] { @states.keys[(@ends.get(@ends.size - 2) else 0)..] }

fn Wave.is_at(self, state: State, tilts: Int) -> Bool {
  number = @states.find(state) else return false
  (@ends.get(tilts - 1) else 0) <= number < @ends[tilts]
}

// The room is for the whole wave and the parts.
fn Wave.add_layer(edit self, parts: [List<State>], room: Room) {
  rest = room.less(8 * parts.sum(part => part.size))
  var numbers = [u32(0); batch_size]
  for part in parts {
    for batch in part.chunks(batch_size) {
      rest.need(@bytes_held() + @states.bytes_to_add(batch.size))
      @states.add_all(batch, edit numbers[..batch.size])
    }
  }

  @ends.push(@states.size())
}

const states_per_job = 512

// The jobs may all run at once, so each gets an equal share of the room. Those that need more then
// take turns with all that's left.
fn Wave.advance(
  edit self,
  room: Room,
  neighbors: pure fn([State], Room) -> List<State> fails OutOfMemory,
) {
  jobs = @frontier().chunks(states_per_job).list()
  var spare = room.less(@bytes_held())
  if jobs.size == 1 { return @add_layer([neighbors(jobs[0], spare)], room) }
  share = spare.share(jobs.size)
  attempts = parallel.map(jobs, job => some(neighbors(job, share)) catch _ { none })
  spare = spare.less(8 * attempts.sum(attempt => attempt?.size else 0))
  var parts = List<List<State>>()
  for at, attempt in take attempts {
    parts.push(take attempt else {
      part = neighbors(jobs[at], spare)
      spare = spare.less(8 * part.size)
      part
    })
  }

  @add_layer(parts, room)
}

simd fn successors(graph: Graph, states: [State], room: Room) -> List<State> {
  room.need(2 * 8 * states.size)
  var found = List<State>()
  for state in states {
    node = node_of(state)
    for end in 0..2 {
      tilted = graph.shapes.after(axis_of(node), graph.shape(node), end) else continue
      next =
        graph.find(1 - axis_of(node), tilted.shape) else panic("it's within the graph's radius")
      found.push(state_of(next, compose(marbles_of(state), inverse(tilted.slots))))
    }
  }

  found
}

inline fn state_before(graph: Graph, state: State, edge: Edge) -> State {
  source = source_of(node_of(state), edge)
  state_of(source, compose(marbles_of(state), graph.slots_after(source, end_of(edge))))
}

// It leaves out the states whose shapes are more than `reach` tilts from the start.
//
// Each state's edges are a linked list. Taking one step along all the lists in turn lets their
// reads from memory overlap.
simd fn predecessors(graph: Graph, states: [State], reach: Int, room: Room) -> List<State> {
  var cursors = List<(State, Edge)>(), kept = List<(State, Edge)>()
  for state in states { cursors.push((state, graph.last_edge(node_of(state)))) }
  cursors.retain(((_, edge)) => edge != no_edge)
  while not cursors.is_empty() {
    var going = 0, count = kept.size

    // Each that's kept takes 16 bytes here, and 8 in the result.
    room.need(24 * (kept.size + cursors.size))
    kept.grow_by(cursors.size, (0, no_edge))
    for at in 0..cursors.size {
      (state, edge) = cursors[at]
      kept[count] = (state, edge)
      count += Int(graph.is_within(source_of(node_of(state), edge), reach))
      earlier = graph.edge_before(node_of(state), edge)
      graph.prefetch_edge(node_of(state), earlier)
      cursors[going] = (state, earlier)
      going += Int(earlier != no_edge)
    }

    kept.truncate(count)
    cursors.truncate(going)
  }

  for (state, edge) in kept { graph.prefetch_shape(source_of(node_of(state), edge)) }
  kept.map(((state, edge)) => state_before(graph, state, edge))
}

// The search from the start is kept from one attempt to the next.
pub type Meeting { pub readonly start: List<Cell>, goal: List<Cell>, forward: Wave, backward: Wave }

// The start and the goal have to differ.
pub fn Meeting.new(graph: Graph, start: [Cell], goal: [Cell]) -> Meeting {
  first =
    find_states(graph, [(0, graph.shapes.lineup(0, start)), (1, graph.shapes.lineup(1, start))])
  Meeting { start, goal, forward: Wave.new(first), backward: Wave.new([]) }
}

pub fn Meeting.size(self) -> Int { @forward.states.size() + @backward.states.size() }

pub fn Meeting.bytes_kept(self) -> Int {
  @forward.states.bytes_kept() + @backward.states.bytes_kept()
}

pub fn Meeting.bytes_held(self) -> Int { @forward.bytes_held() + @backward.bytes_held() }

// Returns whether the two searches meet, before they hold more than `budget` states. If the graph
// isn't complete, they only look for a way that it's sure to have all of. The room is for the
// graph and both searches.
pub fn Meeting.attempt(edit self, graph: Graph, budget: Int, room: Room) -> Bool {
  rest = room.less(graph.bytes_held())
  longest = if graph.is_complete() { Int.max_value() } else { graph.radius() }
  @backward = Wave.new(find_states(graph, graph.shapes.resting_lineups(@goal)))
  var has_met = @forward.states.has_any(@backward.frontier())
  while not has_met and @forward.depth() + @backward.depth() < longest and @size() <= budget {
    (ahead, behind) = (@forward.frontier().size, @backward.frontier().size)
    if ahead == 0 or behind == 0 { break }
    if ahead <= behind {
      @forward.advance(rest.less(@backward.bytes_held()), (states, share) => {
        successors(graph, states, share)
      })

      has_met = @backward.states.has_any(@forward.frontier())
    } else {
      reach = longest - @backward.depth() - 1
      @backward.advance(rest.less(@forward.bytes_held()), (states, share) => {
        predecessors(graph, states, reach, share)
      })

      has_met = @forward.states.has_any(@backward.frontier())
    }
  }

  has_met
}

// A tilt, and where the marbles are before it.
pub data UnpackedMove { from: List<Cell>, tilt: Tilt }

// This includes the Move that it's later packed into.
fn bytes_per_move(graph: Graph) -> Int { 48 + 16 * graph.shapes.marble_count }

// Returns a shortest way, once the searches have met. Going back from the goal, `choose` is given
// every last move that a shortest way can have, and returns the position of one.
pub fn Meeting.into_way(
  take self,
  graph: Graph,
  room: Room,
  choose: fn([UnpackedMove]) -> Int,
) -> List<UnpackedMove> {
  rest = room.less(graph.bytes_held() + @backward.bytes_held())
  rest.need(@forward.bytes_held() + 8 * @forward.frontier().size)

  // The search from the start goes on to the goal, but only along the shortest ways.
  var on_the_way = @forward.frontier().filter(state => @backward.is_at(state, @backward.depth()))
  for left in reverse 0..@backward.depth() {
    free = rest.less(8 * on_the_way.size)
    var next = successors(graph, on_the_way, free.less(@forward.bytes_held()))
    next.retain(state => @backward.is_at(state, left))
    @forward.add_layer([next], free)
    on_the_way = copy @forward.frontier()
  }

  spare = rest.less(@forward.bytes_held() + bytes_per_move(graph) * @forward.depth())
  var way = List<UnpackedMove>(), cells = copy @goal
  for tilts in reverse 0..=@forward.depth() {
    moves = @moves_into(graph, cells, tilts, spare)
    move = moves[choose(moves)]
    cells = move.from
    way.push(move)
  }

  way.reverse()
  way
}

// Returns the moves that end in these cells, and begin this many tilts from the start.
fn Meeting.moves_into(
  self,
  graph: Graph,
  cells: [Cell],
  tilts: Int,
  room: Room,
) -> List<UnpackedMove> {
  var moves = List<UnpackedMove>()
  for state in find_states(graph, graph.shapes.resting_lineups(cells)) {
    if not @forward.is_at(state, tilts) { continue }
    end = Int(cells_after(graph, state, 1) is some(next) and next == cells)
    tilt = tilt_toward(axis_of(node_of(state)), end)
    if tilts == 0 { moves.push(UnpackedMove { from: @start, tilt }) }
    graph.each_edge(node_of(state), edge => {
      before = state_before(graph, state, edge)
      if tilts > 0 and @forward.is_at(before, tilts - 1) {
        from = cells_after(graph, before, end_of(edge)) else panic("an edge loses no marble")
        moves.push(UnpackedMove { from, tilt })
        room.need(bytes_per_move(graph) * moves.size)
      }
    })
  }

  moves
}

fn cells_after(graph: Graph, state: State, end: End) -> List<Cell>? {
  node = node_of(state)
  lineup = Lineup { shape: graph.shape(node), marbles: marbles_of(state) }
  graph.shapes.cells_after(axis_of(node), lineup, end)
}
