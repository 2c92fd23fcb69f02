// Finds a shortest sequence of tilts by way of the marbles' shapes. It gives the answers that the
// search in search.stet does, usually from a thousandth of the work, but it can't ban a move or
// count arrangements as it goes.
import ./census { Census }
import ./grid { Grid, Tilt }
import ./maze { Cell, Maze }
import ./meeting { Meeting }
import ./memory { Room, max_bytes_kept }
import ./order
import ./search { Effort, Move, Outcome }
import ./shape_graph { Graph }
import ./shapes { Shapes }

// A state of the meeting searches takes about as long to find as this many of the graph's nodes.
const nodes_per_state = 2

// A census may take as long as this many states do, for each order that the marbles could have.
const states_per_order = 6

// A node takes about 40 bytes, which is only compact if it stands for several arrangements. With
// fewer marbles it can't. Nor can it if walls and holes keep them apart, but that isn't worth
// finding out for a small graph.
pub const min_arrangements_per_node = 6
const min_marbles = 3
const min_orders = 6
const small_size = 1 << 12

// A graph of more nodes has to show that it does stand for enough arrangements. Checking sooner
// would often send a maze to the compact search just before its shapes began to pay off.
pub const usual_trusted_size = 1 << 16

// A state of the meeting searches takes at least this much.
const min_state_bytes = 13

// Edges are numbered in 32 bits.
const max_size = 1 << 30

// The last census found that at least `counted` arrangements can be reached.
type Search {
  graph: Graph,
  meeting: Meeting,
  counted: Int = 0,
  census_nodes: Int = 0,
  census_bytes: Int = 0,
}

type Finding = met | no_way(Effort) | unsuited

// Returns none if shapes don't suit the maze, or haven't been seen to by `trusted_size` nodes. They
// may suit only its nearer parts, so they're checked again whenever they outgrow the last count.
pub fn shortest_path(
  maze: Maze,
  grid: Grid,
  goal: [Cell],
  edit room: Room,
  trusted_size: Int = usual_trusted_size,
) -> (Outcome, Effort)? {
  claim if maze.marbles.size < min_marbles { succeeds and result is none }

  // Shapes never call a maze unsolvable from more than eight bytes an arrangement and 4 MB.
  claim if succeeds and result is some((:no_path, effort)) {
    effort.bytes <= 8 * effort.arrangements + 4_000_000
  }

  start = maze.starts()
  if start.size < min_marbles { return none }
  if start == goal { return (:found([]), Effort { arrangements: 1, bytes: 8 }) }
  rest = room.for_search()
  graph = Graph.new(Shapes.new(maze), start)
  var search = Search { meeting: Meeting.new(graph, start, goal), graph }
  finding = search.explore(maze, goal, rest, trusted_size)
  room.note_shape_search(search.bytes_held())
  match finding {
    :met => search.into_path(grid, rest)
    :no_way(effort) => (:no_path, effort)
    :unsuited => none
  }
}

fn Search.explore(edit self, maze: Maze, goal: [Cell], room: Room, trusted_size: Int) -> Finding {
  // The graph may be large enough long before it's complete. An attempt that fails is wasted, so
  // the graph gets as much time before the next.
  var next_attempt = 0
  while not @graph.is_complete() {
    if @graph.size() >= next_attempt {
      if @meeting.attempt(@graph, @graph.size(), room) { return @met_if_compact(room) }
      next_attempt = @graph.size() + nodes_per_state * @meeting.size()
    }

    before = @graph.size()
    room.need(@graph.bytes_held() + @meeting.bytes_held() + @graph.bytes_to_grow())
    @graph.grow()
    if before <= small_size < @graph.size() and not could_suit(maze) { return :unsuited }
    if @graph.size() > trusted_size
        and (before <= trusted_size or not @finds_enough_nearby(@graph.bytes_kept(), room)) {
      _ = @take_census(room)
      if @counted < min_arrangements_per_node * @graph.size() { return :unsuited }
    }

    if @graph.size() > max_size { return :unsuited }
  }

  // The searches might go through every arrangement before they found that there's no way. A census
  // tells that much sooner, so they first get only about as long as it would take.
  budget = @graph.size() + states_per_order * order.count(goal.size)
  if @meeting.attempt(@graph, budget, room) { return @met_if_compact(room) }
  census = @take_census(room)
  allowed = max_bytes_kept(census.arrangements)
  if not census.has_arrangement(@graph, goal) {
    bytes = @graph.bytes_kept() + census.bytes_kept()
    if bytes > allowed { return :unsuited }
    return :no_way(Effort { arrangements: census.arrangements, bytes })
  }

  max_states = (allowed - @graph.bytes_kept()) / min_state_bytes
  if @meeting.attempt(@graph, max_states, room.less(census.bytes_held())) {
    return @met_if_compact(room)
  }

  if @meeting.size() <= max_states { panic("the census found a way") }
  :unsuited
}

fn Search.take_census(edit self, room: Room) -> Census {
  census = Census.of(@graph, @meeting.start, room.less(@meeting.bytes_held()))
  @note_census(census, @graph.size())
  census
}

fn Search.note_census(edit self, census: Census, nodes: Int) {
  (@counted, @census_nodes, @census_bytes) = (census.arrangements, nodes, census.bytes_held())
}

// Returns whether the nearer half of the graph stands for enough arrangements to keep this much. A
// census takes several times as long as its graph did, and a small part is often enough, so it's
// worth making ever larger parts anew.
fn Search.finds_enough_nearby(edit self, bytes: Int, room: Room) -> Bool {
  while bytes > max_bytes_kept(@counted) {
    size = max(2 * @census_nodes, small_size)
    if 2 * size > @graph.size() { return false }
    rest = room.less(@graph.bytes_held() + @meeting.bytes_held())
    var part = Graph.new(@graph.shapes, @meeting.start)
    while part.size() < size {
      rest.need(part.bytes_held() + part.bytes_to_grow())
      part.grow()
    }

    @note_census(Census.of(part, @meeting.start, rest), part.size())
  }

  true
}

// The way may have taken more to find than a search may keep.
fn Search.met_if_compact(edit self, room: Room) -> Finding {
  bytes = @effort().bytes
  if not @finds_enough_nearby(bytes, room) { _ = @take_census(room) }
  if bytes > max_bytes_kept(@counted) { :unsuited } else { :met }
}

fn Search.effort(self) -> Effort {
  Effort {
    arrangements: @graph.size() + @meeting.size(),
    bytes: @graph.bytes_kept() + @meeting.bytes_kept(),
  }
}

fn Search.bytes_held(self) -> Int { @graph.bytes_held() + @meeting.bytes_held() + @census_bytes }

fn Search.into_path(take self, grid: Grid, room: Room) -> (Outcome, Effort) {
  effort = @effort()
  Search { graph, meeting, .. } = take self
  way = meeting.into_way(graph, room, legs => {
    search.favorite(grid, legs.map(leg => grid.pack(leg.from)))
  })

  (:found(way.map(leg => Move { from: grid.pack(leg.from), tilt: leg.tilt })), effort)
}

// Returns whether the marbles might have enough orders to make shapes compact.
pub fn could_suit(maze: Maze) -> Bool {
  claim if result { maze.marbles.size >= min_marbles }

  maze.marbles.size >= min_marbles and possible_orders(maze) >= min_orders
}

// Marbles can only trade places with those that are on the same stretch of floor.
fn possible_orders(maze: Maze) -> Int {
  var orders = 1, left = maze.starts()
  while left.first() is some(start) {
    floor = connected_floor(maze, start)
    orders *= order.count(left.count(cell => floor.has(cell)))
    left.retain(cell => not floor.has(cell))
  }

  orders
}

fn connected_floor(maze: Maze, start: Cell) -> Set<Cell> {
  var floor = Set.of([start]), waiting: List<Cell> = [start]
  while waiting.pop() is some(cell) {
    for tilt in Tilt.all {
      next = Cell { row: cell.row + tilt.row_step, column: cell.column + tilt.column_step }
      if maze.tile(next) == :floor and floor.add(next) { waiting.push(next) }
    }
  }

  floor
}
