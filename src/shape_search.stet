// Finds a shortest sequence of tilts by way of the marbles' shapes. It gives the answers that the
// search in search.stet does, usually from a thousandth of the work, but it can't ban a move or
// stop at a number of arrangements.
//
// Shapes are only compact if each stands for several arrangements. So the search counts those as it
// needs to, and gives shapes up if the graph isn't worth growing, or if the answer keeps too much.
import ./census { Census }
import ./grid { Grid, Tilt, cell_toward }
import ./maze { Cell, Maze }
import ./meeting { Meeting }
import ./memory { Room, max_bytes_kept }
import ./order
import ./search { Effort, Move, Outcome }
import ./shape_graph { Graph }
import ./shapes { Shapes }

// A state of the meeting searches takes about as long to find as this many of the graph's nodes.
const nodes_per_state = 2

// A census may take as long as this many states do, for each order that the marbles could have.
const states_per_order = 6

// A node takes about 40 bytes, which is only compact if it stands for several arrangements. With
// fewer marbles it can't. Nor can it if walls and holes keep them apart, but that isn't worth
// finding out for a small graph.
pub const min_arrangements_per_node = 6
const min_marbles = 3
const min_orders = 6
const small_size = 1 << 12

// A graph of more nodes has to show that it does stand for enough arrangements. Checking sooner
// would often send a maze to the compact search just before its shapes began to pay off.
pub const usual_trusted_size = 1 << 16

// A state of the meeting searches takes at least this much.
const min_state_bytes = 13

// Edges are numbered in 32 bits.
const max_size = 1 << 30

// A census of a graph with this many nodes found that at least this many arrangements can be
// reached. The graph was the search's own as it then stood, or else only its nearer part.
type Count {
  arrangements: Int = 0,
  nodes: Int = 0,
  is_of_whole_graph: Bool = false,
  bytes_held: Int = 0,  // by the census
}

fn Count.of(census: Census, graph: Graph, is_of_whole_graph: Bool) -> Count {
  Count {
    arrangements: census.arrangements,
    nodes: graph.size(),
    is_of_whole_graph,
    bytes_held: census.bytes_held(),
  }
}

fn Count.allows(self, bytes: Int) -> Bool { bytes <= max_bytes_kept(@arrangements) }

// A part of the graph can't show this, since marbles may only begin to trade places farther out.
fn Count.shows_too_few(self) -> Bool {
  @is_of_whole_graph and @arrangements < min_arrangements_per_node * @nodes
}

// The count is from the last census, if there has been one.
type Search { graph: Graph, meeting: Meeting, count: Count = Count {} }

type Finding = met | no_way(Effort) | unsuited

// Returns none if shapes don't suit the maze, or haven't been seen to by `trusted_size` nodes. They
// may suit only its nearer parts, so they're checked again whenever they outgrow the last count.
pub fn shortest_path(
  maze: Maze,
  grid: Grid,
  goal: [Cell],
  edit room: Room,
  trusted_size: Int = usual_trusted_size,
) -> (Outcome, Effort)? {
  claim if maze.marbles.size < min_marbles { succeeds and result is none }

  // Shapes never call a maze unsolvable from more than eight bytes an arrangement and 4 MB.
  claim if succeeds and result is some((:no_path, effort)) {
    effort.bytes <= 8 * effort.arrangements + 4_000_000
  }

  start = maze.starts()
  if start.size < min_marbles { return none }
  if start == goal { return (:found([]), Effort { arrangements: 1, bytes: 8 }) }
  rest = room.for_search()
  graph = Graph.new(Shapes.new(maze), start)
  var search = Search { meeting: Meeting.new(graph, start, goal), graph }
  finding = search.grow_and_meet(maze, rest, trusted_size) else search.settle(goal, rest)
  if finding is :met { search.count = search.count_for(search.effort().bytes, rest) }
  room.note_shape_search(search.bytes_held())

  // An answer that took more than a search may keep is left to the compact search too.
  match finding {
    :met if search.count.allows(search.effort().bytes) => search.into_path(grid, rest)
    :no_way(effort) if effort.bytes <= max_bytes_kept(effort.arrangements) => (:no_path, effort)
    :met | :no_way(_) | :unsuited => none
  }
}

// Grows the graph, which may be large enough for the searches to meet long before it's complete.
// Returns none if it gets complete first.
fn Search.grow_and_meet(edit self, maze: Maze, room: Room, trusted_size: Int) -> Finding? {
  var next_attempt = 0
  while not @graph.is_complete() {
    if @graph.size() >= next_attempt {
      if @meeting.attempt(@graph, @graph.size(), room) { return :met }

      // An attempt that fails is wasted, so the graph gets as much time before the next.
      next_attempt = @graph.size() + nodes_per_state * @meeting.size()
    }

    size_before = @graph.size()
    @graph.grow_within(room.less(@meeting.bytes_held()))
    @count = @count_after_growth(size_before, trusted_size, room)
    if not @is_worth_growing(maze, size_before) { return :unsuited }
  }

  none
}

// `could_suit` goes over the floor, and its answer never changes, so it's only asked once.
fn Search.is_worth_growing(self, maze: Maze, size_before: Int) -> Bool {
  if size_before <= small_size < @graph.size() and not could_suit(maze) { return false }
  not @count.shows_too_few() and @graph.size() <= max_size
}

// Finds out whether there's a way through a graph that's complete.
fn Search.settle(edit self, goal: [Cell], room: Room) -> Finding {
  // The searches might go through every arrangement before they found that there's no way. A census
  // tells that much sooner, so they first get only about as long as it would take.
  budget = @graph.size() + states_per_order * order.count(goal.size)
  if @meeting.attempt(@graph, budget, room) { return :met }
  census = @whole_census(room)
  @count = Count.of(census, @graph, is_of_whole_graph: true)
  if not census.has_arrangement(@graph, goal) {
    bytes = @graph.bytes_kept() + census.bytes_kept()
    return :no_way(Effort { arrangements: census.arrangements, bytes })
  }

  // There is a way, but the searches are stopped once they're sure to keep too much.
  max_states = (max_bytes_kept(census.arrangements) - @graph.bytes_kept()) / min_state_bytes
  if @meeting.attempt(@graph, max_states, room.less(census.bytes_held())) { return :met }
  if @meeting.size() <= max_states { panic("the census found a way") }
  :unsuited
}

// Returns the count to judge the graph by, now that it has grown from `size_before`.
fn Search.count_after_growth(self, size_before: Int, trusted_size: Int, room: Room) -> Count {
  if @graph.size() <= trusted_size { return @count }

  // A graph that has just outgrown its trust is counted whole. `count_for` could pass it on the
  // bytes that any search has to spare, and so put off a turn that the compact search should get.
  if size_before <= trusted_size { return @whole_count(room) }
  @count_for(@graph.bytes_kept(), room)
}

// Returns a count that allows this many bytes, or failing that, the whole graph's. A census takes
// several times as long as its graph did, and the nearer shapes are often enough. So if the last
// count won't do, it first tries ever larger parts, up to half of the graph.
fn Search.count_for(self, bytes: Int, room: Room) -> Count {
  var count = @count
  while not count.allows(bytes) {
    size = max(2 * count.nodes, small_size)
    if 2 * size > @graph.size() { return @whole_count(room) }
    count = @nearer_count(size, room)
  }

  count
}

// Builds a second graph, of at least this many of the nearest shapes, and counts that.
fn Search.nearer_count(self, size: Int, room: Room) -> Count {
  rest = room.less(@graph.bytes_held() + @meeting.bytes_held())
  var part = Graph.new(@graph.shapes, @meeting.start)
  while part.size() < size { part.grow_within(rest) }
  Count.of(Census.of(part, @meeting.start, rest), part, is_of_whole_graph: false)
}

fn Search.whole_count(self, room: Room) -> Count {
  Count.of(@whole_census(room), @graph, is_of_whole_graph: true)
}

fn Search.whole_census(self, room: Room) -> Census {
  Census.of(@graph, @meeting.start, room.less(@meeting.bytes_held()))
}

fn Search.effort(self) -> Effort {
  Effort {
    arrangements: @graph.size() + @meeting.size(),
    bytes: @graph.bytes_kept() + @meeting.bytes_kept(),
  }
}

fn Search.bytes_held(self) -> Int {
  @graph.bytes_held() + @meeting.bytes_held() + @count.bytes_held
}

fn Search.into_path(take self, grid: Grid, room: Room) -> (Outcome, Effort) {
  effort = @effort()
  Search { graph, meeting, .. } = take self
  way = meeting.into_way(graph, room, moves => {
    search.favorite(grid, moves.map(move => grid.pack(move.from)))
  })

  (:found(way.map(move => Move { from: grid.pack(move.from), tilt: move.tilt })), effort)
}

// Returns whether the marbles might have enough orders to make shapes compact.
pub fn could_suit(maze: Maze) -> Bool {
  claim if result { maze.marbles.size >= min_marbles }

  maze.marbles.size >= min_marbles and possible_orders(maze) >= min_orders
}

// Marbles can only trade places with those that are on the same stretch of floor.
fn possible_orders(maze: Maze) -> Int {
  var orders = 1, left = maze.starts()
  while left.first() is some(start) {
    floor = connected_floor(maze, start)
    orders *= order.count(left.count(cell => floor.has(cell)))
    left.retain(cell => not floor.has(cell))
  }

  orders
}

fn connected_floor(maze: Maze, start: Cell) -> Set<Cell> {
  var floor = Set.of([start]), waiting: List<Cell> = [start]
  while waiting.pop() is some(cell) {
    for tilt in Tilt.all {
      next = cell_toward(cell, tilt)
      if maze.tile(next) == :floor and floor.add(next) { waiting.push(next) }
    }
  }

  floor
}
