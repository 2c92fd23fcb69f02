// Works out every arrangement that can be reached, from the graph of shapes, without visiting them
// one by one.
//
// Each node gets the set of orders that the marbles can have in its slots. Nodes that can all reach
// each other form a component, and share one set, shuffled to suit each. That set is what arrives
// from earlier components, closed under the group of shuffles that the component's loops make.
import ./group { Group }
import ./maze { Cell }
import ./memory { Room }
import ./order { Order, compose, identity, inverse }
import ./order_sets { OrderSet, OrderSets }
import ./shape_graph { Edge, Graph, Node, axis_of, end_of, no_edge, source_of }

pub type Census {
  pub readonly arrangements: Int,
  store: OrderSets,
  orders: List<OrderSet>,  // by node
  marks: List<u32>,        // by node
  room: Room,              // for the store, and one component's arrivals
}

// A node's mark is `unseen`, then its depth in Tarjan's stack or that of the deepest node that it's
// known to share a component with, and then these in turn, as its component is worked on.
const unseen: u32 = 0
const unframed: u32 = u32.max_value() - 2
const framed: u32 = u32.max_value() - 1
const finished: u32 = u32.max_value()

// A node whose sources are being searched, the next edge to try, and its depth in Tarjan's stack.
type Visit { node: u32, edge: Edge, depth: u32 }

// A node has an OrderSet, which is two u32s, and a mark, which is one. While the census is taken,
// it may also be on Tarjan's stack, as one u32, and have a Visit, which is three.
const order_set_bytes = 8
const bytes_per_node = order_set_bytes + 4
const bytes_per_stacked_node = 4 + 12

// If the graph isn't complete, it only has the arrangements that the graph's own edges lead to. The
// room is for the graph too.
pub fn Census.of(graph: Graph, start: [Cell], room: Room) -> Census {
  node_bytes = bytes_per_node * graph.node_limit() + bytes_per_stacked_node * graph.size()
  rest = room.less(graph.bytes_held() + node_bytes)
  store = OrderSets.new(graph.shapes.marble_count)
  var census = Census {
    arrangements: Int(graph.shapes.resting_lineups(start).is_empty()),
    orders: List.filled(graph.node_limit(), store.everything()),
    marks: List.filled(graph.node_limit(), unseen),
    store,
    room: rest,
  }

  census.add_components(graph, [0, 1].map(axis => graph.shapes.lineup(axis, start).marbles))
  census
}

// Returns whether the marbles can be in this order in the node's slots.
pub fn Census.has(self, node: Node, marbles: Order) -> Bool { @store.has(@orders[node], marbles) }

// Returns whether some sequence of one or more tilts leaves the marbles in these cells.
pub fn Census.has_arrangement(self, graph: Graph, cells: [Cell]) -> Bool {
  require graph.is_complete()

  graph.shapes.resting_lineups(cells).any(((axis, lineup)) => {
    graph.find(axis, lineup.shape) is some(node) and @has(node, lineup.marbles)
  })
}

pub fn Census.bytes_kept(self) -> Int { @store.bytes_kept() + bytes_per_node * @orders.size }

pub fn Census.bytes_held(self) -> Int { @store.bytes_held + bytes_per_node * @orders.size }

// This is Tarjan's algorithm. It follows edges backward, so it finds each component after all those
// that lead to it.
fn Census.add_components(edit self, graph: Graph, start_orders: [Order]) {
  var visits = List<Visit>(), stack = List<u32>()
  for root in 0..graph.node_limit() {
    if @marks[root] != unseen or not graph.has(root) { continue }
    var visit = @begin(graph, root, edit stack)
    loop {
      node = Int(visit.node)
      if visit.edge != no_edge {
        source = source_of(node, visit.edge)
        visit.edge = graph.edge_before(node, visit.edge)
        if @marks[source] == unseen {
          visits.push(visit)
          visit = @begin(graph, source, edit stack)
        } else {
          @marks[node] = min(@marks[node], @marks[source])
        }

        continue
      }

      if @marks[node] == visit.depth {
        @add_component(graph, stack[visit.depth - 1..], start_orders)
        stack.truncate(visit.depth - 1)
      }

      visit = visits.pop() else break
      @marks[visit.node] = min(@marks[visit.node], @marks[node])
    }
  }
}

inline fn Census.begin(edit self, graph: Graph, node: Node, edit stack: List<u32>) -> Visit {
  stack.push(u32(node))
  @marks[node] = u32(stack.size)
  Visit { node: u32(node), edge: graph.last_edge(node), depth: u32(stack.size) }
}

// The nodes are in the order that they were found, so each but the first leads to an earlier one.
fn Census.add_component(edit self, graph: Graph, nodes: [u32], start_orders: [Order]) {
  for node in nodes { @marks[node] = unframed }
  shared = @shared_orders(graph, nodes, start_orders)
  for node in nodes { @orders[node] = shared.shifted(@orders[node].shift) }
  for node in nodes { @arrangements += @arrangements_into(graph, node) }
  for node in nodes { @marks[node] = finished }
}

// Returns the first node's orders. Unless that's all of them, it leaves each node with a shift, its
// *frame*, that turns the first node's orders into its own.
fn Census.shared_orders(edit self, graph: Graph, nodes: [u32], start_orders: [Order]) -> OrderSet {
  everything = @store.everything()
  var loops = Group.new(), arrivals = List<OrderSet>()
  @marks[nodes[0]] = framed
  for node in nodes {
    frame = @orders[node].shift
    if node < 2 {
      arrivals.push(@store.only(compose(start_orders[node], inverse(frame))))
    }

    var edge = graph.last_edge(node)
    while edge != no_edge {
      source = source_of(node, edge)
      if @marks[source] == finished and @orders[source].is_everything() { return everything }
      source_frame = compose(frame, graph.slots_after(source, end_of(edge)))
      if @marks[source] == finished {
        arrivals.push(@orders[source].shifted(inverse(source_frame)))
        @check_room(arrivals)
      } else if @marks[source] == unframed {
        @marks[source] = framed
        @orders[source] = everything.shifted(source_frame)
      } else if loops.add(compose(source_frame, inverse(@orders[source].shift))) {
        if loops.size == @store.size(everything) { return everything }
      }

      edge = graph.edge_before(node, edge)
    }
  }

  // Most arrivals add nothing to the largest.
  largest = arrivals.max_by(set => @store.size(set)) else panic("every node was reached somehow")
  var shared = @store.closure(largest, loops)
  for arrival in arrivals {
    joined = @store.union(shared, arrival)
    if joined != shared { shared = @store.closure(joined, loops) }
    @check_room(arrivals)
  }

  shared
}

// A set takes at most 161 KB, so it's soon enough to check after one has been stored.
inline fn Census.check_room(self, arrivals: [OrderSet]) {
  @room.need(@store.bytes_held + order_set_bytes * arrivals.size)
}

// Each edge stands for one arrangement for each of its source's orders. Two edges stand for the
// same ones just when they join the same two nodes, since then one of them moves no marble.
fn Census.arrangements_into(self, graph: Graph, node: Node) -> Int {
  var count = 0, previous = -1
  graph.each_edge(node, edge => {
    source = source_of(node, edge)
    is_repeat = source == previous
      or (axis_of(node) == 1 and @marks[source] != finished and graph.has_edge(node, source))
    if not is_repeat { count += @store.size(@orders[source]) }
    previous = source
  })

  count
}
