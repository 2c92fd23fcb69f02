// The shapes that tilts can reach from the start, found by breadth-first search, and the tilts that
// lead to each. Two tilts in a row along one axis do no more than the second alone, so each tilt
// leads from a shape on one axis to a shape on the other.
import ./maze { Cell }
import ./memory { Room }
import ./numbering { Numbering, batch_size }
import ./order { Order }
import ./shapes { Axis, End, Shape, Shapes, no_shape }

// It's twice a shape's number on its axis, plus the axis. The start's shapes are nodes 0 and 1.
pub type Node = Size

pub inline fn axis_of(node: Node) -> Axis { node & 1 }

// A tilt that leads to some node. It's twice the number of the shape that it starts from, plus the
// end that it's toward.
pub type Edge = u32
pub const no_edge: Edge = u32.max_value()

// One axis's shapes, nearest to the start first. `ends[n]` of them are at most n tilts away. The
// edges into each are a linked list, which starts in `last_edges` and goes on in `earlier_edges`.
type Side {
  shapes: Numbering,
  ends: List<Int> = [1],
  last_edges: List<Edge> = [no_edge],
  earlier_edges: List<Edge> = [],
}

pub type Graph { pub readonly shapes: Shapes, sides: List<Side> } where sides.size == 2

// A smaller layer is done sooner than other cores could be told about it.
const min_shared_layer = 2048

pub fn Graph.new(take shapes: Shapes, start: [Cell]) -> Graph {
  sides = List.filled_by(2, axis => {
    var first = Numbering.new(), numbers = [u32(0)]
    first.add_all([shapes.lineup(axis, start).shape], edit numbers)
    Side { shapes: first }
  })

  Graph { shapes, sides }
}

// The graph has every shape on every path of this many tilts from the start, and those tilts.
pub fn Graph.radius(self) -> Int { @sides[0].ends.size - 1 }

// Returns whether it has all that can be reached.
pub fn Graph.is_complete(self) -> Bool { @sides.all(side => side.frontier().is_empty()) }

pub fn Graph.size(self) -> Int { @sides.sum(side => side.shapes.size()) }

// Every node is below this, though not every number below it is a node.
pub fn Graph.node_limit(self) -> Int { 2 * max(@sides[0].shapes.size(), @sides[1].shapes.size()) }

pub fn Graph.has(self, node: Node) -> Bool { node >> 1 < @sides[axis_of(node)].shapes.size() }

pub fn Graph.bytes_kept(self) -> Int {
  @sides.sum(
    side => side.shapes.bytes_kept() + 4 * (side.last_edges.size + side.earlier_edges.size)
  )
}

// Each side also has an Int in its `ends` for each tilt.
pub fn Graph.bytes_held(self) -> Int { @bytes_kept() + 16 * @radius() }

// Returns the most that `grow` could take. It copies each shape of a frontier, and gives it two
// edges, each of which may lead to a new node.
fn Graph.bytes_to_grow(self) -> Int {
  [0, 1].sum(axis => {
    edges = 2 * @sides[1 - axis].frontier().size
    12 * edges + @sides[axis].shapes.bytes_to_add(edges)
  })
}

pub inline fn Graph.find(self, axis: Axis, shape: Shape) -> Node? {
  2 * (try @sides[axis].shapes.find(shape)) + axis
}

pub inline fn Graph.shape(self, node: Node) -> Shape {
  @sides[axis_of(node)].shapes.keys[node >> 1]
}

// Returns whether the node is at most this many tilts from the start.
pub inline fn Graph.is_within(self, node: Node, tilts: Int) -> Bool {
  ends = @sides[axis_of(node)].ends
  tilts >= ends.size or (tilts >= 0 and node >> 1 < ends[tilts])
}

pub inline fn Graph.last_edge(self, node: Node) -> Edge {
  @sides[axis_of(node)].last_edges[node >> 1]
}

pub inline fn Graph.edge_before(self, node: Node, edge: Edge) -> Edge {
  @sides[axis_of(node)].earlier_edges[Int(edge)]
}

pub inline fn Graph.prefetch_edge(self, node: Node, edge: Edge) {
  @sides[axis_of(node)].earlier_edges.prefetch(edge)
}

pub inline fn Graph.prefetch_shape(self, node: Node) {
  @sides[axis_of(node)].shapes.keys.prefetch(node >> 1)
}

pub inline fn end_of(edge: Edge) -> End { Int(edge & 1) }

// Returns the node that an edge into `node` starts from.
pub inline fn source_of(node: Node, edge: Edge) -> Node { Int(edge | 1) - axis_of(node) }

// Visits each tilt that leads to the node. Two from the same source come one after the other.
pub inline fn Graph.each_edge<E>(self, node: Node, visit: fn(Edge) fails E) {
  var edge = @last_edge(node)
  while edge != no_edge {
    visit(edge)
    edge = @edge_before(node, edge)
  }
}

pub inline fn Graph.has_edge(self, source: Node, node: Node) -> Bool {
  var edge = @last_edge(node)
  while edge != no_edge and source_of(node, edge) != source { edge = @edge_before(node, edge) }
  edge != no_edge
}

// Returns the slot that an edge takes each of its source's marbles to.
pub inline fn Graph.slots_after(self, source: Node, end: End) -> Order {
  tilted = @shapes.after(axis_of(source), @shape(source), end) else panic("an edge loses no marble")
  tilted.slots
}

// Goes one tilt farther, on a core for each axis.
pub fn Graph.grow(edit self) {
  frontiers = @sides.map(side => copy side.frontier())
  if frontiers.sum(frontier => frontier.size) < min_shared_layer {
    for axis in 0..2 { @sides[axis].take_in(@shapes, 1 - axis, frontiers[1 - axis]) }
  } else {
    @sides.parallel_each((axis, edit side) => side.take_in(@shapes, 1 - axis, frontiers[1 - axis]))
  }
}

// Fails if the graph might not fit once it had grown.
pub fn Graph.grow_within(edit self, room: Room) {
  room.need(@bytes_held() + @bytes_to_grow())
  @grow()
}

// Returns the shapes that haven't been tilted yet.
fn Side.frontier(self) -> [Shape] { @shapes.keys[(@ends.get(@ends.size - 2) else 0)..] }

// Adds where the other side's frontier leads. Its edges are the next ones, in order.
fn Side.take_in(edit self, tilting: Shapes, other_axis: Axis, frontier: [Shape]) {
  var arrivals = [no_shape; batch_size], edges = [no_edge; batch_size]
  var numbers = [u32(0); batch_size]
  for sources in frontier.chunks(batch_size / 2) {
    first_edge = @earlier_edges.size
    @earlier_edges.grow_by(2 * sources.size, no_edge)
    tilting.all_after(other_axis, sources, edit arrivals[..2 * sources.size])
    var count = 0
    for at in 0..2 * sources.size {
      shape = arrivals[at]
      (arrivals[count], edges[count]) = (shape, u32(first_edge + at))
      count += Int(shape != no_shape)
    }

    @shapes.add_all(arrivals[..count], edit numbers[..count])
    @last_edges.grow_to(@shapes.size(), no_edge)
    for number in numbers[..count] { @last_edges.prefetch(number) }
    for at in 0..count {
      @earlier_edges[edges[at]] = replace(edit @last_edges[numbers[at]], edges[at])
    }
  }

  @ends.push(@shapes.size())
}
