import ./maze { Maze }
import ./plain
import ./samples { Sample }

fn whole_graph(maze: Maze) -> Graph {
  var graph = Graph.new(Shapes.new(maze), maze.starts())
  while not graph.is_complete() { graph.grow() }
  graph
}

// Checks that the edges are just the tilts that lose no marble.
fn expect_every_edge(graph: Graph) {
  var listed = 0, possible = 0
  for node in 0..graph.node_limit() {
    if not graph.has(node) { continue }
    graph.each_edge(node, edge => {
      (source, end) = (source_of(node, edge), end_of(edge))
      tilted = graph.shapes.after(axis_of(source), graph.shape(source), end)
      expect axis_of(source) != axis_of(node) and tilted?.shape == graph.shape(node)
      listed += 1
    })

    for end in 0..2 {
      possible += Int(graph.shapes.after(axis_of(node), graph.shape(node), end) is not none)
    }
  }

  expect listed == possible
}

test "it has the shapes of the plain search's arrangements, at their distances" (sample: Sample) {
  set_time_limit(120s)
  maze = sample.maze()
  graph = whole_graph(maze)
  var nearest = Map<Node, Int>()
  for cells, distance in plain.distances(maze) {
    for axis in 0..2 {
      node = graph.find(axis, graph.shapes.lineup(axis, cells).shape) else panic("it's missing")
      _ = nearest.get_or_insert(node, distance)
    }
  }

  expect graph.size() == nearest.size
  expect nearest.all(
    (node, tilts) => graph.is_within(node, tilts) and not graph.is_within(node, tilts - 1)
  )
  expect_every_edge(graph)
}
