// The cleaned strokes as a graph. Its nodes are the points where strokes end.
import graph
import ../geometry/point { Point }
import ../geometry/stroke { Stroke }
import ../geometry/vector { Vector, heading }
import ../rules/passes { Pass }

// `direction` is the way that the stroke sets off from this end.
data End { node: Size, direction: Vector }

pub type Network {
  pub readonly nodes: List<Point> = [],
  // The passes that can begin at each node. A stroke that's a loop is there once for each way
  // round.
  pub readonly exits: List<List<Pass>> = [],
  pub readonly lengths: List<Int> = [],
  ends: List<(End, End)> = [],
}

pub fn Network.new(strokes: [Stroke]) -> Network {
  var network = Network {}, numbers = Map<Point, Size>()
  for i, stroke in strokes {
    (points, last) = (stroke.points, stroke.points.size - 1)
    start = network.add_end(edit numbers, points[0], points[1], Pass { stroke: i })
    back = Pass { stroke: i, is_reversed: true }
    end = network.add_end(edit numbers, points[last], points[last - 1], back)
    network.ends.push((start, end))
    network.lengths.push(stroke.length())
  }

  network
}

fn Network.add_end(
  edit self,
  edit numbers: Map<Point, Size>,
  at: Point,
  next: Point,
  exit: Pass,
) -> End {
  node = copy numbers.get_or_insert(at, @nodes.size)
  if node == @nodes.size {
    @nodes.push(at)
    @exits.push([])
  }

  @exits[node].push(exit)
  End { node, direction: heading(at, next) }
}

pub fn Network.node_at(self, end: Point) -> Size {
  @nodes.find(end) else panic("a stroke ends there")
}

fn Network.first_end(self, pass: Pass) -> End {
  if pass.is_reversed { @ends[pass.stroke].1 } else { @ends[pass.stroke].0 }
}

pub fn Network.from(self, pass: Pass) -> Size { @first_end(pass).node }
pub fn Network.to(self, pass: Pass) -> Size { @from(backward(pass)) }

// It's 1 if `next` goes straight on from `last`, and -1 if it doubles back.
pub fn Network.straightness(self, last: Pass, next: Pass) -> F64 {
  -@first_end(backward(last)).direction.dot(@first_end(next).direction)
}

pub fn backward(pass: Pass) -> Pass { Pass { ..pass, is_reversed: not pass.is_reversed } }

// The nodes of each part that touches no other, in an order that keeps neighbors close together.
pub fn Network.islands(self) -> List<List<Size>> {
  neighbors = graph.Graph.of(@exits, (edges, exits) => edges.add_all(exits.map(it => @to(it))))
  parts = neighbors.connected_components()
  var islands = List.filled(parts.count, List<Size>())
  for node in neighbors.postorder(List.filled_by(@nodes.size, node => node)) {
    islands[parts.labels[node]].push(node)
  }

  islands
}

// Takes a search for the shortest ways one stroke further. Its edges are the strokes.
pub fn Network.search_from(self, node: Size, edit search: graph.Search) {
  for exit in @exits[node] { @search_along(exit, edit search) }
}

fn Network.search_along(self, exit: Pass, edit search: graph.Search) {
  cost = u32(min(@lengths[exit.stroke], Int(u32.max_value())))
  _ = search.relax(graph.Step { to: @to(exit), cost, edge: u32(exit.stroke) })
}

pub fn Network.shortest_way(self, from: Size, to: Size) -> List<Pass> {
  var search = graph.Search.new(@nodes.size)
  search.start([graph.Step { to: from, cost: 0 }])
  while search.next() is some((node, _)) and node != to { @search_from(node, edit search) }
  @passes_along(search.paths.path(to) else panic("the nodes are on one island"))
}

// The shortest way from a thread's end to its start by the spare strokes. It's empty if there's
// none.
pub fn Network.way_back(
  self,
  thread: [Pass],
  spare: Set<Size>,
  edit search: graph.Search,
) -> List<Pass> {
  home = @from(thread[0])
  search.start([graph.Step { to: @to(thread[thread.size - 1]), cost: 0 }])
  while search.next() is some((node, _)) and node != home {
    for exit in @exits[node] {
      if spare.has(exit.stroke) { @search_along(exit, edit search) }
    }
  }

  @passes_along(search.paths.path(home) else return [])
}

fn Network.passes_along(self, path: graph.ShortestPath) -> List<Pass> {
  List.filled_by(path.edges.size, i => {
    forward = Pass { stroke: path.edges[i] }
    if @from(forward) == path.nodes[i] { forward } else { backward(forward) }
  })
}

// Copies that are each `pitch` to the right of the one before. They share no nodes, even where they
// touch.
pub fn Network.side_by_side(self, count: Int, pitch: Int) -> Network {
  var row = Network {}
  for repeat in 0..count {
    (nodes, strokes) = (row.nodes.size, row.lengths.size)
    row.nodes.append(@nodes.map(node => node.moved(repeat * pitch)))
    row.exits.append(@exits.map(exits => exits.map(exit => exit.later(strokes))))
    row.lengths.extend(@lengths)
    for (start, end) in @ends {
      row.ends.push(
        (End { ..start, node: start.node + nodes }, End { ..end, node: end.node + nodes })
      )
    }
  }

  row
}
