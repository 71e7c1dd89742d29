// A network with numbered nodes, and with repair rates in place of probabilities.
import ./groups { Groups }
import ./rates
import ./routes { Link, Node }

// Something that can fail. That's a link between two nodes, or if both ends are the same, the node
// itself.
pub data Edge { from: Size, to: Size, rate: F64 }

// There's an item in `is_chosen` for each node. The nodes that can fail come last among the edges.
pub data Graph { is_chosen: List<Bool>, edges: List<Edge> }

// Whether each edge's ends are nodes.
pub spec fn Graph.is_valid(self) -> Bool { are_among(@edges, @is_chosen.size) }

pub spec fn are_among(edges: [Edge], node_count: Int) -> Bool {
  every edge in edges { edge.from < node_count and edge.to < node_count }
}

// Each link becomes the edge at the same position, and the listed nodes come after them.
pub fn Graph.of(links: [Link], chosen: [Text], nodes: [Node] = []) -> Graph {
  claim result.is_valid() and result.edges.size == links.size + nodes.size

  var numbers = Map<Text, Size>(), edges = List<Edge>()
  for name in chosen { _ = number(edit numbers, name) }

  chosen_count = numbers.size
  for link in links {
    (from, to) = (number(edit numbers, link.from), number(edit numbers, link.to))

    // A link from a node to itself mustn't take that node down with it.
    rate = if from == to { F64.infinity() } else { rates.of(link.failure_probability) }
    edges.push(Edge { from, to, rate })
  }

  for at, node in nodes {
    invariant is_numbering(numbers)
      and are_among(edges, numbers.size)
      and edges.size == links.size + at

    own = number(edit numbers, node.name)
    edges.push(Edge { from: own, to: own, rate: rates.of(node.failure_probability) })
  }

  Graph { is_chosen: List.filled_by(numbers.size, node => node < chosen_count), edges }
}

spec fn is_numbering(numbers: Map<Text, Size>) -> Bool {
  every _, node in numbers { node < numbers.size }
}

fn number(edit numbers: Map<Text, Size>, name: Str) -> Size {
  proved require is_numbering(numbers)
  claim is_numbering(numbers) and result < numbers.size and numbers.size >= old numbers.size

  next = numbers.size
  numbers.get_or_insert(name, next)
}

// The same graph, with the edges at these positions always down.
pub fn Graph.with_always_down(take self, positions: Set<Size>) -> Graph {
  proved require @is_valid(), every at in positions { at < @edges.size }
  claim result.is_valid() and result.edges.size == old @edges.size

  for at in positions { @edges[at].rate = 0.0 }
  self
}

pub fn Graph.node_count(self) -> Size { @is_chosen.size }

// The position from which all the edges are nodes.
pub fn Graph.links_end(self) -> Size {
  claim result <= @edges.size

  if @edges.find_last_where(edge => not edge.is_node()) is some(last) { last + 1 } else { 0 }
}

pub fn Graph.positions_where(self, test: fn(Edge) -> Bool) -> List<Size> {
  claim are_below(result, @edges.size)

  var positions = List<Size>()
  for at, edge in @edges {
    if test(edge) { positions.push(at) }
  }

  positions
}

// The groups that are joined if just the edges that pass `is_up` are up. Chosen nodes count as up.
pub fn Graph.groups_joined_by(self, is_up: fn(Edge) -> Bool) -> Groups {
  proved require @is_valid()
  claim result.node_count() == @node_count()

  var is_down = List.filled(@node_count(), false), joined = Groups.without_anchors(@is_chosen)
  for edge in @edges {
    if edge.is_node() and not is_up(edge) and not @is_chosen[edge.from] {
      is_down[edge.from] = true
    }
  }

  for edge in @edges {
    if is_up(edge) and not is_down[edge.from] and not is_down[edge.to] {
      joined.join(edge.from, edge.to)
    }
  }

  joined
}

pub fn Edge.is_node(self) -> Bool { @from == @to }

pub fn Edge.other_end(self, node: Size) -> Size {
  if @from == node { @to } else { @from }
}

pub fn Edge.never_fails(self) -> Bool { @rate == F64.infinity() }

pub fn Edge.is_always_down(self) -> Bool { @rate == 0.0 }

// Whether these are all positions in a list of `count` items.
pub spec fn are_below(positions: [Size], count: Int) -> Bool {
  every at in positions { at < count }
}
