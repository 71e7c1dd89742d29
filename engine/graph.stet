// A network with numbered nodes, and with repair rates in place of probabilities.
import ./rates
import ./routes { Link }

pub data Edge { from: Size, to: Size, rate: F64 }

// There's an item in `is_chosen` for each node.
pub data Graph { is_chosen: List<Bool>, edges: List<Edge> }

// Whether each edge's ends are nodes.
pub spec fn Graph.is_valid(self) -> Bool { are_among(@edges, @is_chosen.size) }

pub spec fn are_among(edges: [Edge], node_count: Int) -> Bool {
  every edge in edges { edge.from < node_count and edge.to < node_count }
}

// Each link becomes the edge at the same position.
pub fn Graph.of(links: [Link], chosen: [Text]) -> Graph {
  claim result.is_valid() and result.edges.size == links.size

  var numbers = Map<Text, Size>(), edges = List<Edge>()
  for name in chosen { _ = number(edit numbers, name) }

  chosen_count = numbers.size
  for at, link in links {
    invariant is_numbering(numbers) and are_among(edges, numbers.size) and edges.size == at

    edges.push(Edge {
      from: number(edit numbers, link.from),
      to: number(edit numbers, link.to),
      rate: rates.of(link.failure_probability),
    })
  }

  Graph { is_chosen: List.filled_by(numbers.size, node => node < chosen_count), edges }
}

spec fn is_numbering(numbers: Map<Text, Size>) -> Bool {
  every _, node in numbers { node < numbers.size }
}

fn number(edit numbers: Map<Text, Size>, name: Str) -> Size {
  proved require is_numbering(numbers)
  claim is_numbering(numbers) and result < numbers.size and numbers.size >= old numbers.size

  next = numbers.size
  numbers.get_or_insert(name, next)
}

pub fn Graph.node_count(self) -> Size { @is_chosen.size }

pub fn Edge.never_fails(self) -> Bool { @rate == F64.infinity() }

pub fn Edge.is_always_down(self) -> Bool { @rate == 0.0 }

// Whether these are all positions in a list of `count` items.
pub spec fn are_below(positions: [Size], count: Int) -> Bool {
  every at in positions { at < count }
}
