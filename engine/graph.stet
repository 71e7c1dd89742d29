// A network with numbered nodes, and with repair rates in place of probabilities.
import ./rates
import ./routes { Link }

pub data Edge { from: Size, to: Size, rate: F64 }

// There's an item in `is_chosen` for each node.
pub data Graph { is_chosen: List<Bool>, edges: List<Edge> }

// Each link becomes the edge at the same position.
pub fn Graph.of(links: [Link], chosen: [Text]) -> Graph {
  var numbers = Map<Text, Size>()
  for name in chosen { _ = number(edit numbers, name) }
  chosen_count = numbers.size
  edges = links.map(link => Edge {
    from: number(edit numbers, link.from),
    to: number(edit numbers, link.to),
    rate: rates.of(link.failure_probability),
  })

  Graph { is_chosen: List.filled_by(numbers.size, node => node < chosen_count), edges }
}

fn number(edit numbers: Map<Text, Size>, name: Str) -> Size {
  next = numbers.size
  numbers.get_or_insert(name, next)
}

pub fn Graph.node_count(self) -> Size { @is_chosen.size }

pub fn Edge.never_fails(self) -> Bool { @rate == F64.infinity() }

pub fn Edge.is_always_down(self) -> Bool { @rate == 0.0 }
