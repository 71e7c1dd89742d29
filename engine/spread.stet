// Measures the routes that a flow takes: how many there are, how many ways they can be cut, and
// where they can be divided into legs.
import ./graph { Graph }

// A leg of a route ends at a node with this many links, which is more than in a ladder or a grid.
const least_links_after_leg = 5

// A shorter leg has few places to be cut, and is soon repaired.
const shortest_long_leg = 5

pub data Spread {
  // About how many routes go through nodes that aren't chosen. A route whose links are usually down
  // counts for less than one.
  width: F64 = 0.0,
  // The logarithm of about how many ways there are to cut each of those routes once. A route's last
  // link doesn't count, since other sinks can usually stand in for its own.
  log_cut_count: F64 = 0.0,
  // The legs of the last route that's usually up, which is about the longest.
  legs: List<Leg> = [],
}

pub data Leg { from: Size, to: Size, length: Size }

pub fn Leg.is_long(self) -> Bool { @length >= shortest_long_leg }

pub spec fn are_within(legs: [Leg], core: Graph) -> Bool {
  every leg in legs { leg.from < core.node_count() and leg.to < core.node_count() }
}

// Where one step of a route leads, and how many ways the flow has to go on from there.
pub data Stop { node: Size, is_chosen: Bool, ways_on: Size }

// Counts a route that carries this amount of the flow.
pub inline fn Spread.add_route(edit self, source: Size, stops: [Stop], amount: F64) {
  if stops.any(stop => not stop.is_chosen) {
    @width += min(amount, 1.0)
    @log_cut_count += min(amount, 1.0) * F64(stops.size - 1).ln()
  }

  if amount >= 1.0 { @legs = legs_of(source, stops) }
}

fn legs_of(source: Size, stops: [Stop]) -> List<Leg> {
  claim every leg in result {
    is_on(source, stops, leg.from) and is_on(source, stops, leg.to)
  }

  var legs = List<Leg>(), from = source, length: Size = 0
  for turn, stop in stops {
    length += 1
    if stop.ways_on < least_links_after_leg and turn < stops.size - 1 { continue }
    if stop.node != from { legs.push(Leg { from, to: stop.node, length }) }
    (from, length) = (stop.node, 0)
  }

  legs
}

spec fn is_on(source: Size, stops: [Stop], node: Size) -> Bool {
  node == source or any stop in stops { stop.node == node }
}
