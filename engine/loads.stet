// Works out which edges race for a run of chosen nodes, from a flow out of each.
import ./flow { Carried, Filled, Flow }
import ./graph { Graph, are_below }
import ./rates
import ./spread { Leg, are_within }

// Routes that are this many times as sturdy as the hubs could only matter if they were very long.
const hub_factor = 8.0

// What one chosen node's flows showed.
pub data Finding {
  node: Size,
  // The total rate of the weakest cut that parts it from all those before it, and that cut's edges.
  weakest_rate: F64,
  weakest_edges: List<Size>,
  // About the least that the rate of all of its cuts together could be.
  least_rate: F64,
  // About how many routes it has, and the legs of one of them.
  width: F64,
  legs: List<Leg>,
  // How many edges it adds to a race, on average.
  rivals: F64,
  // The edges of the nodes that can fail along its flow.
  failing_nodes: List<Size>,
}

pub spec fn Finding.fits(self, core: Graph) -> Bool {
  are_below(@weakest_edges, core.edges.size) and are_within(@legs, core)
}

pub type Loads {
  // An edge's load is the largest fraction of a flow that it has carried.
  by_edge: Map<Size, F64> = Map(),
  // The smallest of the nodes' flows.
  weakest_rate: F64 = F64.infinity(),
}

pub spec fn Loads.fits(self, core: Graph) -> Bool {
  every at, _ in @by_edge { at < core.edges.size }
}

pub fn Loads.new() -> Loads { Loads {} }

// Adds the flows from one node of the lineup to those before it. The one just before it becomes a
// sink here, and the rest have to be sinks already.
pub fn Loads.add_turn(
  edit self,
  core: Graph,
  lineup: [Size],
  turn: Size,
  edit flow: Flow,
) -> Finding {
  proved require @fits(core), flow.fits(core), core.is_valid()
  proved require are_below(lineup, core.node_count()), 0 < turn < lineup.size
  claim @fits(core) and flow.fits(core) and result.fits(core)

  node = lineup[turn]
  flow.add_sink(core, lineup[turn - 1])
  Filled { total, cut, spread, carried } = take flow.measure_from(core, node)
  if total < @weakest_rate { @weakest_rate = total }
  rivals = @add(core, carried, total)
  var failing_nodes = List<Size>()
  for used in carried {
    if core.edges[used.edge].is_node() { failing_nodes.push(used.edge) }
  }

  // A flow that's stopped by the hubs may have left some long routes empty, so it's taken again.
  // The node's routes are then judged by that one, but its weakest cut is still the first's.
  var widest = spread, largest = total
  if cut.any(at => flow.is_hub_edge(core, at)) and widest.legs.any(leg => leg.is_long()) {
    flow.strengthen_hubs(core, failing_nodes, hub_factor)
    past_hubs = flow.measure_from(core, node)
    _ = @add(core, past_hubs.carried, past_hubs.total)
    (widest, largest) = (past_hubs.spread, past_hubs.total)
  }

  Finding {
    node,
    weakest_rate: total,
    weakest_edges: cut,
    least_rate: largest - widest.log_cut_count,
    width: widest.width,
    legs: widest.legs,
    rivals,
    failing_nodes,
  }
}

// Returns how many of the edges that had no load yet would be in a race, on average.
fn Loads.add(edit self, core: Graph, carried: [Carried], total: F64) -> F64 {
  proved require @fits(core), every used in carried { used.edge < core.edges.size }
  claim @fits(core)

  var rivals = 0.0
  for used in carried {
    invariant @fits(core)

    edit load = @by_edge.get_or_insert(used.edge, 0.0)
    if load == 0.0 {
      rivals += rates.chance_down(core.edges[used.edge].rate - used.amount)
    }

    load = max(load, used.amount / total)
  }

  rivals
}

// The edges that race, with their rates. Each flow is scaled down to the smallest.
pub fn Loads.into_racing(take self, core: Graph) -> Map<Size, F64> {
  proved require @fits(core)
  claim every at, _ in result { at < core.edges.size }

  for at, edit load in @by_edge { load = min(core.edges[at].rate, load * @weakest_rate) }
  take @by_edge
}

// Just the racing rates, for the turns from `start` to `end`.
pub fn racing(
  core: Graph,
  lineup: [Size],
  start: Size,
  end: Size,
  edit flow: Flow,
) -> Map<Size, F64> {
  proved require flow.fits(core), core.is_valid()
  proved require are_below(lineup, core.node_count()), start > 0, end <= lineup.size
  claim flow.fits(core) and every at, _ in result { at < core.edges.size }

  var loads = Loads.new()
  for turn in start..end { _ = loads.add_turn(core, lineup, turn, edit flow) }

  loads.into_racing(core)
}
