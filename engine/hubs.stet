// Narrows a flow's search at hubs, which are the nodes with more than 32 links.
//
// If each of a hub's many sites searched all of its links, the time would be quadratic. So a search
// first tries just those by which the latest searches came in, whose sources are sinks by now. Its
// breadth is how many it tries at each hub, and that's doubled until no hub is narrowed any more.
import ./graph { are_below }

// The first breadth is 2^5, which covers every link of a node that isn't a hub.
pub const first_breadth_bits = 5

// No list has more than 2^56 items, so that breadth narrows nothing.
pub const last_breadth_bits = 56

// A hub is only narrowed if its ways to sinks come to an eighth of the breadth. With fewer to try,
// a search might go a long way round.
const most_breadth_per_way = 8

// Its nodes and arcs are the flow's.
pub type Hubs {
  is_hub: List<Bool>,
  // For each hub, an arc that leads back toward each earlier source that reached it, oldest first.
  to_sinks: List<List<Size>>,
}

// Whether it's for a flow with this many nodes and arcs.
pub spec fn Hubs.fits(self, node_count: Int, arc_count: Int) -> Bool {
  @is_hub.size == node_count
    and @to_sinks.size == node_count
    and every arcs in @to_sinks { are_below(arcs, arc_count) }
}

pub spec fn Hubs.node_count(self) -> Int { min(@is_hub.size, @to_sinks.size) }

// Starts with no hubs among this many nodes.
pub fn Hubs.new(node_count: Size) -> Hubs {
  Hubs { is_hub: List.filled(node_count, false), to_sinks: List.filled(node_count, List<Size>()) }
}

pub fn Hubs.note_links(edit self, node: Size, link_count: Size) {
  proved require node < @node_count()

  @is_hub[node] = link_count > 1 << first_breadth_bits
}

pub inline fn Hubs.has(self, node: Size) -> Bool {
  proved require node < @node_count()

  @is_hub[node]
}

pub fn Hubs.add_way_to_sink(edit self, node: Size, arc: Size) {
  proved require node < @node_count()

  @to_sinks[node].push(arc)
}

// Whether a search of this breadth tries only some of a node's arcs.
pub inline fn Hubs.is_narrowed(self, node: Size, arcs: [Size], breadth: Size) -> Bool {
  proved require node < @node_count()

  arcs.size > breadth and most_breadth_per_way * @to_sinks[node].size >= breadth
}

// The ones that it tries. At a hub they only change now and then, so that a case's nodes mostly
// share their sinks. Each further sink would put more links in its race, and widen its error.
pub inline fn Hubs.to_try(self, node: Size, arcs: [Size], breadth: Size) -> [Size] {
  proved require node < @node_count(), breadth > 0

  if not @is_narrowed(node, arcs, breadth) { return arcs }
  ways = @to_sinks[node]
  ways.first_items(max(ways.size / breadth, 1) * breadth).last_items(breadth)
}
