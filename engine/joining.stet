// A network whose links and nodes are repaired one at a time, passing over each repair that would
// finish the joining. Those that are passed over are a cut with nothing to spare.
//
// A node that's down joins nothing together. But it's put in the group of the first working
// neighbor that it's linked to, which it's sure to join when it comes up. That changes no route,
// and it means that a link whose ends are in one group can no longer matter, even if they're down.
import ./graph { Graph, are_below }
import ./groups { Groups, Role, Side }

// Time here is in steps. Each repair that's tried takes one, and the first takes step 1.
pub type Joining {
  pub readonly groups: Groups,
  // Since when each edge has been up, and each node, if it is.
  edge_up_since: List<Size?>,
  node_up_since: List<Size?>,
  // The edges of the links of each node that was down at first.
  links_at: Map<Size, List<Size>> = Map(),
  now: Size = 0,
}

// Starts with just these edges down.
pub fn Joining.new(graph: Graph, roles: [Role], down: [Size]) -> Joining {
  var joining = Joining {
    groups: Groups.new(roles),
    edge_up_since: List.filled(graph.edges.size, some(0)),
    node_up_since: List.filled(graph.node_count(), some(0)),
  }

  for at in down {
    joining.edge_up_since[at] = none
    if graph.edges[at].is_node() { joining.node_up_since[graph.edges[at].from] = none }
  }

  for at, edge in graph.edges {
    if edge.is_node() { continue }
    for end in [edge.from, edge.to] {
      if not joining.is_node_up(end) { joining.links_at.get_or_insert(end, []).push(at) }
    }

    if joining.is_up(at) { joining.link(edge.from, edge.to) }
  }

  joining
}

pub fn Joining.is_up(self, at: Size) -> Bool { @edge_up_since[at] is not none }

fn Joining.is_node_up(self, node: Size) -> Bool { @node_up_since[node] is not none }

// Takes note of a link that's up.
fn Joining.link(edit self, a: Size, b: Size) {
  is_joining = if @is_node_up(a) {
    @is_node_up(b) or @groups.is_stray(b)
  } else {
    @is_node_up(b) and @groups.is_stray(a)
  }

  if is_joining { @groups.join(a, b) }
}

// Brings up an edge that's down, unless that would finish the joining. Then it returns false.
pub fn Joining.repair_unless_final(edit self, graph: Graph, at: Size) -> Bool {
  edge = graph.edges[at]
  @now += 1
  if edge.is_node() {
    if @would_finish(graph, edge.from) { return false }
    @node_up_since[edge.from] = @now
    for via in copy (@links_at.get(edge.from) else []) {
      if @is_up(via) { @link(graph.edges[via].from, graph.edges[via].to) }
    }
  } else if @is_node_up(edge.from) and @is_node_up(edge.to) {
    if not @groups.join_unless_final(edge.from, edge.to) { return false }
  } else {
    @link(edge.from, edge.to)
  }

  @edge_up_since[at] = @now
  true
}

// Whether a node that's down has every side next to it. Unlike a link, it can join more than two.
fn Joining.would_finish(self, graph: Graph, node: Size) -> Bool {
  var sides = Set<Side>()
  if @groups.side_of(node, @groups.merge_count) is some(side) { sides.add(side) }
  for via in @links_at.get(node) else [] {
    neighbor = graph.edges[via].other_end(node)
    if not (@is_up(via) and @is_node_up(neighbor)) { continue }
    if @groups.side_of(neighbor, @groups.merge_count) is some(side) { sides.add(side) }
  }

  sides.size == @groups.side_count()
}

// The edges in `cut`, along with those in `spare` that are needed to keep the chosen nodes apart,
// in ascending order. Of two that would each do, the later one is kept.
pub fn needed(graph: Graph, cut: [Size], spare: [Size]) -> List<Size> {
  var edges = copy cut
  var joining = Joining.new(graph, groups.roles_without_anchors(graph.is_chosen), cut + spare)
  for at in spare {
    if not joining.repair_unless_final(graph, at) { edges.push(at) }
  }

  edges.sort()
  edges
}
