// A network whose links and nodes are repaired one at a time, passing over each repair that would
// finish the joining. Those that are passed over are a cut with nothing to spare.
//
// A node that's down joins nothing together. But it's put in the group of the first working
// neighbor that it's linked to, which it's sure to join when it comes up. That changes no route,
// and it means that a link whose ends are in one group can no longer matter, even if they're down.
import ./graph { Graph, are_below }
import ./groups { Groups, Role, Side }

// Time here is in steps. Each repair that's tried takes one, and the first takes step 1.
pub type Joining {
  pub readonly groups: Groups,
  // Since when each edge has been up, and each node, if it is.
  edge_up_since: List<Size?>,
  node_up_since: List<Size?>,
  // The edges of the links of each node that was down at first.
  links_at: Map<Size, List<Size>> = Map(),
  // For each node that was passed over, the first step after which it would have finished.
  final_nodes: Map<Size, Size> = Map(),
  // How things stood at first, and after each step.
  history: List<Snapshot> = [],
  // The step that made each merge, apart from those that were there at first.
  merge_steps: List<Size> = [],
}

data Snapshot { step: Size, merge_count: Size, side_count: Int, are_anchors_joined: Bool }

// Starts with just these edges down.
pub fn Joining.new(graph: Graph, roles: [Role], down: [Size]) -> Joining {
  var joining = Joining {
    groups: Groups.new(roles),
    edge_up_since: List.filled(graph.edges.size, some(0)),
    node_up_since: List.filled(graph.node_count(), some(0)),
  }

  for at in down {
    joining.edge_up_since[at] = none
    if graph.edges[at].is_node() { joining.node_up_since[graph.edges[at].from] = none }
  }

  for at, edge in graph.edges {
    if edge.is_node() { continue }
    for end in [edge.from, edge.to] {
      if not joining.is_node_up(end) { joining.links_at.get_or_insert(end, []).push(at) }
    }

    if joining.is_up(at) { joining.link(edge.from, edge.to) }
  }

  joining.end_step()
  joining
}

fn Joining.end_step(edit self) {
  step = @history.size
  if @history.last() is some(last) {
    @merge_steps.grow_by(@groups.merge_count - last.merge_count, step)
  }

  @history.push(Snapshot {
    step,
    merge_count: @groups.merge_count,
    side_count: @groups.side_count(),
    are_anchors_joined: @groups.anchored_count <= 1,
  })
}

pub fn Joining.is_up(self, at: Size) -> Bool { @edge_up_since[at] is not none }

fn Joining.is_node_up(self, node: Size) -> Bool { @node_up_since[node] is not none }

// Takes note of a link that's up.
fn Joining.link(edit self, a: Size, b: Size) {
  is_joining = if @is_node_up(a) {
    @is_node_up(b) or @groups.is_stray(b)
  } else {
    @is_node_up(b) and @groups.is_stray(a)
  }

  if is_joining { @groups.join(a, b) }
}

// Brings up an edge that's down, unless that would finish the joining. Then it returns false.
pub fn Joining.repair_unless_final(edit self, graph: Graph, at: Size) -> Bool {
  edge = graph.edges[at]
  is_made = if edge.is_node() {
    @repair_node_unless_final(graph, edge.from)
  } else if @is_node_up(edge.from) and @is_node_up(edge.to) {
    @groups.join_unless_final(edge.from, edge.to)
  } else {
    @link(edge.from, edge.to)
    true
  }

  if is_made { @edge_up_since[at] = @history.size }
  @end_step()
  is_made
}

fn Joining.repair_node_unless_final(edit self, graph: Graph, node: Size) -> Bool {
  if @would_finish(graph, node, @history[@history.size - 1]) {
    @final_nodes[node] = @history.partition_point(then => not @would_finish(graph, node, then))
    return false
  }

  @node_up_since[node] = @history.size
  for via in copy (@links_at.get(node) else []) {
    if @is_up(via) { @link(graph.edges[via].from, graph.edges[via].to) }
  }

  true
}

// Whether a node that's down had every side next to it. Unlike a link, it can join more than two.
fn Joining.would_finish(self, graph: Graph, node: Size, then: Snapshot) -> Bool {
  var sides = Set<Side>()
  if @groups.side_of(node, then.merge_count) is some(side) { sides.add(side) }
  for via in @links_at.get(node) else [] {
    neighbor = graph.edges[via].other_end(node)
    link_since = @edge_up_since[via] else continue
    neighbor_since = @node_up_since[neighbor] else continue
    if max(link_since, neighbor_since) > then.step { continue }
    if @groups.side_of(neighbor, then.merge_count) is some(side) { sides.add(side) }
  }

  sides.size == then.side_count
}

// The step since which an edge has been up, or unable to matter, if there is one. A link can't
// matter once its ends are in one group, or one of them would finish. A node can't once it's in one
// group with all of its neighbors.
pub fn Joining.settled_since(self, graph: Graph, at: Size) -> Size? {
  edge = graph.edges[at]
  var since = @edge_up_since[at]
  if edge.is_node() { return earlier(since, @surrounded_since(graph, edge.from)) }
  if @groups.joined_since(edge.from, edge.to) is some(merges) {
    since = earlier(since, @step_of(merges))
  }

  for end in [edge.from, edge.to] {
    if not @is_node_up(end) { since = earlier(since, @final_nodes.get(end)) }
  }

  since
}

fn earlier(a: Size?, b: Size?) -> Size? {
  if a is some(first) and b is some(second) { min(first, second) } else { a else b }
}

fn Joining.surrounded_since(self, graph: Graph, node: Size) -> Size? {
  var merges = 0
  for via in @links_at.get(node) else [] {
    merges = max(merges, try @groups.joined_since(graph.edges[via].from, graph.edges[via].to))
  }

  @step_of(merges)
}

// For an edge that was passed over, the first step after which it would have finished the joining.
pub fn Joining.final_since(self, graph: Graph, at: Size) -> Size? {
  edge = graph.edges[at]
  if edge.is_node() { return @final_nodes.get(edge.from) }

  // No link can finish the joining until the chosen nodes are on just two sides.
  var since: Size = @history.partition_point(then => then.side_count > 2)
  for end in [edge.from, edge.to] {
    since = max(since, max(try @node_up_since[end], @step_of(try @groups.chosen_since(end))))
  }

  since
}

// The step since which the anchors have all been joined, if they are.
pub fn Joining.anchored_since(self) -> Size? {
  @history.find_where(then => then.are_anchors_joined)
}

// The first step after which there had been this many merges.
fn Joining.step_of(self, merges: Int) -> Size {
  later_merges = merges - @history[0].merge_count
  if later_merges <= 0 { 0 } else { @merge_steps[later_merges - 1] }
}

// The edges in `cut`, along with those in `spare` that are needed to keep the chosen nodes apart,
// in ascending order. Of two that would each do, the later one is kept.
pub fn needed(graph: Graph, cut: [Size], spare: [Size]) -> List<Size> {
  var edges = copy cut
  var joining = Joining.new(graph, groups.roles_without_anchors(graph.is_chosen), cut + spare)
  for at in spare {
    if not joining.repair_unless_final(graph, at) { edges.push(at) }
  }

  edges.sort()
  edges
}
