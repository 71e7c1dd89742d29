// A network whose links and nodes are repaired one at a time, passing over each repair that would
// finish the joining. Those that are passed over are a cut with nothing to spare.
//
// A node that's down joins nothing together. But it's put in the group of the first working
// neighbor that it's linked to, which it's sure to join when it comes up. That changes no route,
// and it means that a link whose ends are in one group can no longer matter, even if they're down.
import ./checks { broken }
import ./graph { Edge, Graph, are_below }
import ./groups { Groups, Role, Side }

// Time here is the number of steps so far. A step is a repair that was made while it could matter.
pub type Joining {
  pub readonly groups: Groups,
  is_edge_up: List<Bool>,
  is_node_up: List<Bool>,
  // The edges that were down at first, and the nodes.
  pub readonly late_edges: List<Size> = [],
  late_nodes: Map<Size, LateNode> = Map(),
  // How things stood at first, and after each step.
  history: List<Snapshot> = [],
  // The step that made each merge, apart from those that were there at first.
  merge_steps: List<Size> = [],
}
  claim @groups.node_count() == @is_node_up.size and are_below(@late_edges, @is_edge_up.size)
  claim every node, is_up in @is_node_up { is_up or @late_nodes.has(node) }
  claim every _, late in @late_nodes {
    (every spoke in late.spokes {
      spoke.link < @is_edge_up.size and spoke.neighbor < @is_node_up.size
    }) and every contact in late.contacts { contact.neighbor < @is_node_up.size }
  }

pub spec fn Joining.node_count(self) -> Int { @is_node_up.size }

pub spec fn Joining.edge_count(self) -> Int { @is_edge_up.size }

pub spec fn Joining.fits(self, graph: Graph) -> Bool {
  @node_count() == graph.node_count() and @edge_count() == graph.edges.size
}

pub spec fn Joining.has_ends(self, edge: Edge) -> Bool {
  edge.from < @node_count() and edge.to < @node_count()
}

data LateNode {
  spokes: List<Spoke> = [],
  contacts: List<Contact> = [],
  up_since: Size = 0,
  // If it was passed over, the first step after which it would have finished the joining.
  final_since: Size? = none,
}

// One of a node's links, and its other end.
data Spoke { link: Size, neighbor: Size }

// A neighbor of a node that's down, and the step since which it and the link to it have been up.
data Contact { neighbor: Size, since: Size }

data Snapshot { step: Size, merge_count: Size, side_count: Int, are_anchors_joined: Bool }

// `starts_up` is asked once about each edge, by its position and its item in `starts`.
pub fn Joining.new<Start>(
  graph: Graph,
  roles: [Role],
  starts: [Start],
  starts_up: fn(Size, Start) -> Bool,
) -> Joining {
  proved require graph.is_valid(), roles.size == graph.node_count(), starts.size == graph.edges.size
  claim result.fits(graph)

  var joining = Joining {
    groups: Groups.new(roles),
    is_edge_up: List.filled(graph.edges.size, true),
    is_node_up: List.filled(graph.node_count(), true),
  }

  links_end = graph.links_end()
  for at in links_end..graph.edges.size {
    if starts_up(at, starts[at]) { continue }
    node = graph.edges[at].from
    joining.note_down(at)
    joining.is_node_up[node] = false
    joining.late_nodes[node] = LateNode {}
  }

  // Most of a large network's time is spent here.
  are_all_nodes_up = joining.late_nodes.is_empty()
  for at, edge in graph.edges[..links_end] {
    are_ends_up = are_all_nodes_up or joining.are_ends_up(edge)
    if not starts_up(at, starts[at]) {
      joining.note_down(at)
    } else if are_ends_up {
      joining.groups.join(edge.from, edge.to)
    } else {
      joining.make_contact(edge.from, edge.to)
    }

    if are_ends_up { continue }
    for end in [edge.from, edge.to] {
      if edit joining.late_nodes.get(end) is some(late) {
        late.spokes.push(Spoke { link: at, neighbor: edge.other_end(end) })
      }
    }
  }

  joining.history.reserve(min(joining.late_edges.size, graph.node_count()) + 1)
  joining.end_step()
  joining
}

pub fn Joining.step_count(self) -> Int { @history.size - 1 }

pub fn Joining.is_up(self, at: Size) -> Bool {
  proved require at < @edge_count()

  @is_edge_up[at]
}

fn Joining.are_ends_up(self, edge: Edge) -> Bool {
  proved require @has_ends(edge)

  @is_node_up[edge.from] and @is_node_up[edge.to]
}

// Takes note of a link that's up, but has an end that's down.
fn Joining.make_contact(edit self, a: Size, b: Size) {
  proved require a < @node_count(), b < @node_count(), not (@is_node_up[a] and @is_node_up[b])

  (node, neighbor) = if @is_node_up[a] { (b, a) } else { (a, b) }
  if not @is_node_up[neighbor] { return }
  edit late = @late_nodes.get(node) else never
  late.contacts.push(Contact { neighbor, since: @history.size })
  if @groups.is_stray(node) { @groups.join(node, neighbor) }
}

inline fn Joining.note_down(edit self, at: Size) {
  proved require at < @edge_count()

  @late_edges.push(at)
  @is_edge_up[at] = false
}

inline fn Joining.end_step(edit self) {
  step = @history.size
  if @history.last() is some(last) {
    for _ in last.merge_count..@groups.merge_count { @merge_steps.push(step) }
  }

  @history.push(Snapshot {
    step,
    merge_count: @groups.merge_count,
    side_count: @groups.side_count(),
    are_anchors_joined: @groups.anchored_count <= 1,
  })
}

// Brings up an edge that's down, unless that would finish the joining. Then it stays down.
pub inline fn Joining.repair(edit self, at: Size, edge: Edge) {
  proved require at < @edge_count(), @has_ends(edge)
  claim @node_count() == (old self).node_count() and @edge_count() == (old self).edge_count()

  if edge.is_node() { return @repair_node(at, edge.from) }
  if @are_ends_up(edge) {
    merges = @groups.merge_count
    if not @groups.join_unless_final(edge.from, edge.to) { return }
    if @groups.merge_count > merges { @end_step() }
  } else if @groups.are_apart(edge.from, edge.to) {
    @make_contact(edge.from, edge.to)
    @end_step()
  }

  @is_edge_up[at] = true
}

fn Joining.repair_node(edit self, at: Size, node: Size) {
  proved require at < @edge_count(), node < @node_count()
  claim @node_count() == (old self).node_count() and @edge_count() == (old self).edge_count()

  if @surrounded_since(node) is none {
    edit late = @late_nodes.get(node) else broken(:merge_history)
    if would_finish(@groups, node, late.contacts, @history.last() else broken(:merge_history)) {
      late.final_since =
        @history.partition_point(then => not would_finish(@groups, node, late.contacts, then))
      return
    }

    late.up_since = @history.size
    @is_node_up[node] = true
    for Spoke { link, neighbor } in copy late.spokes {
      if not @is_up(link) { continue }
      if @is_node_up[neighbor] {
        @groups.join(node, neighbor)
      } else {
        @make_contact(node, neighbor)
      }
    }

    @end_step()
  }

  @is_edge_up[at] = true
}

// Whether a node that's down had every side next to it. Unlike a link, it can join more than two.
fn would_finish(joined: Groups, node: Size, contacts: [Contact], then: Snapshot) -> Bool {
  proved require node < joined.node_count()
  proved require every contact in contacts { contact.neighbor < joined.node_count() }

  var sides = Set<Side>()
  if joined.side_of(node, then.merge_count) is some(side) { sides.add(side) }
  for Contact { neighbor, since } in contacts {
    if since <= then.step and joined.side_of(neighbor, then.merge_count) is some(side) {
      sides.add(side)
    }
  }

  sides.size == then.side_count
}

// The step since which an edge can't matter, if there is one. A link can't once its ends are in one
// group, and a node can't once it's in one group with all of its neighbors.
pub inline fn Joining.idle_since(self, edge: Edge) -> Size? {
  proved require @has_ends(edge)

  if edge.is_node() { return @surrounded_since(edge.from) }
  @step_of(try @groups.joined_since(edge.from, edge.to))
}

fn Joining.surrounded_since(self, node: Size) -> Size? {
  proved require node < @node_count()

  late = try @late_nodes.get(node)
  var merges: Size = 0
  for spoke in late.spokes {
    merges = max(merges, try @groups.joined_since(node, spoke.neighbor))
  }

  @step_of(merges)
}

// For an edge that was passed over, the first step after which it would have finished the joining.
pub fn Joining.final_since(self, edge: Edge) -> Size? {
  proved require @has_ends(edge)

  if edge.is_node() { return @late_nodes.get(edge.from)?.final_since }

  // No link can finish the joining until the chosen nodes are on just two sides.
  var since: Size = @history.partition_point(then => then.side_count > 2)
  for end in [edge.from, edge.to] {
    since = max(since, @step_of(try @groups.chosen_since(end)))
    if @late_nodes.get(end) is some(late) { since = max(since, late.up_since) }
  }

  since
}

// The step since which the anchors have all been joined, if they are.
pub fn Joining.anchored_since(self) -> Size? {
  @history.find_where(then => then.are_anchors_joined)
}

// The first step after which there had been this many merges.
fn Joining.step_of(self, merges: Size) -> Size {
  later_merges = merges - (@history.first() else broken(:merge_history)).merge_count
  if later_merges <= 0 { return 0 }

  // With links alone, each step is one merge. Looking that up would slow down a large network.
  if @late_nodes.is_empty() { return later_merges }
  @merge_steps.get(later_merges - 1) else broken(:merge_history)
}

// The edges in `cut`, along with those in `spare` that are needed to keep the chosen nodes apart,
// in ascending order. Of two that would each do, the later one is kept.
pub fn needed(graph: Graph, cut: [Size], spare: [Size]) -> List<Size> {
  proved require graph.is_valid(),
    are_below(cut, graph.edges.size),
    are_below(spare, graph.edges.size)
  claim are_below(result, graph.edges.size)

  var edges = copy cut, is_up = List.filled(graph.edges.size, true)
  for at in cut + spare { is_up[at] = false }

  var joining =
    Joining.new(graph, groups.roles_without_anchors(graph.is_chosen), is_up, (_, flag) => flag)
  for at in spare {
    joining.repair(at, graph.edges[at])
    if not joining.is_up(at) { edges.push(at) }
  }

  edges.sort()
  edges
}
