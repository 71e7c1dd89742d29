// Takes a network apart at its junctions, which are the nodes that are on every route between some
// two chosen ones.
//
// The chosen nodes are joined just when each junction is up, and each stretch joins the junctions
// and chosen nodes that are in it. So the junctions may as well be chosen, and the stretches can
// all start from one node. Each then gets flows of its own. A flow through several would only fill
// the weakest, and could leave whole routes through the others out of the race.
import ./graph { Edge, Graph, are_below }

// The same edges, with each junction chosen and each stretch starting from the same one. Just the
// same outages part its chosen nodes. Returns none if there's nothing to move.
pub fn taken_apart(graph: Graph) -> Graph? {
  proved require graph.is_valid()
  claim if result is some(apart) { apart.is_valid() and apart.edges.size == graph.edges.size }

  Stretches { root, starts, junctions } = try Stretches.of(graph)
  if junctions.all(node => node == root) { return none }
  var is_chosen = copy graph.is_chosen
  for node in junctions { is_chosen[node] = true }

  var edges = List<Edge>()
  for Edge { from, to, rate } in graph.edges {
    edges.push(Edge {
      from: if starts[to] == from { root } else { from },
      to: if starts[from] == to { root } else { to },
      rate,
    })
  }

  Graph { is_chosen, edges }
}

// In a graph that's been taken apart, the node from which all the stretches start, if there are
// several.
pub fn common_start(graph: Graph) -> Size? {
  proved require graph.is_valid()

  (try Stretches.of(graph)).junctions.first()
}

// `starts` has the node at which each node's stretch starts, as seen from the root. That's none for
// the root, and in a mesh that leads to no chosen node.
data Stretches { root: Size, starts: List<Size?>, junctions: List<Size> }

// They're biconnected components, so this is Hopcroft and Tarjan's method.
fn Stretches.of(graph: Graph) -> Stretches? {
  proved require graph.is_valid()
  claim if result is some(found) {
    found.root < graph.node_count()
      and found.starts.size == graph.node_count()
      and are_below(found.junctions, graph.node_count())
  }

  root = try graph.is_chosen.find(true)
  Tree { order, parents, depths } = take Tree.of(graph, root)

  // The least depth that each node's subtree is linked to, and whether it has a chosen node.
  var reach = copy depths, has_chosen = copy graph.is_chosen
  for Edge { from, to, .. } in graph.edges {
    reach[from] = min(reach[from], depths[to])
    reach[to] = min(reach[to], depths[from])
  }

  for node in reverse order {
    reach[parents[node]] = min(reach[parents[node]], reach[node])
    if has_chosen[node] { has_chosen[parents[node]] = true }
  }

  var starts: List<Size?> = List.filled(graph.node_count(), none)
  var junctions = List<Size>(), is_first = true
  for node in order {
    parent = parents[node]
    if reach[node] < depths[parent] {
      starts[node] = starts[parent]
    } else if has_chosen[node] {
      // The first stretch starts at the root, which is only a junction if another one does too.
      starts[node] = parent
      if not is_first { junctions.push(parent) }
      is_first = false
    }
  }

  Stretches { root, starts, junctions }
}

// A depth-first search. `order` has the nodes that it reached after the root.
data Tree { order: List<Size>, parents: List<Size>, depths: List<Size> }

fn Tree.of(graph: Graph, root: Size) -> Tree {
  proved require graph.is_valid(), root < graph.node_count()
  claim result.parents.size == graph.node_count() and result.depths.size == graph.node_count()
  claim are_below(result.order, graph.node_count())
    and are_below(result.parents, graph.node_count())

  var neighbors = List.filled(graph.node_count(), List<Size>())
  for Edge { from, to, .. } in graph.edges {
    neighbors[from].push(to)
    neighbors[to].push(from)
  }

  var tree = Tree {
    order: [],
    parents: List.filled(graph.node_count(), root),
    depths: List.filled(graph.node_count(), 0),
  }

  var path: List<Size> = [root]
  while path.last() is some(node) {
    invariant every each in neighbors { are_below(each, graph.node_count()) }
    decreases 2 * neighbors.sum(each => each.size) + path.size

    next = neighbors[node].pop() else {
      _ = path.pop()
      continue
    }

    if next == root or tree.depths[next] > 0 { continue }
    tree.order.push(next)
    tree.parents[next] = node
    tree.depths[next] = path.size
    path.push(next)
  }

  tree
}
