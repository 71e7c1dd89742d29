// Replaces series and parallel links with single ones, without changing the odds.
import ./graph { Edge, Graph, are_below }
import ./groups { Groups }
import ./rates

// How a part is made: from one of the original edges, or from two earlier parts.
pub type Shape = edge(Size) | series(Size, Size) | parallel(Size, Size)
pub data Part { shape: Shape, rate: F64 }

// The chosen nodes stay joined if every required part is up, and the core's chosen nodes stay
// joined. Those events are independent.
pub data Simplified {
  // How many edges there were to begin with.
  edge_count: Size,
  parts: List<Part>,
  required: List<Size>,
  // What couldn't be simplified. It has no edges if the network simplified completely.
  core: Graph,
  // The part that each of the core's edges stands for.
  core_parts: List<Size>,
}

// Whether each part is made from an edge that there is, or from parts before it.
pub spec fn are_well_made(parts: [Part], edge_count: Int) -> Bool {
  every at, part in parts {
    match part.shape {
      :edge(edge) => edge < edge_count
      :series(a, b) | :parallel(a, b) => a < at and b < at
    }
  }
}

// Whether every position in it refers to something.
pub spec fn Simplified.is_valid(self) -> Bool {
  are_well_made(@parts, @edge_count)
    and are_below(@required, @parts.size)
    and are_below(@core_parts, @parts.size)
    and @core.is_valid()
    and @core_parts.size == @core.edges.size
}

// The rate of all the required parts in series.
pub fn Simplified.required_rate(self) -> F64 {
  proved require are_below(@required, @parts.size)

  var rate = F64.infinity()
  for part in @required { rate = rates.series(rate, @parts[part].rate) }
  rate
}

// The chosen nodes have to be joined when every edge that can be up is up.
pub fn simplify(graph: Graph) -> Simplified {
  proved require graph.is_valid()
  claim result.is_valid() and result.edge_count == graph.edges.size

  var work = Work.new(graph)
  while work.chosen_count > 1 and work.waiting.pop() is some(node) {
    invariant work.is_valid() and work.edge_count == graph.edges.size
    decreases (work.end_count(), work.waiting.size)

    work.reduce(node)
  }

  work.finish()
}

type Work {
  edge_count: Size,
  parts: List<Part> = [],
  required: List<Size> = [],
  // For each node, the part that leads to each of its neighbors.
  neighbors: List<Map<Size, Size>>,
  is_chosen: List<Bool>,
  chosen_count: Size,
  // The nodes that a rule may apply to.
  waiting: List<Size>,
}

spec fn Work.is_valid(self) -> Bool {
  are_well_made(@parts, @edge_count)
    and are_below(@required, @parts.size)
    and are_below(@waiting, @neighbors.size)
    and @is_chosen.size == @neighbors.size
    and @chosen_count == @is_chosen.count(flag => flag)
    and are_mutual(@neighbors, @parts.size)
}

// Whether each node's neighbors are other nodes, which have it as a neighbor by the same part.
spec fn are_mutual(neighbors: [Map<Size, Size>], part_count: Int) -> Bool {
  every node in 0..neighbors.size {
    every other, part in neighbors[node] {
      other < neighbors.size
        and other != node
        and part < part_count
        and neighbors[other].get(node) == part
    }
  }
}

// Twice the number of parts that are still between nodes.
spec fn Work.end_count(self) -> Int { @neighbors.sum(each => each.size) }

// Merges the ends of edges that never fail, and leaves out the edges that can't matter.
fn Work.new(graph: Graph) -> Work {
  proved require graph.is_valid()
  claim result.is_valid() and result.edge_count == graph.edges.size

  var sure = Groups.without_anchors(graph.is_chosen)
  var possible = Groups.without_anchors(graph.is_chosen)
  for edge in graph.edges {
    invariant sure.node_count() == graph.node_count()
      and possible.node_count() == graph.node_count()

    if edge.never_fails() { sure.join(edge.from, edge.to) }
    if not edge.is_always_down() { possible.join(edge.from, edge.to) }
  }

  is_chosen =
    List.filled_by(graph.node_count(), node => sure.leader(node) == node and sure.has_chosen(node))
  var work = Work {
    edge_count: graph.edges.size,
    neighbors: List.filled(graph.node_count(), Map<Size, Size>()),
    chosen_count: is_chosen.count(flag => flag),
    is_chosen,
    waiting: List.filled_by(graph.node_count(), node => node),
  }

  for at, edge in graph.edges {
    invariant work.is_valid() and work.edge_count == graph.edges.size
    invariant work.neighbors.size == graph.node_count()

    (from, to) = (sure.leader(edge.from), sure.leader(edge.to))
    if from == to or edge.is_always_down() or not possible.has_chosen(from) { continue }
    part = work.add_part(:edge(at), edge.rate)
    work.connect(from, to, part)
  }

  work
}

fn Work.add_part(edit self, shape: Shape, rate: F64) -> Size {
  @parts.push(Part { shape, rate })
  @parts.size - 1
}

fn Work.in_series(edit self, a: Size, b: Size) -> Size {
  proved require a < @parts.size, b < @parts.size

  @add_part(:series(a, b), rates.series(@parts[a].rate, @parts[b].rate))
}

fn Work.in_parallel(edit self, a: Size, b: Size) -> Size {
  proved require a < @parts.size, b < @parts.size

  @add_part(:parallel(a, b), rates.parallel(@parts[a].rate, @parts[b].rate))
}

// Puts a part between two nodes, in parallel with any that's there already.
fn Work.connect(edit self, from: Size, to: Size, part: Size) {
  proved require @is_valid(), from < @neighbors.size, to < @neighbors.size, from != to
  proved require part < @parts.size
  claim @is_valid() and @neighbors.size == old @neighbors.size
  claim @end_count() <= (old self).end_count() + 2

  whole = if @neighbors[from].get(to) is some(existing) {
    @in_parallel(existing, part)
  } else {
    part
  }

  @neighbors[from][to] = whole
  @neighbors[to][from] = whole
}

// Takes away the part between two nodes. A rule may then apply to the second.
fn Work.disconnect(edit self, node: Size, neighbor: Size) {
  proved require @is_valid(), node < @neighbors.size, @neighbors[node].has(neighbor)
  claim @is_valid() and @neighbors.size == old @neighbors.size
  claim @end_count() == (old self).end_count() - 2
  claim every other: Size {
    other == neighbor or @neighbors[node].has(other) == (old @neighbors)[node].has(other)
  }

  _ = @neighbors[node].swap_remove(neighbor)
  _ = @neighbors[neighbor].swap_remove(node)
  @waiting.push(neighbor)
}

// Has a chosen node's neighbor be joined in its place.
fn Work.pass_choice(edit self, node: Size, neighbor: Size) {
  proved require @is_valid(), node < @neighbors.size, neighbor < @neighbors.size
  proved require @is_chosen[node], node != neighbor
  claim @is_valid()

  if @is_chosen[neighbor] { @chosen_count -= 1 }
  @is_chosen[node] = false
  @is_chosen[neighbor] = true
}

// Removes a node if a rule applies to it.
fn Work.reduce(edit self, node: Size) {
  proved require @is_valid(), node < @neighbors.size
  claim @is_valid()
  claim identical(self, old self) or @end_count() < (old self).end_count()

  if @neighbors[node].size > 2 { return }
  match @neighbors[node].entry_list() {
    [only] => {
      // A dead end only matters if it's chosen.
      if @is_chosen[node] {
        @required.push(only.value)
        @pass_choice(node, only.key)
      }

      @disconnect(node, only.key)
    }
    [left, right] if not @is_chosen[node] => {
      @disconnect(node, left.key)
      @disconnect(node, right.key)
      part = @in_series(left.value, right.value)
      @connect(left.key, right.key, part)
    }
    else => {}
  }
}

// Numbers the remaining nodes from 0, as the core.
fn Work.finish(take self) -> Simplified {
  proved require @is_valid()
  claim result.is_valid() and result.edge_count == old @edge_count

  var core = Graph { is_chosen: [], edges: [] }, core_parts = List<Size>()
  var numbers = Map<Size, Size>()
  for node, neighbors in @neighbors {
    invariant core.is_valid() and core_parts.size == core.edges.size
    invariant are_below(core_parts, @parts.size)
    invariant every _, number in numbers { number < core.node_count() }

    if @chosen_count <= 1 or neighbors.is_empty() { continue }
    from = core.node_count()
    numbers[node] = from
    core.is_chosen.push(@is_chosen[node])
    for neighbor, part in neighbors {
      invariant core.is_valid() and core_parts.size == core.edges.size
      invariant are_below(core_parts, @parts.size)

      to = numbers.get(neighbor) else continue  // The later of its two ends adds each edge.
      core.edges.push(Edge { from, to, rate: @parts[part].rate })
      core_parts.push(part)
    }
  }

  Simplified { edge_count: @edge_count, parts: @parts, required: @required, core, core_parts }
}
