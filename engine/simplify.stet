// Replaces series and parallel links with single ones, without changing the odds.
import ./graph { Edge, Graph }
import ./groups { Groups }
import ./rates

// How a part is made: from one of the original edges, or from two earlier parts.
pub type Shape = edge(Size) | series(Size, Size) | parallel(Size, Size)
pub data Part { shape: Shape, rate: F64 }

// The chosen nodes stay joined if every required part is up, and the core's chosen nodes stay
// joined. Those events are independent.
pub data Simplified {
  parts: List<Part>,
  required: List<Size>,
  // What couldn't be simplified. It has no edges if the network simplified completely.
  core: Graph,
  // The part that each of the core's edges stands for.
  core_parts: List<Size>,
}

// The rate of all the required parts in series.
pub fn Simplified.required_rate(self) -> F64 {
  var rate = F64.infinity()
  for part in @required { rate = rates.series(rate, @parts[part].rate) }
  rate
}

// The chosen nodes have to be joined when every edge that can be up is up.
pub fn simplify(graph: Graph) -> Simplified {
  var work = Work.new(graph)
  while work.chosen_count > 1 and work.waiting.pop() is some(node) { work.reduce(node) }
  work.finish()
}

type Work {
  parts: List<Part> = [],
  required: List<Size> = [],
  // For each node, the part that leads to each of its neighbors.
  neighbors: List<Map<Size, Size>>,
  is_chosen: List<Bool>,
  chosen_count: Size,
  // The nodes that a rule may apply to.
  waiting: List<Size>,
}

// Merges the ends of edges that never fail, and leaves out the edges that can't matter.
fn Work.new(graph: Graph) -> Work {
  var sure = Groups.without_anchors(graph.is_chosen)
  var possible = Groups.without_anchors(graph.is_chosen)
  for edge in graph.edges {
    if edge.never_fails() { sure.join(edge.from, edge.to) }
    if not edge.is_always_down() { possible.join(edge.from, edge.to) }
  }

  var work = Work {
    neighbors: List.filled(graph.node_count(), Map<Size, Size>()),
    is_chosen: List.filled_by(
      graph.node_count(),
      node => sure.leader(node) == node and sure.has_chosen(node),
    ),
    chosen_count: sure.chosen_count,
    waiting: List.filled_by(graph.node_count(), node => node),
  }

  for at, edge in graph.edges {
    (from, to) = (sure.leader(edge.from), sure.leader(edge.to))
    if from == to or edge.is_always_down() or not possible.has_chosen(from) { continue }
    part = work.add_part(:edge(at), edge.rate)
    work.connect(from, to, part)
  }

  work
}

fn Work.add_part(edit self, shape: Shape, rate: F64) -> Size {
  @parts.push(Part { shape, rate })
  @parts.size - 1
}

fn Work.in_series(edit self, a: Size, b: Size) -> Size {
  @add_part(:series(a, b), rates.series(@parts[a].rate, @parts[b].rate))
}

fn Work.in_parallel(edit self, a: Size, b: Size) -> Size {
  @add_part(:parallel(a, b), rates.parallel(@parts[a].rate, @parts[b].rate))
}

// Puts a part between two nodes, in parallel with any that's there already.
fn Work.connect(edit self, from: Size, to: Size, part: Size) {
  whole = if @neighbors[from].get(to) is some(existing) {
    @in_parallel(existing, part)
  } else {
    part
  }

  @neighbors[from][to] = whole
  @neighbors[to][from] = whole
}

fn Work.remove(edit self, node: Size) {
  for neighbor, _ in replace(edit @neighbors[node], Map()) {
    _ = @neighbors[neighbor].swap_remove(node)
    @waiting.push(neighbor)
  }

  if @is_chosen[node] { @chosen_count -= 1 }
  @is_chosen[node] = false
}

fn Work.choose(edit self, node: Size) {
  if @is_chosen[node] { return }
  @is_chosen[node] = true
  @chosen_count += 1
}

// Removes a node if a rule applies to it.
fn Work.reduce(edit self, node: Size) {
  if @neighbors[node].size > 2 { return }
  match @neighbors[node].entry_list() {
    [only] => {
      // A dead end only matters if it's chosen, and then its neighbor has to be joined in its
      // place.
      if @is_chosen[node] {
        @required.push(only.value)
        @choose(only.key)
      }

      @remove(node)
    }
    [left, right] if not @is_chosen[node] => {
      @remove(node)
      part = @in_series(left.value, right.value)
      @connect(left.key, right.key, part)
    }
    else => {}
  }
}

// Numbers the remaining nodes from 0, as the core.
fn Work.finish(take self) -> Simplified {
  var core = Graph { is_chosen: [], edges: [] }, core_parts = List<Size>()
  var numbers = Map<Size, Size>()
  for node, neighbors in @neighbors {
    if @chosen_count <= 1 or neighbors.is_empty() { continue }
    from = core.node_count()
    numbers[node] = from
    core.is_chosen.push(@is_chosen[node])
    for neighbor, part in neighbors {
      to = numbers.get(neighbor) else continue  // The later of its two ends adds each edge.
      core.edges.push(Edge { from, to, rate: @parts[part].rate })
      core_parts.push(part)
    }
  }

  Simplified { parts: @parts, required: @required, core, core_parts }
}
