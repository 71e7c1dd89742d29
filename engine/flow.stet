// Maximum flows by shortest augmenting paths (Edmonds and Karp), with rates as capacities. The
// library's flows have whole capacities and one sink, and cost the whole graph each time.
import ./checks { broken }
import ./graph { Graph, are_below }

// One direction of an edge. Edge i has arcs 2i and 2i + 1, so `arc ^ 1` is the way back.
type Arc { to: Size, spare: F64 }

pub type Flow {
  arcs: List<Arc>,
  arcs_from: List<List<Size>>,
  is_sink: List<Bool>,
  used_edges: Set<Size> = Set(),
  // The nodes that the current search has reached. They're all false between searches.
  is_reached: List<Bool>,
}

// Whether its nodes and arcs are those of the graph, by their numbers.
pub spec fn Flow.fits(self, core: Graph) -> Bool {
  @is_valid() and @is_sink.size == core.is_chosen.size and @arcs.size == 2 * core.edges.size
}

spec fn Flow.is_valid(self) -> Bool {
  @arcs_from.size == @is_sink.size
    and @is_reached.size == @is_sink.size
    and every arc in @arcs { arc.to < @is_sink.size }
    and every arcs in @arcs_from { are_below(arcs, @arcs.size) }
    and every edge in @used_edges { 2 * edge + 1 < @arcs.size }
}

pub fn Flow.new(core: Graph) -> Flow {
  proved require core.is_valid()
  claim result.fits(core)

  var arcs = List<Arc>(), arcs_from = List.filled(core.node_count(), List<Size>())
  for edge in core.edges {
    arcs_from[edge.from].push(arcs.size)
    arcs.push(Arc { to: edge.to, spare: edge.rate })
    arcs_from[edge.to].push(arcs.size)
    arcs.push(Arc { to: edge.from, spare: edge.rate })
  }

  Flow {
    arcs,
    arcs_from,
    is_sink: List.filled(core.node_count(), false),
    is_reached: List.filled(core.node_count(), false),
  }
}

pub fn Flow.add_sink(edit self, core: Graph, node: Size) {
  proved require @fits(core), node < core.node_count()
  claim @fits(core)

  @is_sink[node] = true
}

// `width` is about how many routes the flow takes through nodes that aren't chosen. A route whose
// links are usually down counts for less than one. `side` is the source's side of the weakest cut.
pub data Filled { total: F64, width: F64, side: List<Size> }

// Sends as much as possible from a node to the sinks.
pub fn Flow.fill_from(edit self, core: Graph, source: Size) -> Filled {
  proved require @fits(core), source < core.node_count()
  claim @fits(core)

  // Each path fills an arc, and the paths grow longer before one fills the same arc again.
  most_paths = core.node_count().checked_mul(@arcs.size) else Int.max_value()
  var total = 0.0, width = 0.0
  for _ in 0..=most_paths {
    invariant @fits(core)

    Search { path, visits } = take @search(source)

    // Subtracting this leaves an arc with exactly nothing, so rounding can't keep the loop going.
    amount = path.map(arc => @arcs[arc].spare).min()
      else return Filled { total, width, side: visits.map(visit => visit.node) }

    if path.any(arc => not core.is_chosen[@arcs[arc].to]) { width += min(amount, 1.0) }
    total += amount
    for arc in path {
      invariant @fits(core)

      @arcs[arc].spare -= amount
      @arcs[arc ^ 1].spare += amount
      @used_edges.add(arc / 2)
    }
  }

  broken(:flow_fills)
}

// A node that a search reached, by `arc`, from the visit at position `previous`. The source is the
// first visit, and those two mean nothing for it.
data Visit { node: Size, arc: Size, previous: Size }

// `path` is arcs with capacity to spare that lead to the nearest sink, and is empty if none do.
data Search { path: List<Size>, visits: List<Visit> }

spec fn Flow.can_trace(self, visits: [Visit]) -> Bool {
  every at, visit in visits {
    visit.node < @is_sink.size and (at == 0 or (visit.arc < @arcs.size and visit.previous < at))
  }
}

fn Flow.search(edit self, source: Size) -> Search {
  proved require @is_valid(), source < @is_sink.size
  claim @is_valid() and are_below(result.path, @arcs.size)

  var visits: List<Visit> = [Visit { node: source, arc: 0, previous: 0 }]
  var next: Size = 0, has_found_sink = false
  @is_reached[source] = true
  while next < visits.size and not has_found_sink {
    invariant @is_reached.size == @is_sink.size and @can_trace(visits) and visits.size > 0
    invariant visits.size + @is_reached.count(flag => not flag) <= @is_sink.size + 1
    decreases @is_sink.size + 1 - next

    for arc in @arcs_from[visits[next].node] {
      invariant visits.size + @is_reached.count(flag => not flag) <= @is_sink.size + 1

      to = @arcs[arc].to
      if @arcs[arc].spare == 0.0 or @is_reached[to] { continue }
      @is_reached[to] = true
      visits.push(Visit { node: to, arc, previous: next })

      // Stopping at once saves going through all of a hub's arcs for each of its neighbors.
      if @is_sink[to] {
        has_found_sink = true
        break
      }
    }

    next += 1
  }

  var path = List<Size>(), at = if has_found_sink { visits.size - 1 } else { 0 }
  while at > 0 {
    decreases at

    path.push(visits[at].arc)
    at = visits[at].previous
  }

  for visit in visits { @is_reached[visit.node] = false }
  Search { path, visits }
}

// Takes the flow out again, and returns how much of it each edge that was used had carried.
pub fn Flow.drain(edit self, core: Graph) -> List<(Size, F64)> {
  proved require @fits(core)
  claim @fits(core) and every used in result { used.0 < core.edges.size }

  var carried = List<(Size, F64)>()
  for at in replace(edit @used_edges, Set()) {
    carried.push((at, (@arcs[2 * at].spare - @arcs[2 * at + 1].spare).abs() / 2.0))
    @arcs[2 * at].spare = core.edges[at].rate
    @arcs[2 * at + 1].spare = core.edges[at].rate
  }

  carried
}
