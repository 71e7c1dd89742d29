// Maximum flows by shortest augmenting paths (Edmonds and Karp), with rates as capacities. The
// library's flows have whole capacities and one sink, and cost the whole graph each time.
import ./graph { Graph }

// One direction of an edge. Edge i has arcs 2i and 2i + 1, so `arc ^ 1` is the way back.
type Arc { to: Size, spare: F64 }

pub type Flow {
  arcs: List<Arc>,
  arcs_from: List<List<Size>>,
  is_sink: List<Bool>,
  used_edges: Set<Size> = Set(),
  // The arc by which the current search reached each node. They're all none between searches.
  reached_by: List<Size?>,
}

pub fn Flow.new(core: Graph) -> Flow {
  var arcs = List<Arc>(), arcs_from = List.filled(core.node_count(), List<Size>())
  for edge in core.edges {
    for (from, to) in [(edge.from, edge.to), (edge.to, edge.from)] {
      arcs_from[from].push(arcs.size)
      arcs.push(Arc { to, spare: edge.rate })
    }
  }

  Flow {
    arcs,
    arcs_from,
    is_sink: List.filled(core.node_count(), false),
    reached_by: List.filled(core.node_count(), none),
  }
}

pub fn Flow.add_sink(edit self, node: Size) { @is_sink[node] = true }

// `width` is about how many routes the flow takes through nodes that aren't chosen. A route whose
// links are usually down counts for less than one. `side` is the source's side of the weakest cut.
pub data Filled { total: F64, width: F64, side: List<Size> }

// Sends as much as possible from a node to the sinks.
pub fn Flow.fill_from(edit self, core: Graph, source: Size) -> Filled {
  var total = 0.0, width = 0.0
  loop {
    Search { path, reached } = take @search(source)

    // Subtracting this leaves an arc with exactly nothing, so rounding can't keep the loop going.
    amount = path.map(arc => @arcs[arc].spare).min()
      else return Filled { total, width, side: reached }
    for arc in path {
      @arcs[arc].spare -= amount
      @arcs[arc ^ 1].spare += amount
      @used_edges.add(arc / 2)
    }

    total += amount
    if path.any(arc => not core.is_chosen[@arcs[arc].to]) { width += min(amount, 1.0) }
  }
}

// `path` is arcs with capacity to spare that lead to the nearest sink, and is empty if none do.
data Search { path: List<Size>, reached: List<Size> }

fn Flow.search(edit self, source: Size) -> Search {
  var reached: List<Size> = [source], next = 0, sink: Size? = none
  while next < reached.size and sink is none {
    for arc in @arcs_from[reached[next]] {
      to = @arcs[arc].to
      if @arcs[arc].spare == 0.0 or to == source or @reached_by[to] is not none { continue }
      @reached_by[to] = arc
      reached.push(to)

      // Stopping at once saves going through all of a hub's arcs for each of its neighbors.
      if @is_sink[to] {
        sink = to
        break
      }
    }

    next += 1
  }

  var path = List<Size>(), node = sink else source
  while @reached_by[node] is some(arc) {
    path.push(arc)
    node = @arcs[arc ^ 1].to
  }

  for each in reached { @reached_by[each] = none }
  Search { path, reached }
}

// Takes the flow out again, and returns how much of it each edge that was used had carried.
pub fn Flow.drain(edit self, core: Graph) -> List<(Size, F64)> {
  replace(edit @used_edges, Set()).map(at => {
    carried = (@arcs[2 * at].spare - @arcs[2 * at + 1].spare).abs() / 2.0
    @arcs[2 * at].spare = core.edges[at].rate
    @arcs[2 * at + 1].spare = core.edges[at].rate
    (at, carried)
  })
}
