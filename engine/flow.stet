// Maximum flows, with rates as capacities. Each round fills all of the shortest paths that are left
// (Dinic's method). The library's flows have whole capacities and one sink, and cost the whole
// graph each time.
import ./checks { broken }
import ./graph { Graph, are_below }

// One direction of an edge. Edge i has arcs 2i and 2i + 1, so `arc ^ 1` is the way back.
type Arc { to: Size, spare: F64 }

pub type Flow {
  arcs: List<Arc>,
  arcs_from: List<List<Size>>,
  is_sink: List<Bool>,
  used_edges: Set<Size> = Set(),
  // One for each node. They're all blank between rounds.
  marks: List<Mark>,
}

// A node has no distance until a search reaches it, or once it turns out to lead nowhere.
data Mark { distance: Size? = none, arcs_given_up: Size = 0 }

// Whether its nodes and arcs are those of the graph, by their numbers.
pub spec fn Flow.fits(self, core: Graph) -> Bool {
  @is_valid() and @is_sink.size == core.is_chosen.size and @arcs.size == 2 * core.edges.size
}

spec fn Flow.is_valid(self) -> Bool {
  @arcs_from.size == @is_sink.size
    and @marks.size == @is_sink.size
    and every arc in @arcs { arc.to < @is_sink.size }
    and every arcs in @arcs_from { are_below(arcs, @arcs.size) }
    and every edge in @used_edges { 2 * edge + 1 < @arcs.size }
}

pub fn Flow.new(core: Graph) -> Flow {
  proved require core.is_valid()
  claim result.fits(core)

  var arcs = List<Arc>(), arcs_from = List.filled(core.node_count(), List<Size>())
  for edge in core.edges {
    arcs_from[edge.from].push(arcs.size)
    arcs.push(Arc { to: edge.to, spare: edge.rate })
    arcs_from[edge.to].push(arcs.size)
    arcs.push(Arc { to: edge.from, spare: edge.rate })
  }

  Flow {
    arcs,
    arcs_from,
    is_sink: List.filled(core.node_count(), false),
    marks: List.filled(core.node_count(), Mark {}),
  }
}

pub fn Flow.add_sink(edit self, core: Graph, node: Size) {
  proved require @fits(core), node < core.node_count()
  claim @fits(core)

  @is_sink[node] = true
}

// `width` is about how many routes the flow takes through nodes that aren't chosen. A route whose
// links are usually down counts for less than one. `side` is the source's side of the weakest cut.
pub data Filled { total: F64, width: F64, side: List<Size> }

// Sends as much as possible from a node to the sinks.
pub fn Flow.fill_from(edit self, core: Graph, source: Size) -> Filled {
  proved require @fits(core), source < core.node_count()
  claim @fits(core)

  // The shortest paths are longer in each round than in the one before.
  var total = 0.0, width = 0.0
  for _ in 0..=core.node_count() {
    invariant @fits(core)

    Search { reached, sink_distance } = take @search(source)
    if sink_distance is some(length) {
      // Each path fills an arc for the rest of the round.
      for _ in 0..@arcs.size {
        invariant @fits(core)

        path = @next_path(source, length)
        amount = path.map(arc => @arcs[arc].spare).min() else break
        if path.any(arc => not core.is_chosen[@arcs[arc].to]) { width += min(amount, 1.0) }
        total += amount
        @send(core, path, amount)
      }
    }

    for node in reached { @marks[node] = Mark {} }
    if sink_distance is none { return Filled { total, width, side: reached } }
  }

  broken(:flow_fills)
}

// Sending the least that any arc has to spare leaves it exactly nothing, whatever the rounding.
fn Flow.send(edit self, core: Graph, path: [Size], amount: F64) {
  proved require @fits(core), are_below(path, @arcs.size)
  claim @fits(core)

  for arc in path {
    // An edge's two arcs are alike until it's used.
    if @arcs[arc].spare == @arcs[arc ^ 1].spare { @used_edges.add(arc / 2) }
    @arcs[arc].spare -= amount
    @arcs[arc ^ 1].spare += amount
  }
}

// The nodes that were marked, and how far it is to the nearest sink, if any can be reached.
data Search { reached: List<Size>, sink_distance: Int? }

// Marks each node with its distance over arcs with capacity to spare, until it comes to a sink.
fn Flow.search(edit self, source: Size) -> Search {
  proved require @is_valid(), source < @is_sink.size
  claim @is_valid() and are_below(result.reached, @is_sink.size)

  var reached: List<Size> = [source], next: Size = 0
  var distance: Size = 0, layer_end: Size = 0
  @marks[source].distance = 0
  while next < reached.size {
    invariant @marks.size == @is_sink.size and are_below(reached, @is_sink.size)
    invariant reached.size + @marks.count(mark => mark.distance is none) <= @is_sink.size + 1
    invariant distance <= next
    decreases @is_sink.size + 1 - next

    if next == layer_end { (distance, layer_end) = (distance + 1, reached.size) }
    for arc in @arcs_from[reached[next]] {
      invariant reached.size + @marks.count(mark => mark.distance is none) <= @is_sink.size + 1

      to = @arcs[arc].to
      if @arcs[arc].spare == 0.0 or @marks[to].distance is not none { continue }

      // Stopping at once saves going through all of a hub's arcs for each of its neighbors.
      if @is_sink[to] { return Search { reached, sink_distance: distance } }
      @marks[to].distance = distance
      reached.push(to)
    }

    next += 1
  }

  Search { reached, sink_distance: none }
}

// The next path of this many arcs that leads to a sink, and has capacity to spare. It's empty if
// there are no more. An arc that leads nowhere is never tried again in the same round.
fn Flow.next_path(edit self, source: Size, length: Int) -> List<Size> {
  proved require @is_valid(), source < @is_sink.size
  claim @is_valid() and are_below(result, @arcs.size)

  // An arc is followed, backed out of and given up at most once each.
  var path = List<Size>()
  for _ in 0..=3 * @arcs.size {
    invariant @is_valid() and are_below(path, @arcs.size)

    if path.size == length { return path }
    node = if path.last() is some(arc) { @arcs[arc].to } else { source }
    arc = @arcs_from[node].get(@marks[node].arcs_given_up) else {
      if path.pop() is none { return path }
      @marks[node].distance = none
      continue
    }

    to = @arcs[arc].to
    leads_on = if path.size + 1 == length {
      @is_sink[to]
    } else {
      @marks[to].distance == path.size + 1
    }

    if leads_on and @arcs[arc].spare > 0.0 {
      path.push(arc)
    } else {
      @marks[node].arcs_given_up += 1
    }
  }

  broken(:flow_fills)
}

// Takes the flow out again, and returns how much of it each edge that was used had carried.
pub fn Flow.drain(edit self, core: Graph) -> List<(Size, F64)> {
  proved require @fits(core)
  claim @fits(core) and every used in result { used.0 < core.edges.size }

  var carried = List<(Size, F64)>()
  for at in replace(edit @used_edges, Set()) {
    carried.push((at, (@arcs[2 * at].spare - @arcs[2 * at + 1].spare).abs() / 2.0))
    @arcs[2 * at].spare = core.edges[at].rate
    @arcs[2 * at + 1].spare = core.edges[at].rate
  }

  carried
}
