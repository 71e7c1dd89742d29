// Gives a head start to the links that have strength to spare.
//
// In a plain order, a sturdy cut is almost never the last thing left if there are flimsy links
// elsewhere, even ones that don't matter. Sampling then misses it, and reports far too little.
//
// So each link's rate is split in two, as if it were two links in parallel. One part races in the
// order, and the other is settled by a coin toss before the race. Any split gives the same odds.
// The racing parts are taken from maximum flows, with rates as capacities, so that every cut keeps
// at least the weakest cut's rate in the race, and nearly everything else is merged at once.
import random
import ./graph { Graph }
import ./rates

pub data Split { racing_rate: F64, chance_up_early: F64 }

pub data HeadStart {
  // One for each edge.
  splits: List<Split>,
  // The total rate of the weakest cut.
  weakest_rate: F64,
}

pub fn HeadStart.of(core: Graph, edit rng: random.Rng) -> HeadStart {
  // Every cut parts some chosen node from all those before it. In a random order, one of those is
  // usually near, so most of the searches are short.
  var chosen = List.filled_by(core.node_count(), node => node).filter(node => core.is_chosen[node])
  rng.shuffle(edit chosen)

  // An edge's load is the largest fraction of a flow that it has carried.
  var flow = Flow.new(core)
  var loads = List.filled(core.edges.size, 0.0)
  var weakest_rate = F64.infinity()
  for turn in 1..chosen.size {
    flow.is_sink[chosen[turn - 1]] = true
    total = flow.fill_from(chosen[turn])
    weakest_rate = min(weakest_rate, total)
    for (at, carried) in flow.drain(core) { loads[at] = max(loads[at], carried / total) }
  }

  splits = List.filled_by(core.edges.size, at => {
    rate = core.edges[at].rate
    racing_rate = min(rate, loads[at] * weakest_rate)
    Split { racing_rate, chance_up_early: rates.chance_up(rate - racing_rate) }
  })

  HeadStart { splits, weakest_rate }
}

// One direction of an edge. Edge i has arcs 2i and 2i + 1, so `arc ^ 1` is the way back.
type Arc { to: Size, spare: F64 }

// Maximum flows by shortest augmenting paths (Edmonds and Karp). The library's flows have whole
// capacities and one sink, and cost the whole graph each time.
type Flow {
  arcs: List<Arc>,
  arcs_from: List<List<Size>>,
  is_sink: List<Bool>,
  used_edges: Set<Size> = Set(),
  // The arc by which the current search reached each node. They're all none between searches.
  reached_by: List<Size?>,
}

fn Flow.new(core: Graph) -> Flow {
  var arcs = List<Arc>(), arcs_from = List.filled(core.node_count(), List<Size>())
  for edge in core.edges {
    for (from, to) in [(edge.from, edge.to), (edge.to, edge.from)] {
      arcs_from[from].push(arcs.size)
      arcs.push(Arc { to, spare: edge.rate })
    }
  }

  Flow {
    arcs,
    arcs_from,
    is_sink: List.filled(core.node_count(), false),
    reached_by: List.filled(core.node_count(), none),
  }
}

// Sends as much as possible from a node to the sinks, and returns how much that is.
fn Flow.fill_from(edit self, source: Size) -> F64 {
  var total = 0.0
  loop {
    path = @shortest_path(source)

    // Subtracting this leaves an arc with exactly nothing, so rounding can't keep the loop going.
    amount = path.map(arc => @arcs[arc].spare).min() else return total
    for arc in path {
      @arcs[arc].spare -= amount
      @arcs[arc ^ 1].spare += amount
      @used_edges.add(arc / 2)
    }

    total += amount
  }
}

// Arcs with capacity to spare that lead to the nearest sink. It's empty if there's no such path.
fn Flow.shortest_path(edit self, source: Size) -> List<Size> {
  var reached: List<Size> = [source], next = 0, sink: Size? = none
  while next < reached.size and sink is none {
    for arc in @arcs_from[reached[next]] {
      to = @arcs[arc].to
      if @arcs[arc].spare == 0.0 or to == source or @reached_by[to] is not none { continue }
      @reached_by[to] = arc
      reached.push(to)

      // Stopping at once saves going through all of a hub's arcs for each of its neighbors.
      if @is_sink[to] {
        sink = to
        break
      }
    }

    next += 1
  }

  var path = List<Size>(), node = sink else source
  while @reached_by[node] is some(arc) {
    path.push(arc)
    node = @arcs[arc ^ 1].to
  }

  for each in reached { @reached_by[each] = none }
  path
}

// Takes the flow out again, and returns how much of it each edge that was used had carried.
fn Flow.drain(edit self, core: Graph) -> List<(Size, F64)> {
  replace(edit @used_edges, Set()).map(at => {
    carried = (@arcs[2 * at].spare - @arcs[2 * at + 1].spare).abs() / 2.0
    @arcs[2 * at].spare = core.edges[at].rate
    @arcs[2 * at + 1].spare = core.edges[at].rate
    (at, carried)
  })
}
