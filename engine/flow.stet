// Maximum flows, with rates as capacities. Each round fills all of the shortest paths that are left
// (Dinic's method). The library's flows have whole capacities and one sink, and cost the whole
// graph each time.
//
// A node that can fail has a capacity too. So it gets a second node as its exit, with a one-way
// pipe that leads there, and its links become one-way pipes from exit to entrance.
//
// hubs.stet says which arcs a search tries first, and spread.stet measures the routes that it
// finds.
import ./checks { broken }
import ./graph { Edge, Graph, are_below }
import ./hubs { Hubs, first_breadth_bits, last_breadth_bits }
import ./spread { Spread, Stop, are_within }

// `edge` is the one whose rate is its capacity. If that's a link with two pipes, `twin` is the
// other one.
data Pipe { edge: Size, is_one_way: Bool, twin: Size? = none }

// One direction of a pipe.
type Arc { to: Size, spare: F64 }

// A pipe's two arcs are side by side in the list, with the forward one first.
inline fn forward_arc(pipe: Size) -> Int { 2 * pipe }

inline fn is_forward(arc: Size) -> Bool { arc % 2 == 0 }

inline fn opposite(arc: Size) -> Int { arc ^ 1 }

inline fn pipe_of(arc: Size) -> Size { arc / 2 }

pub type Flow {
  pipes: List<Pipe>,
  arcs: List<Arc>,
  // The way back along a one-way pipe is only listed while that pipe is in use. Otherwise every
  // search through a hub would go through all of the pipes that lead into it.
  arcs_from: List<List<Size>>,
  is_sink: List<Bool>,
  hubs: Hubs,
  used_pipes: Set<Size> = Set(),
  // The arc by which the present source first reached each hub.
  arrivals: Map<Size, Size> = Map(),
  // One for each node. They're all blank between rounds.
  marks: List<Mark>,
}

// A node has no distance until a search reaches it, or once it turns out to lead nowhere.
data Mark { distance: Size? = none, arcs_given_up: Size = 0 }

// Whether it has the graph's nodes, and its pipes are for the graph's edges.
pub spec fn Flow.fits(self, core: Graph) -> Bool {
  @is_valid()
    and @is_sink.size >= core.is_chosen.size
    and every pipe in @pipes { pipe.edge < core.edges.size }
    and every pipe in @pipes { (pipe.twin else 0) < @pipes.size }
}

spec fn Flow.is_valid(self) -> Bool {
  @arcs_from.size == @is_sink.size
    and @hubs.fits(@is_sink.size, @arcs.size)
    and @marks.size == @is_sink.size
    and @arcs.size == 2 * @pipes.size
    and every arc in @arcs { arc.to < @is_sink.size }
    and every leaving in @arcs_from { are_below(leaving, @arcs.size) }
    and every pipe in @used_pipes { pipe < @pipes.size }
    and every _, arc in @arrivals { arc < @arcs.size }
}

pub fn Flow.new(core: Graph) -> Flow {
  proved require core.is_valid()
  claim result.fits(core)

  var exits: List<Size> = List.filled_by(core.node_count(), node => node), count = core.node_count()
  for edge in core.edges {
    if edge.is_node() {
      exits[edge.from] = count
      count += 1
    }
  }

  var flow = Flow {
    pipes: [],
    arcs: [],
    arcs_from: List.filled(count, List<Size>()),
    is_sink: List.filled(count, false),
    hubs: Hubs.new(count),
    marks: List.filled(count, Mark {}),
  }

  for at, Edge { from, to, rate } in core.edges {
    pipe = Pipe { edge: at, is_one_way: exits[from] != from or exits[to] != to }
    if from == to {
      flow.add_pipe(pipe, from, exits[from], rate)
    } else if pipe.is_one_way {
      first = flow.pipes.size
      flow.add_pipe(Pipe { ..pipe, twin: first + 1 }, exits[from], to, rate)
      flow.add_pipe(Pipe { ..pipe, twin: first }, exits[to], from, rate)
    } else {
      flow.add_pipe(pipe, from, to, rate)
    }
  }

  for node, exit in exits { flow.hubs.note_links(node, flow.arcs_from[exit].size) }

  flow
}

fn Flow.add_pipe(edit self, pipe: Pipe, from: Size, to: Size, rate: F64) {
  proved require @is_valid(), from < @is_sink.size, to < @is_sink.size
  claim @is_valid() and @pipes == old @pipes + [pipe]

  @pipes.push(pipe)
  @arcs_from[from].push(@arcs.size)
  @arcs.push(Arc { to, spare: rate })
  if not pipe.is_one_way { @arcs_from[to].push(@arcs.size) }
  @arcs.push(Arc { to: from, spare: pipe.capacity_back(rate) })
}

fn Pipe.capacity_back(self, rate: F64) -> F64 {
  if @is_one_way { 0.0 } else { rate }
}

// If the node was the last source, the ways by which it reached the hubs now lead to a sink.
pub fn Flow.add_sink(edit self, core: Graph, node: Size) {
  proved require @fits(core), node < core.node_count()
  claim @fits(core)

  @is_sink[node] = true
  for _, arc in replace(edit @arrivals, Map()) {
    back = @way_back(arc)
    start = @arcs[opposite(back)].to
    @hubs.add_way_to_sink(start, back)
  }
}

// The arc by which a flow could leave a node along the link that this one came in by. It can't go
// backward along a one-way pipe that's empty, so it takes that pipe's twin.
fn Flow.way_back(self, arc: Size) -> Size {
  proved require @arcs.size == 2 * @pipes.size, arc < @arcs.size
  proved require every pipe in @pipes { (pipe.twin else 0) < @pipes.size }
  claim result < @arcs.size

  twin = @pipes[pipe_of(arc)].twin
  if is_forward(arc) and twin is some(pipe) { forward_arc(pipe) } else { opposite(arc) }
}

pub data Filled {
  total: F64 = 0.0,
  // The edges of the weakest cut.
  cut: List<Size> = [],
  spread: Spread = Spread {},
  // An item for each pipe that was used. Those that never fail are left out.
  carried: List<Carried> = [],
}

pub data Carried { edge: Size, amount: F64 }

// Sends as much as possible from a node to the sinks, and then takes it out again. Each route there
// has to be able to fail.
pub fn Flow.measure_from(edit self, core: Graph, source: Size) -> Filled {
  proved require @fits(core), core.is_valid(), source < core.node_count()
  claim @fits(core) and are_below(result.cut, core.edges.size)
  claim are_within(result.spread.legs, core)
  claim every used in result.carried { used.edge < core.edges.size }

  var filled = Filled {}
  for bits in first_breadth_bits..=last_breadth_bits {
    breadth: Size = 1 << bits
    reached = @fill_within(core, source, breadth, edit filled)
    is_full = not reached.any(node => @hubs.is_narrowed(node, @arcs_from[node], breadth))
    cut = if is_full { some(@edges_out_of(reached)) } else { none }
    @unmark(reached)
    if cut is some(edges) {
      return Filled { ..filled, cut: edges, carried: @drain(core) }
    }
  }

  broken(:flow_fills)
}

// Adds as much as fits through `breadth` arcs of each hub. Returns the nodes that it can still
// reach, which are left marked.
fn Flow.fill_within(
  edit self,
  core: Graph,
  source: Size,
  breadth: Size,
  edit filled: Filled,
) -> List<Size> {
  proved require @fits(core), core.is_valid(), source < core.node_count(), breadth > 0
  proved require are_within(filled.spread.legs, core)
  claim @fits(core) and are_below(result, @is_sink.size)
  claim are_within(filled.spread.legs, core)

  // The shortest paths are longer in each round than in the one before.
  for _ in 0..=@is_sink.size {
    invariant @fits(core)

    Search { reached, sink_distance } = take @search(source, breadth)
    length = sink_distance else return reached

    // Each path fills an arc for the rest of the round.
    for _ in 0..@arcs.size {
      path = @next_path(source, length, breadth)
      if path.is_empty() { break }
      amount = @least_spare(path)
      filled.spread.add_route(source, path.map(arc => @stop_after(core, arc)), amount)
      filled.total += amount
      @send(core, path, amount)
    }

    @unmark(reached)
  }

  broken(:flow_fills)
}

fn Flow.least_spare(self, path: [Size]) -> F64 {
  proved require are_below(path, @arcs.size)

  var least = F64.infinity()
  for arc in path { least = min(least, @arcs[arc].spare) }
  least
}

inline fn Flow.stop_after(self, core: Graph, arc: Size) -> Stop {
  proved require @fits(core), core.is_valid(), arc < @arcs.size
  claim result.node < core.node_count()

  // The way to a node's exit is that node's own edge.
  end = @arcs[arc].to
  node = if end < core.node_count() { end } else { core.edges[@pipes[pipe_of(arc)].edge].from }
  Stop { node, is_chosen: core.is_chosen.get(end) == true, ways_on: @arcs_from[end].size }
}

fn Flow.unmark(edit self, nodes: [Size]) {
  proved require are_below(nodes, @marks.size)

  for node in nodes { @marks[node] = Mark {} }
}

// The edges whose pipes lead from these nodes to one that isn't marked.
fn Flow.edges_out_of(self, marked: [Size]) -> List<Size> {
  proved require @is_valid(), are_below(marked, @is_sink.size)
  claim every edge in result {
    any pipe in @pipes { pipe.edge == edge }
  }

  var edges = List<Size>()
  for node in marked {
    for arc in @arcs_from[node] {
      if @marks[@arcs[arc].to].distance is not none { continue }
      pipe = @pipes[pipe_of(arc)]
      if is_forward(arc) or not pipe.is_one_way { edges.push(pipe.edge) }
    }
  }

  edges
}

// Sending the least that any arc has to spare leaves it exactly nothing, whatever the rounding.
fn Flow.send(edit self, core: Graph, path: [Size], amount: F64) {
  proved require @fits(core), are_below(path, @arcs.size)
  claim @fits(core)

  for arc in path {
    @note_use(core, arc)
    @arcs[arc].spare -= amount
    @arcs[opposite(arc)].spare += amount
  }
}

inline fn Flow.note_use(edit self, core: Graph, arc: Size) {
  proved require @fits(core), arc < @arcs.size
  claim @fits(core) and @arcs.size == old @arcs.size

  pipe = pipe_of(arc)
  if @pipes[pipe].is_one_way {
    if not @used_pipes.has(pipe) { @arcs_from[@arcs[arc].to].push(opposite(arc)) }
    @used_pipes.add(pipe)
  } else if @arcs[arc].spare == @arcs[opposite(arc)].spare {
    @used_pipes.add(pipe)  // Its two arcs are alike until it's used.
  }
}

// Whether an edge stands for a hub itself, and not for a link or a smaller node.
pub fn Flow.is_hub_edge(self, core: Graph, at: Size) -> Bool {
  proved require @fits(core), core.is_valid(), at < core.edges.size

  core.edges[at].is_node() and @hubs.has(core.edges[at].from)
}

// Multiplies the capacity of any hubs among these edges, for just the next flow.
pub fn Flow.strengthen_hubs(edit self, core: Graph, edges: [Size], factor: F64) {
  proved require @fits(core), core.is_valid(), are_below(edges, core.edges.size)
  claim @fits(core)

  for at in edges {
    // The only way on from the entrance of a node that can fail is through it.
    if @is_hub_edge(core, at) and @arcs_from[core.edges[at].from].first() is some(arc) {
      @note_use(core, arc)
      @arcs[arc].spare *= factor
    }
  }
}

// The nodes that were marked, and how far it is to the nearest sink, if any can be reached.
data Search { reached: List<Size>, sink_distance: Int? }

// Marks each node with its distance over arcs with capacity to spare, until it comes to a sink.
fn Flow.search(edit self, source: Size, breadth: Size) -> Search {
  proved require @is_valid(), source < @is_sink.size, breadth > 0
  claim @is_valid() and are_below(result.reached, @is_sink.size)

  var reached: List<Size> = [source], next: Size = 0
  var distance: Size = 0, layer_end: Size = 0
  @marks[source].distance = 0
  while next < reached.size {
    invariant @marks.size == @is_sink.size and are_below(reached, @is_sink.size)
    invariant reached.size + @marks.count(mark => mark.distance is none) <= @is_sink.size + 1
    decreases @is_sink.size + 1 - next

    if next == layer_end { (distance, layer_end) = (distance + 1, reached.size) }
    node = reached[next]
    for arc in @hubs.to_try(node, @arcs_from[node], breadth) {
      to = @arcs[arc].to
      if @arcs[arc].spare == 0.0 or @marks[to].distance is not none { continue }

      // Stopping at once saves going through all of a hub's arcs for each of its neighbors.
      if @is_sink[to] { return Search { reached, sink_distance: distance } }
      if @hubs.has(to) { _ = @arrivals.get_or_insert(to, arc) }
      @marks[to].distance = distance
      reached.push(to)
    }

    next += 1
  }

  Search { reached, sink_distance: none }
}

// The next path of this many arcs that leads to a sink, and has capacity to spare. It's empty if
// there are no more. An arc that leads nowhere is never tried again in the same round.
fn Flow.next_path(edit self, source: Size, length: Int, breadth: Size) -> List<Size> {
  proved require @is_valid(), source < @is_sink.size, breadth > 0
  claim @is_valid() and are_below(result, @arcs.size)

  // An arc is followed, backed out of and given up at most once each.
  var path = List<Size>()
  for _ in 0..=3 * @arcs.size {
    invariant @is_valid() and are_below(path, @arcs.size)

    if path.size == length { return path }
    node = if path.last() is some(arc) { @arcs[arc].to } else { source }
    arc = @hubs.to_try(node, @arcs_from[node], breadth).get(@marks[node].arcs_given_up) else {
      if path.pop() is none { return path }
      @marks[node].distance = none
      continue
    }

    to = @arcs[arc].to
    leads_on = if path.size + 1 == length {
      @is_sink[to]
    } else {
      @marks[to].distance == path.size + 1
    }

    if leads_on and @arcs[arc].spare > 0.0 {
      path.push(arc)
    } else {
      @marks[node].arcs_given_up += 1
    }
  }

  broken(:flow_fills)
}

// Takes the flow out again, and returns how much of it each pipe had carried.
fn Flow.drain(edit self, core: Graph) -> List<Carried> {
  proved require @fits(core)
  claim @fits(core) and every used in result { used.edge < core.edges.size }

  var carried = List<Carried>()
  for at in replace(edit @used_pipes, Set()) {
    pipe = @pipes[at]
    edge = core.edges[pipe.edge]
    arc = forward_arc(at)
    (forward, back) = (@arcs[arc].spare, @arcs[opposite(arc)].spare)
    if not edge.never_fails() {
      amount = if pipe.is_one_way { back } else { (forward - back).abs() / 2.0 }
      carried.push(Carried { edge: pipe.edge, amount })
    }

    @arcs[arc].spare = edge.rate
    @arcs[opposite(arc)].spare = pipe.capacity_back(edge.rate)
    if pipe.is_one_way { _ = @arcs_from[@arcs[arc].to].pop() }
  }

  carried
}
