// Turns cuts of the simplified network back into cuts of the original one, and keeps the likeliest.
//
// A cut's rate is the total of its edges' rates, so a lower rate means a likelier cut.
import ./checks { broken }
import ./graph { Graph, are_below }
import ./joining
import ./simplify { Simplified, are_well_made }

// A set of original edges. Sets share their halves, so that a long run of parallel edges isn't
// copied at each step.
type EdgeSet = one(Size) | union(Size, Size)

// `set` is a position in `sets`.
data Candidate { rate: F64, set: Size }

// Some parts that are a cut of the core, and the rate of the likeliest way to cut them all.
data CoreCut { rate: F64, parts: List<Size> }

// Each list of candidates or core cuts has the likeliest first, and at most `limit` items.
pub type Ranking {
  pub readonly limit: Size,
  pub readonly edge_count: Size,
  sets: List<EdgeSet> = [],
  by_part: List<List<Candidate>> = [],
  core_cuts: List<CoreCut> = [],
}

// Whether every position in it refers to something.
pub spec fn Ranking.is_valid(self) -> Bool {
  are_nested(@sets, @edge_count)
    and every candidates in @by_part {
      refer_to(candidates, @sets.size) and (@limit == 0 or candidates.size > 0)
    }
    and every cut in @core_cuts { cut.parts.size > 0 and are_below(cut.parts, @by_part.size) }
}

pub spec fn Ranking.part_count(self) -> Int { @by_part.size }

spec fn are_nested(sets: [EdgeSet], edge_count: Int) -> Bool {
  every at, set in sets {
    match set {
      :one(edge) => edge < edge_count
      :union(a, b) => a < at and b < at
    }
  }
}

spec fn refer_to(candidates: [Candidate], set_count: Int) -> Bool {
  every candidate in candidates { candidate.set < set_count }
}

pub fn Ranking.new(simple: Simplified, limit: Size) -> Ranking {
  proved require are_well_made(simple.parts, simple.edge_count)
  claim result.is_valid() and result.part_count() == simple.parts.size
  claim result.limit == limit and result.edge_count == simple.edge_count

  var ranking = Ranking { limit, edge_count: simple.edge_count }
  for part in simple.parts {
    candidates: List<Candidate> = match part.shape {
      :edge(at) => [Candidate { rate: part.rate, set: ranking.add_set(:one(at)) }]
      :series(a, b) => ranking.either(ranking.by_part[a], ranking.by_part[b])
      :parallel(a, b) => ranking.both(ranking.by_part[a], ranking.by_part[b])
    }

    ranking.by_part.push(candidates)
  }

  ranking
}

// Considers a cut of the core. The same cut has to list its edges in the same order each time.
pub fn Ranking.offer(edit self, simple: Simplified, core_edges: [Size]) {
  proved require @is_valid(), simple.is_valid(), @part_count() == simple.parts.size
  proved require are_below(core_edges, simple.core.edges.size)
  claim @is_valid()

  if core_edges.is_empty() { broken(:minimal_cuts) }
  if @limit == 0 { return }
  parts = core_edges.map(at => simple.core_parts[at])
  cut = CoreCut { rate: parts.sum(part => @by_part[part][0].rate), parts }
  start = @core_cuts.partition_point(known => known.rate < cut.rate)
  end = start + @core_cuts[start..].partition_point(known => known.rate <= cut.rate)
  if end == @limit or @core_cuts[start..end].has(cut) { return }
  @core_cuts.insert(end, cut)
  @core_cuts.truncate(@limit)
}

// The edges of the likeliest cuts, out of those of the required parts and those that were offered.
pub fn Ranking.likeliest(take self, required: [Size]) -> List<List<Size>> {
  proved require @is_valid(), are_below(required, @part_count())
  claim result.size <= old @limit
  claim every edges in result { are_below(edges, old @edge_count) }

  var best = List<Candidate>()
  for part in required { best = @either(best, @by_part[part]) }

  for cut in replace(edit @core_cuts, []) {
    invariant @is_valid() and refer_to(best, @sets.size) and best.size <= @limit

    var ways = copy @by_part[cut.parts[0]]
    for part in cut.parts[1..] { ways = @both(ways, @by_part[part]) }

    best = @either(best, ways)
  }

  // A link that never fails is still a part if one of its ends can fail.
  best.retain(candidate => candidate.rate < F64.infinity())
  best.map(candidate => @edges_of(candidate.set))
}

fn Ranking.add_set(edit self, set: EdgeSet) -> Size {
  @sets.push(set)
  @sets.size - 1
}

// Parts in series are cut by cutting either one.
fn Ranking.either(self, a: [Candidate], b: [Candidate]) -> List<Candidate> {
  proved require refer_to(a, @sets.size), refer_to(b, @sets.size)
  claim refer_to(result, @sets.size) and result.size == min(a.size + b.size, @limit)

  var all = copy a
  all.extend(b)
  all.sort_by(candidate => candidate.rate)
  all.truncate(@limit)
  all
}

// Parts in parallel are cut by cutting both.
fn Ranking.both(edit self, a: [Candidate], b: [Candidate]) -> List<Candidate> {
  proved require @is_valid(), refer_to(a, @sets.size), refer_to(b, @sets.size)
  claim @is_valid() and @sets.size >= old @sets.size and refer_to(result, @sets.size)
  claim if @limit > 0 and a.size > 0 and b.size > 0 { result.size > 0 }

  var pairs = List<(Candidate, Candidate)>()
  for rank, left in a {
    invariant every pair in pairs { pair.0.set < @sets.size and pair.1.set < @sets.size }

    // At least (i + 1) * (j + 1) pairs are as likely as pair (i, j), so the rest can't get in.
    for right in b.first_items(@limit / (rank + 1)) { pairs.push((left, right)) }
  }

  pairs.sort_by(((left, right)) => left.rate + right.rate)
  var candidates = List<Candidate>()
  for (left, right) in pairs.first_items(@limit) {
    set = @add_set(:union(left.set, right.set))
    candidates.push(Candidate { rate: left.rate + right.rate, set })
  }

  candidates
}

// How many sets have to be visited to list this one's edges.
spec fn visits(sets: [EdgeSet], set: Int) -> Int {
  claim result >= 1
  decreases set

  if 0 <= set < sets.size and sets[set] is :union(a, b) and a < set and b < set {
    1 + visits(sets, a) + visits(sets, b)
  } else {
    1
  }
}

fn Ranking.edges_of(self, set: Size) -> List<Size> {
  proved require are_nested(@sets, @edge_count), set < @sets.size
  claim are_below(result, @edge_count)

  var edges = List<Size>(), waiting: List<Size> = [set]
  while waiting.pop() is some(next) {
    invariant are_below(edges, @edge_count) and are_below(waiting, @sets.size)
    decreases waiting.sum(each => visits(@sets, each))

    match @sets[next] {
      :one(at) => edges.push(at)
      :union(a, b) => waiting.extend([a, b])
    }
  }

  edges
}

// Simplifying leaves out the edges that are always down, but a cut has to separate the network as
// it was given. This adds those that are needed for that, and sorts the edges.
pub fn complete(graph: Graph, cut: [Size]) -> List<Size> {
  proved require graph.is_valid(), are_below(cut, graph.edges.size)
  claim are_below(result, graph.edges.size)

  joining.needed(graph, cut, graph.positions_where(edge => edge.is_always_down()))
}
