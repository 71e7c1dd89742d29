// Turns cuts of the simplified network back into cuts of the original one, and keeps the likeliest.
//
// A cut's rate is the total of its edges' rates, so a lower rate means a likelier cut.
import ./graph { Graph }
import ./groups { Groups }
import ./simplify { Simplified }

// A set of original edges. Sets share their halves, so that a long run of parallel edges isn't
// copied at each step.
type EdgeSet = one(Size) | union(Size, Size)

// `set` is a position in `sets`.
data Candidate { rate: F64, set: Size }

// Some parts that are a cut of the core, and the rate of the likeliest way to cut them all.
data CoreCut { rate: F64, parts: List<Size> }

// Each list of candidates or core cuts has the likeliest first, and at most `limit` items.
pub type Ranking {
  pub readonly limit: Size,
  sets: List<EdgeSet> = [],
  by_part: List<List<Candidate>> = [],
  core_cuts: List<CoreCut> = [],
}

pub fn Ranking.new(simple: Simplified, limit: Size) -> Ranking {
  claim result.limit == limit

  var ranking = Ranking { limit }
  for part in simple.parts {
    candidates: List<Candidate> = match part.shape {
      :edge(at) => [Candidate { rate: part.rate, set: ranking.add_set(:one(at)) }]
      :series(a, b) => ranking.either(ranking.by_part[a], ranking.by_part[b])
      :parallel(a, b) => ranking.both(ranking.by_part[a], ranking.by_part[b])
    }

    ranking.by_part.push(candidates)
  }

  ranking
}

// Considers a cut of the core. The same cut has to list its parts in the same order each time.
pub fn Ranking.offer(edit self, take parts: List<Size>) {
  if @limit == 0 { return }
  cut = CoreCut { rate: parts.sum(part => @by_part[part][0].rate), parts }
  start = @core_cuts.partition_point(known => known.rate < cut.rate)
  end = @core_cuts.partition_point(known => known.rate <= cut.rate)
  if end == @limit or @core_cuts[start..end].has(cut) { return }
  @core_cuts.insert(end, cut)
  @core_cuts.truncate(@limit)
}

// The edges of the likeliest cuts, out of those of the required parts and those that were offered.
pub fn Ranking.likeliest(take self, required: [Size]) -> List<List<Size>> {
  claim result.size <= old @limit

  var best = List<Candidate>()
  for part in required { best = @either(best, @by_part[part]) }
  for cut in replace(edit @core_cuts, []) {
    var ways = copy @by_part[cut.parts[0]]
    for part in cut.parts[1..] { ways = @both(ways, @by_part[part]) }
    best = @either(best, ways)
  }

  best.map(candidate => @edges_of(candidate.set))
}

fn Ranking.add_set(edit self, set: EdgeSet) -> Size {
  @sets.push(set)
  @sets.size - 1
}

// Parts in series are cut by cutting either one.
fn Ranking.either(self, a: [Candidate], b: [Candidate]) -> List<Candidate> {
  var all = copy a
  all.extend(b)
  all.sort_by(candidate => candidate.rate)
  all.truncate(@limit)
  all
}

// Parts in parallel are cut by cutting both.
fn Ranking.both(edit self, a: [Candidate], b: [Candidate]) -> List<Candidate> {
  var pairs = List<(Candidate, Candidate)>()
  for rank, left in a {
    // At least (i + 1) * (j + 1) pairs are as likely as pair (i, j), so the rest can't get in.
    for right in b.first_items(@limit / (rank + 1)) { pairs.push((left, right)) }
  }

  pairs.sort_by(((left, right)) => left.rate + right.rate)
  pairs.first_items(@limit).map(((left, right)) => Candidate {
    rate: left.rate + right.rate,
    set: @add_set(:union(left.set, right.set)),
  })
}

fn Ranking.edges_of(self, set: Size) -> List<Size> {
  var edges = List<Size>(), waiting: List<Size> = [set]
  while waiting.pop() is some(next) {
    match @sets[next] {
      :one(at) => edges.push(at)
      :union(a, b) => waiting.extend([a, b])
    }
  }

  edges
}

// Simplifying leaves out the edges that are always down, but a cut has to separate the network as
// it was given. This adds those that are needed for that, and sorts the edges.
pub fn complete(graph: Graph, cut: [Size]) -> List<Int> {
  var is_cut = List.filled(graph.edges.size, false)
  for at in cut { is_cut[at] = true }

  var groups = Groups.without_anchors(graph.is_chosen)
  for at, edge in graph.edges {
    if not is_cut[at] and not edge.is_always_down() { groups.join(edge.from, edge.to) }
  }

  var edges = List<Int>()
  for at, edge in graph.edges {
    if is_cut[at] or (edge.is_always_down() and not groups.join_unless_final(edge.from, edge.to)) {
      edges.push(at)
    }
  }

  edges
}
