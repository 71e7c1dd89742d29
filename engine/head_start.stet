// Gives a head start to the links and nodes that have strength to spare.
//
// In a plain order, a sturdy cut is almost never the last thing left if there are flimsy links
// elsewhere, even ones that don't matter. Sampling then misses it, and reports far too little.
//
// So each link's rate is split in two, as if it were two links in parallel. One part races in the
// order, and the other is settled by a coin toss before the race. Any split gives the same odds.
// The racing parts are taken from maximum flows, with rates as capacities, so that every cut keeps
// at least the weakest cut's rate in the race, and nearly everything else is merged at once.
// A node that can fail is split in the same way, and its rate limits the flow through it.
import ./graph { Graph }
import ./rates

// Every kind gives the right odds on average. They differ in which outages they meet often.
pub type Kind =
  // The one that's described above.
  | weakest_cuts
  // No head start at all, except that an edge that never fails is always up early.
  | plain
  // For cuts that only matter by their number. See `Plan.add_for_wide_cuts`.
  | wide_cuts
  // For one stretch of a route that has no junction. See `Plan.add_for_legs`.
  | one_leg

pub data HeadStart {
  kind: Kind,
  // The edges that race, with their rates. A plain one lists none, since they all race in full.
  racing: Map<Size, F64> = Map(),
}

pub spec fn HeadStart.fits(self, core: Graph) -> Bool {
  every at, _ in @racing { at < core.edges.size }
}

pub data Split { racing_rate: F64, chance_up_early: F64 }

// One for each edge.
pub fn HeadStart.splits(self, core: Graph) -> List<Split> {
  proved require @fits(core)
  claim result.size == core.edges.size

  if @kind == :plain {
    return core.edges.map(
      edge => Split.of(edge.rate, if edge.never_fails() { 0.0 } else { edge.rate })
    )
  }

  var splits = core.edges.map(edge => Split.of(edge.rate, 0.0))
  for at, racing_rate in @racing { splits[at] = Split.of(core.edges[at].rate, racing_rate) }
  splits
}

fn Split.of(rate: F64, racing_rate: F64) -> Split {
  Split { racing_rate, chance_up_early: rates.chance_up(rate - racing_rate) }
}
