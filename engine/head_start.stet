// Gives a head start to the links and nodes that have strength to spare.
//
// In a plain order, a sturdy cut is almost never the last thing left if there are flimsy links
// elsewhere, even ones that don't matter. Sampling then misses it, and reports far too little.
//
// So each link's rate is split in two, as if it were two links in parallel. One part races in the
// order, and the other is settled by a coin toss before the race. Any split gives the same odds.
// The racing parts are taken from maximum flows, with rates as capacities, so that every cut keeps
// at least the weakest cut's rate in the race, and nearly everything else is merged at once.
// A node that can fail is split in the same way, and its rate limits the flow through it.
import ./graph { Graph }
import ./rates

pub data Split { racing_rate: F64, chance_up_early: F64 }

// No head start at all, except that an edge that never fails is always up early.
pub fn plain_splits(core: Graph) -> List<Split> {
  claim result.size == core.edges.size

  core.edges.map(edge => Split.of(edge.rate, if edge.never_fails() { 0.0 } else { edge.rate }))
}

pub fn Split.of(rate: F64, racing_rate: F64) -> Split {
  Split { racing_rate, chance_up_early: rates.chance_up(rate - racing_rate) }
}
