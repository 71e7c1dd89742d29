// A slow, plain model that tries every set of failed links, and networks to try it on. It calls
// nothing in the package.
import random
import ../engine/routes { Link }

pub data Network { links: List<Link>, chosen: List<Text> }

pub fn link(from: Str, to: Str, failure_probability: F64) -> Link {
  Link { from, to, failure_probability }
}

// Whether two chosen nodes are apart once these links are removed.
pub fn Network.is_apart_without(self, removed: [Int]) -> Bool {
  var reached: List<Text> = [@chosen[0]], previous_size = 0
  while reached.size > previous_size {
    previous_size = reached.size
    for at, each in @links {
      if removed.has(at) or not (reached.has(each.from) or reached.has(each.to)) { continue }
      reached.push_unique(each.from)
      reached.push_unique(each.to)
    }
  }

  @chosen.any(node => not reached.has(node))
}

// Every set of links whose removal parts the chosen nodes.
pub fn Network.all_cuts(self) -> List<List<Int>> {
  var cuts = List<List<Int>>()
  for bits in 0..1 << @links.size {
    removed = List.filled_by(@links.size, at => at).filter(at => ((bits >> at) & 1) == 1)
    if @is_apart_without(removed) { cuts.push(removed) }
  }

  cuts
}

pub fn Network.is_minimal_cut(self, cut: [Int]) -> Bool {
  @is_apart_without(cut) and cut.all(spare => not @is_apart_without(cut.filter(at => at != spare)))
}

pub fn Network.chance_all_down(self, cut: [Int]) -> F64 {
  var chance = 1.0
  for at in cut { chance *= @links[at].failure_probability }
  chance
}

// The chance that these links are down and all the others are up.
pub fn Network.chance_of_outage(self, down: [Int]) -> F64 {
  var chance = 1.0
  for at, each in @links {
    chance *= if down.has(at) { each.failure_probability } else { 1.0 - each.failure_probability }
  }

  chance
}

pub fn Network.chance_apart(self) -> F64 { @all_cuts().sum(down => @chance_of_outage(down)) }

pub fn is_close(a: F64, b: F64, relative_tolerance: F64 = 1e-11) -> Bool {
  a.is_near(b, relative_tolerance * b.abs())
}

// A small network of any shape, with loops, repeated links and a wide mix of probabilities.
pub fn any_network(seed: u32) -> Network {
  var rng = random.new(seed)
  nodes = rng.between(2, 6)
  odds = [0.0, 1.0, 0.999, 0.9, 0.5, 0.5, 0.1, 0.1, 0.01, 1e-3, 1e-3, 1e-6, 1e-12]
  Network {
    links: List.filled_by(
      rng.between(0, 9),
      _ => link("{rng.below(nodes)}", "{rng.below(nodes)}", odds[rng.below(odds.size)]),
    ),
    chosen: List.filled_by(rng.between(1, 5), _ => "{rng.below(nodes)}"),
  }
}

// The smallest network that series and parallel rules can't simplify.
pub fn bridge(failure_probability: F64) -> Network {
  ends = [("s", "a"), ("s", "b"), ("a", "b"), ("a", "t"), ("b", "t")]
  Network {
    links: ends.map(((from, to)) => link(from, to, failure_probability)),
    chosen: ["s", "t"],
  }
}

// Eight to ten links among five or six nodes, which seldom simplify completely.
pub fn meshed_network(seed: u32) -> Network {
  var rng = random.new(seed), pairs = List<(Int, Int)>()
  nodes = rng.between(5, 6)
  for a in 0..nodes {
    for b in 0..a { pairs.push((a, b)) }
  }

  mixes: List<List<F64>> = [[0.99, 0.7, 0.3], [0.1], [1e-3, 2e-3], [1e-9], [0.5, 1e-2, 1e-4, 1e-8]]
  odds = mixes[rng.below(mixes.size)]
  Network {
    links: rng.sample(pairs, rng.between(8, 10))
      .map(((a, b)) => link("{a}", "{b}", odds[rng.below(odds.size)])),
    chosen: List.filled_by(rng.between(2, nodes), node => "{node}"),
  }
}

// Chosen leaves that are each linked to every spine. The links are listed leaf by leaf.
pub fn fabric(leaves: Size, spines: Size, failure_probability: F64) -> Network {
  Network {
    links: List.filled_by(
      leaves * spines,
      at => link("leaf {at / spines}", "spine {at % spines}", failure_probability),
    ),
    chosen: List.filled_by(leaves, leaf => "leaf {leaf}"),
  }
}
