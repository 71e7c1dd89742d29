// A slow, plain model that tries every set of failed links, and networks to try it on. It calls
// nothing in the package.
import random
import ../engine/routes { Link }

pub data Network { links: List<Link>, chosen: List<Text> }

pub fn link(from: Str, to: Str, failure_probability: F64) -> Link {
  Link { from, to, failure_probability }
}

// Whether two chosen nodes are apart once these links are removed.
pub fn Network.is_apart_without(self, removed: [Int]) -> Bool {
  var reached: List<Text> = [@chosen[0]], previous_size = 0
  while reached.size > previous_size {
    previous_size = reached.size
    for at, each in @links {
      if removed.has(at) or not (reached.has(each.from) or reached.has(each.to)) { continue }
      reached.push_unique(each.from)
      reached.push_unique(each.to)
    }
  }

  @chosen.any(node => not reached.has(node))
}

// Every set of links whose removal parts the chosen nodes.
pub fn Network.all_cuts(self) -> List<List<Int>> {
  var cuts = List<List<Int>>()
  for bits in 0..1 << @links.size {
    removed = List.filled_by(@links.size, at => at).filter(at => ((bits >> at) & 1) == 1)
    if @is_apart_without(removed) { cuts.push(removed) }
  }

  cuts
}

pub fn Network.is_minimal_cut(self, cut: [Int]) -> Bool {
  @is_apart_without(cut) and cut.all(spare => not @is_apart_without(cut.filter(at => at != spare)))
}

pub fn Network.chance_all_down(self, cut: [Int]) -> F64 {
  var chance = 1.0
  for at in cut { chance *= @links[at].failure_probability }
  chance
}

// The chance that these links are down and all the others are up.
pub fn Network.chance_of_outage(self, down: [Int]) -> F64 {
  var chance = 1.0
  for at, each in @links {
    chance *= if down.has(at) { each.failure_probability } else { 1.0 - each.failure_probability }
  }

  chance
}

pub fn Network.chance_apart(self) -> F64 { @all_cuts().sum(down => @chance_of_outage(down)) }

pub fn is_close(a: F64, b: F64, relative_tolerance: F64 = 1e-11) -> Bool {
  a.is_near(b, relative_tolerance * b.abs())
}

// A small network of any shape, with loops, repeated links and a wide mix of probabilities.
pub fn any_network(seed: u32) -> Network {
  var rng = random.new(seed)
  nodes = rng.between(2, 6)
  odds = [0.0, 1.0, 0.999, 0.9, 0.5, 0.5, 0.1, 0.1, 0.01, 1e-3, 1e-3, 1e-6, 1e-12]
  Network {
    links: List.filled_by(
      rng.between(0, 9),
      _ => link("{rng.below(nodes)}", "{rng.below(nodes)}", odds[rng.below(odds.size)]),
    ),
    chosen: List.filled_by(rng.between(1, 5), _ => "{rng.below(nodes)}"),
  }
}

// The smallest network that series and parallel rules can't simplify.
pub fn bridge(failure_probability: F64) -> Network {
  ends = [("s", "a"), ("s", "b"), ("a", "b"), ("a", "t"), ("b", "t")]
  Network {
    links: ends.map(((from, to)) => link(from, to, failure_probability)),
    chosen: ["s", "t"],
  }
}

// Eight to ten links among five or six nodes, which seldom simplify completely.
pub fn meshed_network(seed: u32) -> Network {
  var rng = random.new(seed), pairs = List<(Int, Int)>()
  nodes = rng.between(5, 6)
  for a in 0..nodes {
    for b in 0..a { pairs.push((a, b)) }
  }

  mixes: List<List<F64>> = [[0.99, 0.7, 0.3], [0.1], [1e-3, 2e-3], [1e-9], [0.5, 1e-2, 1e-4, 1e-8]]
  odds = mixes[rng.below(mixes.size)]
  Network {
    links: rng.sample(pairs, rng.between(8, 10))
      .map(((a, b)) => link("{a}", "{b}", odds[rng.below(odds.size)])),
    chosen: List.filled_by(rng.between(2, nodes), node => "{node}"),
  }
}

// Chosen leaves that are each linked to every spine. The links are listed leaf by leaf.
pub fn fabric(leaves: Size, spines: Size, failure_probability: F64) -> Network {
  Network {
    links: List.filled_by(
      leaves * spines,
      at => link("leaf {at / spines}", "spine {at % spines}", failure_probability),
    ),
    chosen: List.filled_by(leaves, leaf => "leaf {leaf}"),
  }
}

// Two rows of nodes between s and t, joined in a zigzag. As q falls, only the weakest cuts count,
// and their number is a Lucas number, which is about the golden ratio to the power of 2 * size.
pub fn zigzag(size: Int, q: F64) -> Network {
  var links = List<Link>()
  for at in 0..size {
    links.append([
      link("s", "a{at}", q * q),
      link("a{at}", "b{at}", q),
      link("a{at}", "b{(at + 1) % size}", q),
      link("b{at}", "t", q * q),
    ])
  }

  Network { links, chosen: ["s", "t"] }
}

// A grid, with s linked to all of its left side and t to all of its right.
pub fn strip(rows: Int, columns: Int, along: F64, across: F64) -> Network {
  var links = List<Link>()
  for column in 0..=columns {
    for row in 0..rows {
      left = if column == 0 { "s" } else { "{row},{column - 1}" }
      if column == columns {
        links.push(link(left, "t", along))
        continue
      }

      links.push(link(left, "{row},{column}", along))
      if row > 0 {
        links.push(link("{row - 1},{column}", "{row},{column}", across))
      }
    }
  }

  Network { links, chosen: ["s", "t"] }
}

// The exact odds, by taking the links in turn and keeping the chance of each way to group the nodes
// that still matter. A node's label is the first node of its group, or none once it's done with.
pub fn chance_apart_by_sweep(network: Network) -> F64 {
  var names = Set.of(network.chosen).keys()
  chosen_count = names.size
  for each in network.links {
    names.push_unique(each.from)
    names.push_unique(each.to)
  }

  var chances = Map<List<Int?>, F64>()
  chances[List.filled_by(names.size, node => some(node))] = 1.0
  for at, next in network.links {
    (from, to) = (names.find(next.from) else 0, names.find(next.to) else 0)
    matters = names.map(
      name => network.chosen.has(name)
        or network.links[at + 1..].any(later => later.from == name or later.to == name)
    )
    for labels, chance in replace(edit chances, Map()) {
      joined = labels.map(label => if label == labels[from] { labels[to] } else { label })
      chances.get_or_insert(relabeled(labels, matters), 0.0) += chance * next.failure_probability
      chances.get_or_insert(relabeled(joined, matters), 0.0) += chance
        * (1.0 - next.failure_probability)
    }
  }

  var total = 0.0
  for labels, chance in chances {
    if labels[..chosen_count].any(label => label != labels[0]) { total += chance }
  }

  total
}

fn relabeled(labels: [Int?], matters: [Bool]) -> List<Int?> {
  kept = List.filled_by(labels.size, node => if matters[node] { labels[node] } else { none })
  kept.map(label => if label is none { none } else { kept.find(label) })
}
