// A slow, plain model that tries every set of failed links and nodes, and networks to try it on. It
// calls nothing in the package.
import random
import ../engine/routes { Link, Node }

// A position counts through the links, and then on through the nodes.
pub data Network { links: List<Link>, chosen: List<Text>, nodes: List<Node> = [] }

pub fn link(from: Str, to: Str, failure_probability: F64) -> Link {
  Link { from, to, failure_probability }
}

pub fn node(name: Str, failure_probability: F64) -> Node { Node { name, failure_probability } }

// The failure probability at each position.
pub fn Network.chances(self) -> List<F64> {
  @links.map(each => each.failure_probability) + @nodes.map(each => each.failure_probability)
}

pub fn Network.positions(self) -> List<Int> { List.filled_by(@links.size + @nodes.size, at => at) }

// Whether two different chosen nodes have no working route once these links and nodes are removed.
pub fn Network.is_apart_without(self, removed: [Int]) -> Bool {
  down = removed.filter(at => at >= @links.size).map(at => @nodes[at - @links.size].name)
  var reached: List<Text> = [@chosen[0]], previous_size = 0
  while reached.size > previous_size {
    previous_size = reached.size
    for at, each in @links {
      if removed.has(at) or not (reached.has(each.from) or reached.has(each.to)) { continue }
      if down.has(each.from) or down.has(each.to) { continue }
      reached.push_unique(each.from)
      reached.push_unique(each.to)
    }
  }

  @chosen.any(name => not reached.has(name))
}

// Every set of links and nodes whose removal parts the chosen nodes.
pub fn Network.all_cuts(self) -> List<List<Int>> {
  var cuts = List<List<Int>>()
  positions = @positions()
  for bits in 0..1 << positions.size {
    removed = positions.filter(at => ((bits >> at) & 1) == 1)
    if @is_apart_without(removed) { cuts.push(removed) }
  }

  cuts
}

pub fn Network.is_minimal_cut(self, cut: [Int]) -> Bool {
  @is_apart_without(cut) and cut.all(spare => not @is_apart_without(cut.filter(at => at != spare)))
}

pub fn Network.chance_all_down(self, cut: [Int]) -> F64 {
  chances = @chances()
  var chance = 1.0
  for at in cut { chance *= chances[at] }
  chance
}

// The chance that these links and nodes are down and all the others are up.
pub fn Network.chance_of_outage(self, down: [Int]) -> F64 {
  var chance = 1.0
  for at, each in @chances() {
    chance *= if down.has(at) { each } else { 1.0 - each }
  }

  chance
}

pub fn Network.chance_apart(self) -> F64 { @all_cuts().sum(down => @chance_of_outage(down)) }

// The positions of a link's two entries, if links may be listed from both ends.
pub data Pair { earlier: Size, later: Size }

pub fn Network.pairs(self) -> List<Pair> {
  var pairs = List<Pair>()
  for later, entry in @links {
    for earlier, other in @links[..later] {
      is_free = pairs.all(pair => pair.earlier != earlier and pair.later != earlier)
      is_reversed = other.from == entry.to and other.to == entry.from and other.from != entry.from
      if is_free and is_reversed and other.failure_probability == entry.failure_probability {
        pairs.push(Pair { earlier, later })
        break
      }
    }
  }

  pairs
}

pub fn is_close(a: F64, b: F64, relative_tolerance: F64 = 1e-11) -> Bool {
  a.is_near(b, relative_tolerance * b.abs())
}

// A small network of any shape, with loops, repeated links and a wide mix of probabilities.
pub fn any_network(seed: u32) -> Network {
  var rng = random.new(seed)
  nodes = rng.between(2, 6)
  odds = [0.0, 1.0, 0.999, 0.9, 0.5, 0.5, 0.1, 0.1, 0.01, 1e-3, 1e-3, 1e-6, 1e-12]
  Network {
    links: List.filled_by(
      rng.between(0, 9),
      _ => link("{rng.below(nodes)}", "{rng.below(nodes)}", odds[rng.below(odds.size)]),
    ),
    chosen: List.filled_by(rng.between(1, 5), _ => "{rng.below(nodes)}"),
  }
}

// The chosen nodes, and then the links' other ends.
pub fn Network.names(self) -> List<Text> {
  Set.of(@chosen + @links.flat_map(each => [each.from, each.to])).keys()
}

// The same network, with each node that isn't chosen listed at this probability.
pub fn Network.with_others_at(self, failure_probability: F64) -> Network {
  others = @names().filter(name => not @chosen.has(name))
  Network { ..self, nodes: others.map(name => node(name, failure_probability)) }
}

// The same network, with up to `most` of its nodes listed, each at one of these probabilities.
pub fn Network.with_any_nodes(self, most: Size, odds: [F64], seed: u32) -> Network {
  var rng = random.stream(seed, 1)
  names = @names()
  listed = rng.sample(names, min(rng.between(1, most), names.size))
  Network { ..self, nodes: listed.map(name => node(name, odds[rng.below(odds.size)])) }
}

// Like `any_network`, with nodes that can fail. More of its links never do.
pub fn any_network_with_nodes(seed: u32) -> Network {
  var network = any_network(seed), rng = random.stream(seed, 2)
  for edit each in network.links {
    if rng.chance(0.2) { each.failure_probability = 0.0 }
  }

  network.with_any_nodes(4, [0.0, 1.0, 0.9, 0.5, 0.1, 0.1, 0.01, 1e-3, 1e-6, 1e-12], seed)
}

// The same network, with copies of its entries put in anywhere. Most are reversed, and a few have
// another probability.
pub fn Network.with_repeats(self, seed: u32) -> Network {
  var rng = random.stream(seed, 3), links = copy @links
  for _ in 0..rng.between(0, 2 * @links.size) {
    var entry = copy links[rng.below(links.size)]
    if rng.chance(0.8) { swap(edit entry.from, edit entry.to) }
    if rng.chance(0.1) { entry.failure_probability *= 0.5 }
    links.insert(rng.between(0, links.size), entry)
  }

  Network { ..self, links }
}

// The smallest network that series and parallel rules can't simplify.
pub fn bridge(failure_probability: F64) -> Network {
  ends = [("s", "a"), ("s", "b"), ("a", "b"), ("a", "t"), ("b", "t")]
  Network {
    links: ends.map(((from, to)) => link(from, to, failure_probability)),
    chosen: ["s", "t"],
  }
}

// Eight to ten links among five or six nodes, which seldom simplify completely.
pub fn meshed_network(seed: u32) -> Network {
  var rng = random.new(seed), pairs = List<(Int, Int)>()
  nodes = rng.between(5, 6)
  for a in 0..nodes {
    for b in 0..a { pairs.push((a, b)) }
  }

  mixes: List<List<F64>> = [[0.99, 0.7, 0.3], [0.1], [1e-3, 2e-3], [1e-9], [0.5, 1e-2, 1e-4, 1e-8]]
  odds = mixes[rng.below(mixes.size)]
  Network {
    links: rng.sample(pairs, rng.between(8, 10))
      .map(((a, b)) => link("{a}", "{b}", odds[rng.below(odds.size)])),
    chosen: List.filled_by(rng.between(2, nodes), number => "{number}"),
  }
}

// Like `meshed_network`, with two or three chosen nodes, and up to three others that can fail. Some
// of those have links that never do.
pub fn meshed_network_with_nodes(seed: u32) -> Network {
  var network = meshed_network(seed), rng = random.stream(seed, 1)
  network.chosen.truncate(rng.between(2, 3))
  q = network.links[0].failure_probability
  network = network.with_others_at(q)
  network.nodes.truncate(3)
  for edit each in network.nodes {
    each.failure_probability = q.pow([0.3, 1.0, 2.0][rng.below(3)])
  }

  for edit each in network.links {
    is_at_listed = network.nodes.any(listed => listed.name == each.from or listed.name == each.to)
    if is_at_listed and rng.chance(0.2) { each.failure_probability = 0.0 }
  }

  network
}

// Chosen leaves that are each linked to every spine. The links are listed leaf by leaf.
pub fn fabric(leaves: Size, spines: Size, failure_probability: F64) -> Network {
  Network {
    links: List.filled_by(
      leaves * spines,
      at => link("leaf {at / spines}", "spine {at % spines}", failure_probability),
    ),
    chosen: List.filled_by(leaves, leaf => "leaf {leaf}"),
  }
}

// Two rows of nodes between s and t, joined in a zigzag. As q falls, only the weakest cuts count,
// and their number is a Lucas number, which is about the golden ratio to the power of 2 * size.
pub fn zigzag(size: Int, q: F64) -> Network {
  var links = List<Link>()
  for at in 0..size {
    links.append([
      link("s", "a{at}", q * q),
      link("a{at}", "b{at}", q),
      link("a{at}", "b{(at + 1) % size}", q),
      link("b{at}", "t", q * q),
    ])
  }

  Network { links, chosen: ["s", "t"] }
}

// A grid, with s linked to all of its left side and t to all of its right.
pub fn strip(rows: Int, columns: Int, along: F64, across: F64) -> Network {
  var links = List<Link>()
  for column in 0..=columns {
    for row in 0..rows {
      left = if column == 0 { "s" } else { "{row},{column - 1}" }
      if column == columns {
        links.push(link(left, "t", along))
        continue
      }

      links.push(link(left, "{row},{column}", along))
      if row > 0 {
        links.push(link("{row - 1},{column}", "{row},{column}", across))
      }
    }
  }

  Network { links, chosen: ["s", "t"] }
}

// Each node is named by its column and its row.
pub fn grid(columns: Int, rows: Int, failure_probability: F64) -> List<Link> {
  var links = List<Link>()
  for column in 0..columns {
    for row in 0..rows {
      name: Text = "{column},{row}"
      if column > 0 {
        links.push(link("{column - 1},{row}", name, failure_probability))
      }

      if row > 0 {
        links.push(link("{column},{row - 1}", name, failure_probability))
      }
    }
  }

  links
}

// The exact odds, by taking the links in turn and keeping the chance of each way to group the nodes
// that still matter. A node's label is the first node of its group, or none if it's down or
// done with.
pub fn chance_apart_by_sweep(network: Network) -> F64 {
  names = network.names()
  chosen_count = Set.of(network.chosen).size
  var chances = Map<List<Int?>, F64>()
  chances[List.filled_by(names.size, number => some(number))] = 1.0
  var unmet = copy network.nodes
  for at, next in network.links {
    // A node fails or not just before its first link.
    while unmet.find_where(each => each.name == next.from or each.name == next.to) is some(met) {
      Node { name, failure_probability } = unmet.remove(met)
      for labels, chance in replace(edit chances, Map()) {
        down = labels.map(label => if label == names.find(name) { none } else { label })
        chances[down] = chance * failure_probability
        chances[labels] = chance * (1.0 - failure_probability)
      }
    }

    (from, to) = (names.find(next.from) else 0, names.find(next.to) else 0)
    matters = names.map(
      name => network.chosen.has(name)
        or network.links[at + 1..].any(later => later.from == name or later.to == name)
    )
    for labels, chance in replace(edit chances, Map()) {
      are_ends_up = labels[from] is not none and labels[to] is not none
      joined =
        labels.map(label => if are_ends_up and label == labels[from] { labels[to] } else { label })
      chances.get_or_insert(relabeled(labels, matters), 0.0) += chance * next.failure_probability
      chances.get_or_insert(relabeled(joined, matters), 0.0) += chance
        * (1.0 - next.failure_probability)
    }
  }

  var total = 0.0
  for labels, chance in chances {
    if labels[1..chosen_count].any(label => label is none or label != labels[0]) { total += chance }
  }

  total
}

fn relabeled(labels: [Int?], matters: [Bool]) -> List<Int?> {
  kept = List.filled_by(labels.size, at => if matters[at] { labels[at] } else { none })
  kept.map(label => if label is none { none } else { kept.find(label) })
}
