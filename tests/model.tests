// A slow, plain model that tries every set of failed links and nodes, and a sweep for networks that
// are too large for that. It calls nothing in the package.
import ../engine/routes { Node }
import ./shared/networks { Network }

// Whether two different chosen nodes have no working route once these links and nodes are removed.
pub fn is_apart_without(network: Network, removed: [Int]) -> Bool {
  down = removed
    .filter(at => at >= network.links.size)
    .map(at => network.nodes[at - network.links.size].name)
  var reached: List<Text> = [network.chosen[0]], previous_size = 0
  while reached.size > previous_size {
    previous_size = reached.size
    for at, each in network.links {
      if removed.has(at) or not (reached.has(each.from) or reached.has(each.to)) { continue }
      if down.has(each.from) or down.has(each.to) { continue }
      reached.push_unique(each.from)
      reached.push_unique(each.to)
    }
  }

  network.chosen.any(name => not reached.has(name))
}

// Every set of links and nodes whose removal parts the chosen nodes.
pub fn all_cuts(network: Network) -> List<List<Int>> {
  var cuts = List<List<Int>>()
  positions = network.positions()
  for bits in 0..1 << positions.size {
    removed = positions.filter(at => ((bits >> at) & 1) == 1)
    if is_apart_without(network, removed) { cuts.push(removed) }
  }

  cuts
}

pub fn is_minimal_cut(network: Network, cut: [Int]) -> Bool {
  is_apart_without(network, cut)
    and cut.all(spare => not is_apart_without(network, cut.filter(at => at != spare)))
}

pub fn chance_all_down(network: Network, cut: [Int]) -> F64 {
  chances = network.chances()
  var chance = 1.0
  for at in cut { chance *= chances[at] }
  chance
}

// The chance that these links and nodes are down and all the others are up.
pub fn chance_of_outage(network: Network, down: [Int]) -> F64 {
  var chance = 1.0
  for at, each in network.chances() {
    chance *= if down.has(at) { each } else { 1.0 - each }
  }

  chance
}

pub fn chance_apart(network: Network) -> F64 {
  all_cuts(network).sum(down => chance_of_outage(network, down))
}

// The positions of a link's two entries, if links may be listed from both ends.
pub data Pair { earlier: Size, later: Size }

pub fn pairs_of(network: Network) -> List<Pair> {
  var pairs = List<Pair>()
  for later, entry in network.links {
    for earlier, other in network.links[..later] {
      is_free = pairs.all(pair => pair.earlier != earlier and pair.later != earlier)
      is_reversed = other.from == entry.to and other.to == entry.from and other.from != entry.from
      if is_free and is_reversed and other.failure_probability == entry.failure_probability {
        pairs.push(Pair { earlier, later })
        break
      }
    }
  }

  pairs
}

// The exact odds, by taking the links in turn and keeping the chance of each way to group the nodes
// that still matter. A node's label is the first node of its group, or none if it's down or
// done with.
pub fn chance_apart_by_sweep(network: Network) -> F64 {
  names = network.names()
  chosen_count = Set.of(network.chosen).size
  var chances = Map<List<Int?>, F64>()
  chances[List.filled_by(names.size, number => some(number))] = 1.0
  var unmet = copy network.nodes
  for at, next in network.links {
    // A node fails or not just before its first link.
    while unmet.find_where(each => each.name == next.from or each.name == next.to) is some(met) {
      Node { name, failure_probability } = unmet.remove(met)
      for labels, chance in replace(edit chances, Map()) {
        down = labels.map(label => if label == names.find(name) { none } else { label })
        chances[down] = chance * failure_probability
        chances[labels] = chance * (1.0 - failure_probability)
      }
    }

    (from, to) = (names.find(next.from) else 0, names.find(next.to) else 0)
    matters = names.map(
      name => network.chosen.has(name)
        or network.links[at + 1..].any(later => later.from == name or later.to == name)
    )
    for labels, chance in replace(edit chances, Map()) {
      are_ends_up = labels[from] is not none and labels[to] is not none
      joined =
        labels.map(label => if are_ends_up and label == labels[from] { labels[to] } else { label })
      chances.get_or_insert(relabeled(labels, matters), 0.0) += chance * next.failure_probability
      chances.get_or_insert(relabeled(joined, matters), 0.0) += chance
        * (1.0 - next.failure_probability)
    }
  }

  var total = 0.0
  for labels, chance in chances {
    if labels[1..chosen_count].any(label => label is none or label != labels[0]) { total += chance }
  }

  total
}

fn relabeled(labels: [Int?], matters: [Bool]) -> List<Int?> {
  kept = List.filled_by(labels.size, at => if matters[at] { labels[at] } else { none })
  kept.map(label => if label is none { none } else { kept.find(label) })
}
