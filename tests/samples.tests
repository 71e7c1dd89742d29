// Networks that are drawn at random. Most are small enough to compare with the model.
import connected { Link }
import random
import ./shared/networks { Network, link, node }

// A small network of any shape, with loops, repeated links and a wide mix of probabilities.
pub fn any_network(seed: u32) -> Network {
  var rng = random.new(seed)
  nodes = rng.between(2, 6)
  odds = [0.0, 1.0, 0.999, 0.9, 0.5, 0.5, 0.1, 0.1, 0.01, 1e-3, 1e-3, 1e-6, 1e-12]
  Network {
    links: List.filled_by(
      rng.between(0, 9),
      _ => link("{rng.below(nodes)}", "{rng.below(nodes)}", odds[rng.below(odds.size)]),
    ),
    chosen: List.filled_by(rng.between(1, 5), _ => "{rng.below(nodes)}"),
  }
}

// The same network, with up to `most` of its nodes listed, each at one of these probabilities.
pub fn with_any_nodes(network: Network, most: Size, odds: [F64], seed: u32) -> Network {
  var rng = random.stream(seed, 1)
  names = network.names()
  listed = rng.sample(names, min(rng.between(1, most), names.size))
  Network { ..network, nodes: listed.map(name => node(name, odds[rng.below(odds.size)])) }
}

// Like `any_network`, with nodes that can fail. More of its links never do.
pub fn any_network_with_nodes(seed: u32) -> Network {
  var network = any_network(seed), rng = random.stream(seed, 2)
  for edit each in network.links {
    if rng.chance(0.2) { each.failure_probability = 0.0 }
  }

  with_any_nodes(network, 4, [0.0, 1.0, 0.9, 0.5, 0.1, 0.1, 0.01, 1e-3, 1e-6, 1e-12], seed)
}

// The same network, with copies of its entries put in anywhere. Most are reversed, and a few have
// another probability.
pub fn with_repeats(network: Network, seed: u32) -> Network {
  var rng = random.stream(seed, 3), links = copy network.links
  for _ in 0..rng.between(0, 2 * network.links.size) {
    var entry = copy links[rng.below(links.size)]
    if rng.chance(0.8) { swap(edit entry.from, edit entry.to) }
    if rng.chance(0.1) { entry.failure_probability *= 0.5 }
    links.insert(rng.between(0, links.size), entry)
  }

  Network { ..network, links }
}

// Eight to ten links among five or six nodes, which seldom simplify completely.
pub fn meshed_network(seed: u32) -> Network {
  var rng = random.new(seed), pairs = List<(Int, Int)>()
  nodes = rng.between(5, 6)
  for a in 0..nodes {
    for b in 0..a { pairs.push((a, b)) }
  }

  mixes: List<List<F64>> = [[0.99, 0.7, 0.3], [0.1], [1e-3, 2e-3], [1e-9], [0.5, 1e-2, 1e-4, 1e-8]]
  odds = mixes[rng.below(mixes.size)]
  Network {
    links: rng.sample(pairs, rng.between(8, 10))
      .map(((a, b)) => link("{a}", "{b}", odds[rng.below(odds.size)])),
    chosen: List.filled_by(rng.between(2, nodes), number => "{number}"),
  }
}

// Like `meshed_network`, with two or three chosen nodes, and up to three others that can fail. Some
// of those have links that never do.
pub fn meshed_network_with_nodes(seed: u32) -> Network {
  var network = meshed_network(seed), rng = random.stream(seed, 1)
  network.chosen.truncate(rng.between(2, 3))
  q = network.links[0].failure_probability
  network = network.with_others_at(q)
  network.nodes.truncate(3)
  for edit each in network.nodes {
    each.failure_probability = q.pow([0.3, 1.0, 2.0][rng.below(3)])
  }

  for edit each in network.links {
    is_at_listed = network.nodes.any(listed => listed.name == each.from or listed.name == each.to)
    if is_at_listed and rng.chance(0.2) { each.failure_probability = 0.0 }
  }

  network
}

// One of the four kinds above.
pub fn small_network(seed: u32, is_meshed: Bool, has_nodes: Bool) -> Network {
  if is_meshed {
    if has_nodes { meshed_network_with_nodes(seed) } else { meshed_network(seed) }
  } else {
    if has_nodes { any_network_with_nodes(seed) } else { any_network(seed) }
  }
}

// A link from s to t that's grown by parallel steps, dead ends and series steps. If nodes can fail,
// half of the new links never do.
pub fn grown_network(seed: u32, has_nodes: Bool) -> Network {
  var rng = random.new(seed), links: List<Link> = [link("s", "t", 0.1)]
  for step in 0..rng.below(if has_nodes { 40 } else { 60 }) {
    at = rng.below(links.size)
    Link { from, to, .. } = copy links[at]
    odds = if has_nodes { [[0.0, 0.2][rng.below(2)]; 3] } else { [0.2, 0.3, 0.4] }
    links.push(match rng.below(3) {
      0 => link(to, from, odds[0])
      1 => link(from, "{step}", odds[1])
      else => {
        links[at].to = "{step}"
        link("{step}", to, odds[2])
      }
    })
  }

  var network = Network { links, chosen: ["s", "t"] }
  if has_nodes { return with_any_nodes(network, 40, [0.0, 0.1, 0.3], seed) }
  rng.shuffle(edit network.links)
  network
}

// Up to 30 nodes with many links, at a few extreme probabilities. If nodes can fail, 0 is twice as
// likely to be among those.
pub fn extreme_network(seed: u32, has_nodes: Bool, edit rng: random.Rng) -> Network {
  var extremes: List<F64> = [0.0, 5e-324, 1e-300, 1e-17, 1e-3, 0.3, 0.5, 0.999, 1.0 - 1e-16, 1.0]
  if has_nodes { extremes.insert(0, 0.0) }
  odds = rng.sample(extremes, rng.between(1, 4))
  size = rng.between(6, 30)
  links = List.filled_by(
    size * rng.between(1, if has_nodes { 6 } else { 8 }),
    _ => link("{rng.below(rng.between(1, size))}", "{rng.below(size)}", odds[rng.below(odds.size)]),
  )

  numbers = List.filled_by(rng.between(2, 8), at => if has_nodes { rng.below(size) } else { at })
  network = Network { links, chosen: numbers.map(number => "{number}") }
  if not has_nodes { return network }
  with_any_nodes(network, size, rng.sample(extremes, rng.between(1, 3)), seed)
}
