// The promises about nodes that fail, on random networks.
import connected { Cut, Estimate, Link, Options, estimate }
import random
import ./model
import ./samples
import ./shared/accuracy { for_any_network, is_accurate, is_close }
import ./shared/networks { Network, link, node }

fn any_network(seed: u32, is_meshed: Bool) -> Network {
  if is_meshed {
    samples.meshed_network_with_nodes(seed)
  } else {
    samples.any_network_with_nodes(seed)
  }
}

fn Network.positions_of(self, cut: Cut) -> List<Int> {
  cut.links + cut.nodes.map(at => @links.size + at)
}

test "the odds and the verdicts agree with the model" (seed: u32, is_meshed: Bool) {
  network = any_network(seed, is_meshed)
  result = network.estimate(Options { orders: 500, seed })
  truth = model.chance_apart(network)
  expect is_accurate(result, truth, for_any_network)
  expect (result.method == :never_apart) == (truth == 0.0)
  chances = network.chances()
  always_down = network.positions().filter(at => chances[at] == 1.0)
  expect (result.method == :already_apart) == model.is_apart_without(network, always_down)
  if result.method == :already_apart { expect result.cuts.map(cut => cut.probability) == [1.0] }
}

test "cuts separate, have nothing to spare, can happen, and come in order" (
  seed: u32,
  is_meshed: Bool,
) {
  network = any_network(seed, is_meshed)
  max_cuts = Int(seed % 7)
  result = network.estimate(Options { orders: 50, seed, max_cuts })
  expect result.cuts.size <= max_cuts
  expect Set.of(result.cuts.map(cut => network.positions_of(cut))).size == result.cuts.size
  for rank, cut in result.cuts {
    positions = network.positions_of(cut)
    expect model.is_minimal_cut(network, positions) and positions.is_sorted()
    expect cut.probability > 0.0
      and is_close(cut.probability, model.chance_all_down(network, positions))
    expect is_close(cut.share, cut.probability / result.probability) and cut.share <= 1.0 + 1e-12
    if rank > 0 {
      expect cut.probability <= result.cuts[rank - 1].probability * (1.0 + 1e-12)
    }
  }
}

test "the first cut is the likeliest of all, and without sampling so are the rest" (
  seed: u32,
  is_meshed: Bool,
) {
  var network = any_network(seed, is_meshed)
  for edit each in network.links {
    each.failure_probability = min(each.failure_probability, 0.99)
  }

  for edit each in network.nodes {
    each.failure_probability = min(each.failure_probability, 0.99)
  }

  result = network.estimate(Options { orders: 1000, seed, max_cuts: 6 })
  chances = model.all_cuts(network)
    .filter(cut => model.chance_all_down(network, cut) > 0.0 and model.is_minimal_cut(network, cut))
    .map(cut => model.chance_all_down(network, cut))
    .sorted_by(chance => -chance)
  for rank, chance in chances.first_items(if result.method == :simplified { 6 } else { 1 }) {
    expect is_close(result.cuts[rank].probability, chance)
  }
}

test "listing nodes that never fail changes nothing but the positions of the others" (
  seed: u32,
  is_meshed: Bool,
  can_any_fail: Bool,
) {
  var network = any_network(seed, is_meshed)
  if not can_any_fail { network.nodes.clear() }
  unlisted = network.names().filter(name => network.nodes.all(each => each.name != name))
  longer = Network { ..network, nodes: unlisted.map(name => node(name, 0.0)) + network.nodes }
  options = Options { orders: 50, seed }
  var expected = network.estimate(options)
  for edit cut in expected.cuts { cut.nodes = cut.nodes.map(at => at + unlisted.size) }

  expect longer.estimate(options) == expected
}

test "what's grown by series steps, parallel steps and dead ends is still simplified" (seed: u32) {
  var rng = random.new(seed), links: List<Link> = [link("s", "t", 0.1)]
  for step in 0..rng.below(40) {
    at = rng.below(links.size)
    Link { from, to, .. } = copy links[at]
    q = [0.0, 0.2][rng.below(2)]
    links.push(match rng.below(3) {
      0 => link(to, from, q)
      1 => link(from, "{step}", q)
      else => {
        links[at].to = "{step}"
        link("{step}", to, q)
      }
    })
  }

  network = samples.with_any_nodes(Network { links, chosen: ["s", "t"] }, 40, [0.0, 0.1, 0.3], seed)
  expect network.estimate(Options { orders: 2 }).method is :simplified | :never_apart
}

test "a street grid of any mix agrees with the sweep" (seed: u32) {
  var rng = random.new(seed)
  q = [0.1, 1e-3, 1e-9][rng.below(3)]
  mixes: List<List<F64>> = [[q], [0.0, q], [q * q], [q.sqrt()], [0.3, q, q * q]]
  (link_odds, node_odds) = (mixes[rng.below(mixes.size)], mixes[rng.below(mixes.size)])
  var network = Network { links: networks.grid(5, 3, q), chosen: [] }
  network.chosen = rng.sample(network.names(), rng.between(2, 4))
  network = network.with_others_at(q)
  for edit each in network.links {
    each.failure_probability = link_odds[rng.below(link_odds.size)]
  }

  for edit each in network.nodes {
    each.failure_probability = node_odds[rng.below(node_odds.size)]
  }

  result = network.estimate(Options { orders: 500, seed })
  expect is_accurate(result, model.chance_apart_by_sweep(network), for_any_network)
}

// Passing is mostly a matter of not failing one of the checks in engine/checks.stet.
test "extreme probabilities in a dense network give an answer that its cuts agree with" (
  seed: u32,
) {
  var rng = random.new(seed)
  extremes = [0.0, 0.0, 5e-324, 1e-300, 1e-17, 1e-3, 0.3, 0.5, 0.999, 1.0 - 1e-16, 1.0]
  odds = rng.sample(extremes, rng.between(1, 4))
  size = rng.between(6, 30)
  links = List.filled_by(
    size * rng.between(1, 6),
    _ => link("{rng.below(rng.between(1, size))}", "{rng.below(size)}", odds[rng.below(odds.size)]),
  )

  chosen = List.filled_by(rng.between(2, 8), _ => "{rng.below(size)}")
  network = samples.with_any_nodes(
    Network { links, chosen },
    size,
    rng.sample(extremes, rng.between(1, 3)),
    seed,
  )
  result = network.estimate(Options { orders: rng.between(2, 20), seed, max_cuts: 3 })
  expect result.cuts.all(cut => 0.0 <= cut.share <= 1.0 + 1e-6)
}
