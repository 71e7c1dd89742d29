// The promises about nodes that fail, on random networks.
import connected { Options }
import random
import ./model
import ./samples
import ./shared/accuracy { for_any_network, is_accurate, is_close }
import ./shared/networks { Network, node }

test "the odds and the verdicts agree with the model" (seed: u32, is_meshed: Bool) {
  network = samples.small_network(seed, is_meshed, has_nodes: true)
  result = network.estimate(Options { orders: 500, seed })
  truth = model.chance_apart(network)
  expect is_accurate(result, truth, for_any_network)
  expect (result.method == :never_apart) == (truth == 0.0)
  chances = network.chances()
  always_down = network.positions().filter(at => chances[at] == 1.0)
  expect (result.method == :already_apart) == model.is_apart_without(network, always_down)
  if result.method == :already_apart { expect result.cuts.map(cut => cut.probability) == [1.0] }
}

test "the first cut is the likeliest of all, and without sampling so are the rest" (
  seed: u32,
  is_meshed: Bool,
) {
  var network = samples.small_network(seed, is_meshed, has_nodes: true)
  for edit each in network.links {
    each.failure_probability = min(each.failure_probability, 0.99)
  }

  for edit each in network.nodes {
    each.failure_probability = min(each.failure_probability, 0.99)
  }

  result = network.estimate(Options { orders: 1000, seed, max_cuts: 6 })
  chances = model.all_cuts(network)
    .filter(cut => model.chance_all_down(network, cut) > 0.0 and model.is_minimal_cut(network, cut))
    .map(cut => model.chance_all_down(network, cut))
    .sorted_by(chance => -chance)
  for rank, chance in chances.first_items(if result.method == :simplified { 6 } else { 1 }) {
    expect is_close(result.cuts[rank].probability, chance)
  }
}

test "listing nodes that never fail changes nothing but the positions of the others" (
  seed: u32,
  is_meshed: Bool,
  can_any_fail: Bool,
) {
  var network = samples.small_network(seed, is_meshed, has_nodes: true)
  if not can_any_fail { network.nodes.clear() }
  unlisted = network.names().filter(name => network.nodes.all(each => each.name != name))
  longer = Network { ..network, nodes: unlisted.map(name => node(name, 0.0)) + network.nodes }
  options = Options { orders: 50, seed }
  var expected = network.estimate(options)
  for edit cut in expected.cuts { cut.nodes = cut.nodes.map(at => at + unlisted.size) }

  expect longer.estimate(options) == expected
}

test "a street grid of any mix agrees with the sweep" (seed: u32) {
  var rng = random.new(seed)
  q = [0.1, 1e-3, 1e-9][rng.below(3)]
  mixes: List<List<F64>> = [[q], [0.0, q], [q * q], [q.sqrt()], [0.3, q, q * q]]
  (link_odds, node_odds) = (mixes[rng.below(mixes.size)], mixes[rng.below(mixes.size)])
  var network = Network { links: networks.grid(5, 3, q), chosen: [] }
  network.chosen = rng.sample(network.names(), rng.between(2, 4))
  network = network.with_others_at(q)
  for edit each in network.links {
    each.failure_probability = link_odds[rng.below(link_odds.size)]
  }

  for edit each in network.nodes {
    each.failure_probability = node_odds[rng.below(node_odds.size)]
  }

  result = network.estimate(Options { orders: 500, seed })
  expect is_accurate(result, model.chance_apart_by_sweep(network), for_any_network)
}
