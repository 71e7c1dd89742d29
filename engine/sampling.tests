import ../tests/model
import ../tests/samples
import ../tests/shared/networks { Network }

fn expect_blend_agrees(network: Network, truth: F64, order_count: Int, seed: Int) {
  // Only a network that's all core is sampled as a whole.
  if model.is_apart_without(network, []) { return }
  simple = simplify.simplify(Graph.of(network.links, network.chosen, network.nodes))
  if simple.core.edges.is_empty() or not simple.required.is_empty() { return }

  var rng = random.new(seed), ranking = Ranking.new(simple, 0)
  var plan = Plan.of(simple.core, edit rng)
  plan.add_for_wide_cuts(simple.core)
  plan.add_for_legs(simple.core)
  sampler = Sampler { plan, fractions: scouts.unscouted_fractions(plan), order_count }
  summary = sampler.answer(simple, :blend, Kind.all, edit rng, edit ranking).summary
  error = summary.log_relative_error.exp()
  expect error < 0.15 and (truth / summary.log_mean.exp()).is_near(1.0, 5.0 * error)
}

test "a blend of head starts agrees with the model" (seed: u32, has_nodes: Bool) {
  network = samples.small_network(seed, is_meshed: true, has_nodes)
  expect_blend_agrees(network, model.chance_apart(network), 500, seed)
}

test "so does a blend of several cases, which counts nothing twice" {
  // The sweep needs the links spine by spine.
  var network = networks.fabric(4, 16, each(0.6, 0.1)).with_others_at(each(0.0, 0.2))
  network.links.sort_by(each => each.to[..])
  expect_blend_agrees(network, model.chance_apart_by_sweep(network), 2000, 0)
}
