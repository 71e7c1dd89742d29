import ../tests/model
import ../tests/samples
import ../tests/shared/networks { Network }
import ./tally { Tally }

// The stages of `count` routes side by side, each of two links in series, with nothing simplified.
fn stages_of_routes(count: Int, rate: F64) -> List<Stage> {
  List.filled_by(count + 1, half_up => Stage {
    onward_rate: 2.0 * F64(count - half_up) * rate,
    finish_rate: F64(half_up) * rate,
  })
}

fn log_chance_all_routes_down(count: Int, q: F64) -> F64 { F64(count) * (2.0 * q - q * q).ln() }

test "a few stages are added up exactly" {
  (count, q) = (each(1, 2, 7), each(0.99, 0.3, 1e-9))
  var rng = random.new(0)
  found = log_chance_unfinished(stages_of_routes(count, -q.ln()), 0, edit rng)
  expect found.is_near(log_chance_all_routes_down(count, q), 1e-9)
}

test "many stages are added up correctly on average" {
  (count, q) = (60, each(0.9, 0.6))
  var rng = random.new(0), total = 0.0
  stages = stages_of_routes(count, -q.ln())
  for _ in 0..400 {
    total += (
      log_chance_unfinished(stages, 0, edit rng) - log_chance_all_routes_down(count, q)
    ).exp()
  }

  expect (total / 400.0).is_near(1.0, 0.08)
}

test "a cut that's never repaired is certain to be late" {
  var rng = random.new(0)
  stages = [
    Stage { onward_rate: 3.0, finish_rate: 0.0 },
    Stage { onward_rate: 0.0, finish_rate: 0.0 },
  ]
  expect log_chance_unfinished(stages, 0, edit rng) == 0.0
}

// A small network with some anchors.
data Trial { network: Network, anchors: Network, core: Graph, roles: List<Role> }

fn Trial.any(seed: u32, has_nodes: Bool, edit rng: random.Rng) -> Trial {
  var network = samples.meshed_network(seed)
  for edit each in network.links { each.failure_probability = [0.6, 0.3, 0.1][rng.below(3)] }
  if has_nodes {
    network.chosen.truncate(rng.between(2, 3))
    network.links.truncate(8)
    network = network.with_others_at([0.6, 0.3, 0.1][rng.below(3)])
  }

  anchor_count = rng.between(1, network.chosen.size - 1)
  anchors = Network { ..network, chosen: network.chosen[..anchor_count] }

  // The chosen nodes have the lowest numbers.
  core = Graph.of(network.links, network.chosen, network.nodes)
  roles = List.filled_by(core.node_count(), node => {
    if node < anchor_count { Role.anchor } else if core.is_chosen[node] { :chosen } else { :free }
  })

  Trial { network, anchors, core, roles }
}

// Any split of the rates has to give the same odds.
fn Trial.any_splits(self, edit rng: random.Rng) -> List<Split> {
  @core.edges.map(edge => {
    racing_rate = edge.rate * [0.0, 0.5, 1.0, 1.0][rng.below(4)]
    Split { racing_rate, chance_up_early: 1.0 - (racing_rate - edge.rate).exp() }
  })
}

fn expect_mean(tally: Tally, truth: F64) {
  summary = tally.summary(log_floor: -20.0)
  found = summary.log_mean.exp()

  // A split with no race in it is plain simulation, which can't see less than 1 in 1000.
  expect found.is_near(truth, 5.0 * (summary.log_relative_error.exp() * found + 1e-3))
}

test "an order counts just the disconnections that leave its anchors joined" (
  seed: u32,
  has_nodes: Bool,
) {
  var rng = random.new(seed), tally = Tally.new()
  trial = Trial.any(seed, has_nodes, edit rng)
  splits = trial.any_splits(edit rng)
  for _ in 0..1000 {
    order = draw(trial.core, trial.roles, splits, edit rng)
    tally.add(order?.log_chance(edit rng) else -F64.infinity())
  }

  expect_mean(tally, model.chance_apart(trial.network) - model.chance_apart(trial.anchors))
}

test "outages are those disconnections, with each edge down as often as it should be" (
  seed: u32,
  has_nodes: Bool,
) {
  var rng = random.new(seed)
  trial = Trial.any(seed, has_nodes, edit rng)
  splits = trial.any_splits(edit rng)
  counted =
    model.all_cuts(trial.network).filter(down => not model.is_apart_without(trial.anchors, down))
  var tallies = List.filled(splits.size, Tally.new())
  for _ in 0..1000 {
    order = draw(trial.core, trial.roles, splits, edit rng)
    outage = if order is some(drawn) { drawn.outage(trial.core, splits, edit rng) } else { none }
    down = List.filled_by(splits.size, at => at).filter(at => outage?.states[at] == :down)
    expect outage is none or counted.has(down)
    for at, edit tally in tallies {
      tally.add(
        if outage is some(each) and down.has(at) { each.log_chance } else { -F64.infinity() }
      )
    }
  }

  for at, tally in tallies {
    with_edge_down = counted.filter(down => down.has(at))
    expect_mean(tally, with_edge_down.sum(down => model.chance_of_outage(trial.network, down)))
  }
}

// An order with a chance of z leads to that much of the disconnections. So the mean of z over real
// disconnections, times their total chance, is the mean of z squared over all orders.
test "orders that are drawn for real disconnections are as common as their chances say" (
  seed: u32,
  has_nodes: Bool,
) {
  var rng = random.new(seed), plain = Tally.new(), given = Tally.new()
  trial = Trial.any(seed, has_nodes, edit rng)
  splits = trial.any_splits(edit rng)
  counted =
    model.all_cuts(trial.network).filter(down => not model.is_apart_without(trial.anchors, down))
  chances = counted.map(down => model.chance_of_outage(trial.network, down))
  for _ in 0..1000 {
    down = counted[rng.weighted(chances) else return]
    states = List.filled_by(splits.size, at => if down.has(at) { State.down } else { :up })
    order = draw_given(trial.core, trial.roles, splits, states, edit rng) else panic("no order")
    expect order.cut.all(at => down.has(at))
    given.add(order.log_chance(edit rng) + chances.sum().ln())
    plain.add(
      2.0
        * (draw(trial.core, trial.roles, splits, edit rng)?.log_chance(edit rng)
          else -F64.infinity())
    )
  }

  summary = given.summary(log_floor: -20.0)
  found = plain.summary(log_floor: -20.0)
  error = summary.log_mean.exp() * summary.log_relative_error.exp()
    + found.log_mean.exp() * found.log_relative_error.exp()
  expect found.log_mean.exp().is_near(summary.log_mean.exp(), 5.0 * (error + 1e-3 * chances.sum()))
}
