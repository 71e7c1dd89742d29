import ../tests/model { Network }
import ./tally { Tally }

// The stages of `count` routes side by side, each of two links in series, with nothing simplified.
fn stages_of_routes(count: Int, rate: F64) -> List<Stage> {
  List.filled_by(count + 1, half_up => Stage {
    onward_rate: 2.0 * F64(count - half_up) * rate,
    finish_rate: F64(half_up) * rate,
  })
}

fn log_chance_all_routes_down(count: Int, q: F64) -> F64 { F64(count) * (2.0 * q - q * q).ln() }

test "a few stages are added up exactly" {
  (count, q) = (each(1, 2, 7), each(0.99, 0.3, 1e-9))
  var rng = random.new(0)
  found = log_chance_unfinished(stages_of_routes(count, -q.ln()), 0, edit rng)
  expect found.is_near(log_chance_all_routes_down(count, q), 1e-9)
}

test "many stages are added up correctly on average" {
  (count, q) = (60, each(0.9, 0.6))
  var rng = random.new(0), total = 0.0
  stages = stages_of_routes(count, -q.ln())
  for _ in 0..400 {
    total += (
      log_chance_unfinished(stages, 0, edit rng) - log_chance_all_routes_down(count, q)
    ).exp()
  }

  expect (total / 400.0).is_near(1.0, 0.08)
}

test "a cut that's never repaired is certain to be late" {
  var rng = random.new(0)
  stages = [
    Stage { onward_rate: 3.0, finish_rate: 0.0 },
    Stage { onward_rate: 0.0, finish_rate: 0.0 },
  ]
  expect log_chance_unfinished(stages, 0, edit rng) == 0.0
}

test "an order counts just the disconnections that leave its anchors joined" (seed: u32) {
  var network = model.meshed_network(seed), rng = random.new(seed)
  for edit each in network.links { each.failure_probability = [0.6, 0.3, 0.1][rng.below(3)] }
  anchor_count = rng.between(1, network.chosen.size - 1)
  anchors = Network { ..network, chosen: network.chosen[..anchor_count] }

  // The chosen nodes have the lowest numbers. Any split of the rates has to give the same odds.
  core = Graph.of(network.links, network.chosen)
  roles = List.filled_by(core.node_count(), node => {
    if node < anchor_count { Role.anchor } else if core.is_chosen[node] { :chosen } else { :free }
  })

  splits = core.edges.map(edge => {
    racing_rate = edge.rate * [0.0, 0.5, 1.0, 1.0][rng.below(4)]
    Split { racing_rate, chance_up_early: 1.0 - (racing_rate - edge.rate).exp() }
  })

  var tally = Tally.new()
  for _ in 0..1000 {
    tally.add(draw(core, roles, splits, edit rng)?.log_chance else -F64.infinity())
  }

  summary = tally.summary(log_floor: -20.0)
  found = summary.log_mean.exp()
  truth = network.chance_apart() - anchors.chance_apart()

  // A split with no race in it is plain simulation, which can't see less than 1 in 1000.
  expect found.is_near(truth, 5.0 * (summary.log_relative_error.exp() * found + 1e-3))
}
