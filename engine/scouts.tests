import ../tests/shared/accuracy { is_close }
import ../tests/shared/networks { Network, link }

// The fractions before and after scouting.
fn scouted(network: Network, seed: Int) -> (List<F64>, List<F64>) {
  core = Graph.of(network.links, network.chosen)
  var rng = random.new(seed)
  plan = Plan.of(core, edit rng)
  (unscouted_fractions(plan), fractions(core, plan, 1000, edit rng))
}

test "cases that are alike keep their even shares" {
  (usual, found) = scouted(networks.fabric(each(3, 20, 100), 8, 1e-3), seed: each(0..3))
  expect found == usual
}

test "a case with far more to it than its weakest cut gets far more of the orders" {
  // The town has ten routes to the leaves' eight, but each can be cut in 31 places.
  var network = networks.fabric(12, 8, 0.01)
  for route in 0..10 {
    stops = ["spine {route % 8}"] + List.filled_by(30, at => "{route},{at}") + ["town"]
    for at in 1..stops.size { network.links.push(link(stops[at - 1], stops[at], 0.01)) }
  }

  network.chosen.push("town")
  (usual, found) = scouted(network, seed: each(0..4))
  expect usual.all(each => each < 0.1) and found.any(each => each > 0.3)
  expect is_close(found.sum(), 1.0) and found.all(each => each > 0.04)
}

// Leaves that share enough spines to be cases of their own, among chosen nodes that aren't.
fn mixed_network(seed: u32) -> Network {
  var rng = random.new(seed)
  var network = networks.fabric(rng.between(2, 4), 7, 0.1)
  for spur in 0..rng.below(3) {
    network.links.push(networks.link("spur {spur}", "spine {spur}", 1e-4))
    network.chosen.push("spur {spur}")
  }

  network
}

test "the cases cover the lineup once, and each gets some of the orders" (seed: u32) {
  network = mixed_network(seed)
  var rng = random.new(seed), covered = 1
  plan = Plan.of(Graph.of(network.links, network.chosen), edit rng)
  for case in plan.cases {
    expect case.start == covered and case.end > case.start
    covered = case.end
  }

  expect covered == network.chosen.size
  expect plan.lineup.sorted() == List.filled_by(covered, node => node)
  usual = unscouted_fractions(plan)
  expect is_close(usual.sum(), 1.0) and usual.all(each => each > 0.04)
}

test "orders are shared out in full, and fairly on average even where there are too few" {
  (count, shares) = (each(2, 7, 1000), [0.05, 0.6, 0.1, 0.25])
  var rng = random.new(0), totals = [0; 4]
  for _ in 0..2000 {
    parts = share_out(count, shares, edit rng)
    expect parts.sum() == count
    for at, part in parts { totals[at] += part }
  }

  for at, total in totals {
    expect (F64(total) / 2000.0).is_near(shares[at] * F64(count), 0.05)
  }
}
