import ./tests/model
import ./tests/samples
import ./tests/shared/accuracy { Tolerance, for_any_network, is_accurate, is_close }
import ./tests/shared/networks { Network, link }

test "a probability outside 0 to 1 is refused, and so is choosing no nodes" {
  bad = each(-1e-300, 1.0000001, F64.nan(), F64.infinity())
  expect estimate([link("a", "b", 0.0), link("x", "y", bad)], ["a", "b"]) fails :bad_probability(1)
  expect estimate([link("a", "b", 0.5)], []) fails :no_chosen_nodes
  expect "{Problem.bad_probability(1)}" == "the failure probability of link 1 isn't between 0 and 1"
}

test "nodes that are already apart get exactly one" {
  links = [link("a", "b", 0.1), link("b", "c", 1.0), link("x", "y", 0.0)]
  result = estimate(links, ["a", "b", each("c", "x", "unheard of")])
  expect result.method == :already_apart
  expect result.probability == 1.0
    and result.standard_error == 0.0
    and result.log10_probability == 0.0
}

test "nodes that are joined by links that never fail get exactly zero" {
  links = [link("a", "b", 0.0), link("c", "b", -0.0), link("a", "c", 0.5), link("c", "d", 0.5)]
  result = estimate(links, ["a", each("a", "c")])
  expect result.method == :never_apart
  expect result.probability == 0.0 and result.standard_error == 0.0
}

test "a network that simplifies completely is answered without sampling" {
  links = [link("s", "a", 1e-9), link("a", "t", 2e-9), link("s", "t", 1e-6)]

  // Drawing this many orders would never end.
  result = estimate(links, ["s", "t"], Options { orders: Int.max_value() })
  expect result.method == :simplified and result.standard_error == 0.0
  expect is_close(result.probability, 1e-6 * (3e-9 - 2e-18))
}

test "so is any network that's grown by series steps, parallel steps and dead ends" (seed: u32) {
  for has_nodes in [false, true] {
    result = samples.grown_network(seed, has_nodes).estimate(Options { orders: 2 })
    expect result.method == :simplified or (has_nodes and result.method == :never_apart)
  }
}

test "a bridge gets its known answer to within 2%, however rare failure is" {
  q = each(0.9, 0.5, 1e-2, 1e-6, 1e-30, 1e-150)
  result = networks.bridge(q).estimate(Options { orders: 5000 })
  truth = 2.0 * q.powi(2) + 2.0 * q.powi(3) - 5.0 * q.powi(4) + 2.0 * q.powi(5)
  expect is_accurate(result, truth, Tolerance { error_below: 0.02, errors: 5.0 })
  expect is_close(result.standard_error, result.relative_error * result.probability)
}

test "odds too small for a float keep their logarithm" {
  result = networks.bridge(1e-300).estimate(Options { orders: 5000 })
  expect result.method == :sampled and result.probability == 0.0
  expect result.log10_probability.is_near(2.0.log10() - 600.0, 0.03)
    and result.relative_error < 0.02
}

test "any small network agrees with the model" (seed: u32) {
  network = samples.any_network(seed)
  result = network.estimate(Options { orders: 500, seed })
  expect is_accurate(result, model.chance_apart(network), for_any_network)
}

test "a seed repeats its answer, and another seed gives another" {
  network = networks.bridge(0.3)
  expect network.estimate(Options { orders: 500, seed: 7 })
    == network.estimate(Options { orders: 500, seed: 7 })
  expect network.estimate(Options { orders: 500, seed: 7 }).probability
    != network.estimate(Options { orders: 500, seed: 8 }).probability
}

test "a meshed network agrees with the model" (seed: u32) {
  network = samples.meshed_network(seed)
  result = network.estimate(Options { orders: 500, seed })
  expect is_accurate(result, model.chance_apart(network), for_any_network)
}

test "a node that's slow to join either side still counts" {
  links = [
    link("s", "a", 1e-8),
    link("a", "t", 1e-3),
    link("s", "t", 1e-12),
    link("b", "a", 0.999),
    link("b", "s", 0.5),
    link("b", "t", 0.9),
  ]
  network = Network { links, chosen: ["s", "t"] }
  result = network.estimate(Options { orders: 2000, seed: each(0..5) })
  expect is_accurate(result, model.chance_apart(network), Tolerance {
    error_below: 0.02,
    errors: 5.0,
  })
}

test "a sampled answer that a required link outweighs doesn't claim more digits than it has" {
  var network = networks.bridge(1e-20)
  network.links.push(link("t", "town", 0.1))
  network.chosen = ["s", "town"]
  result = network.estimate(Options { orders: 500 })
  expect result.relative_error == 1e-10 and is_accurate(result, 0.1, Tolerance { errors: 5.0 })
}

test "routes so long and flimsy that their chance of working underflows are certain to fail" {
  var links = List<Link>()
  for each in networks.bridge(0.9).links {
    stops = [each.from] + List.filled_by(400, at => "{each.from}{each.to}{at}") + [each.to]
    for at in 1..stops.size { links.push(link(stops[at - 1], stops[at], 0.9)) }
  }

  chosen: List<Text> = ["s", "t", "a", "b"]
  result = estimate(links, chosen[..each(2, 4)], Options { orders: 100, max_cuts: 1 })
  expect result.probability == 1.0 and result.relative_error < 0.02 and result.cuts.size == 1
}

test "so is such a route between two meshes, and it's the cut" {
  var links = List<Link>()
  for side in ["east", "west"] {
    for each in networks.bridge(0.1).links {
      links.push(link("{side} {each.from}", "{side} {each.to}", 0.1))
    }
  }

  stops = ["east t"] + List.filled_by(400, at => "{at}") + ["west s"]
  for at in 1..stops.size { links.push(link(stops[at - 1], stops[at], 0.9)) }

  result = estimate(links, ["east s", "west t"], Options { orders: 100, max_cuts: 1 })
  expect result.probability == 1.0 and result.cuts[0].probability == 0.9
}

test "the error is the size of the answers' own scatter, with or without a required link" {
  var network = networks.bridge(0.2)
  network.links.push(link("t", "town", 0.5))
  network.chosen = ["s", each("t", "town")]
  truth = model.chance_apart(network)
  misses = List.filled_by(200, seed => {
    result = network.estimate(Options { orders: 100, seed })
    (result.probability - truth) / result.standard_error
  })

  // The allowance for a missed order makes the error a little larger than the scatter.
  expect (misses.sum() / 200.0).abs() < 0.3
  expect 0.7 < (misses.sum(miss => miss * miss) / 200.0).sqrt() < 1.2
}
