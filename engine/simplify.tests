import random
import ../tests/model
import ../tests/samples
import ../tests/shared/accuracy { is_close }
import ../tests/shared/networks { Network, link, node }

fn simplified(network: Network) -> Simplified {
  simplify(Graph.of(network.links, network.chosen, network.nodes))
}

fn chance_core_is_apart(core: Graph) -> F64 {
  if core.edges.is_empty() { 0.0 } else { model.chance_apart(network_of(core)) }
}

// The core lists its nodes after its links, so positions are the same in both.
fn network_of(core: Graph) -> Network {
  links = core.edges.filter(edge => not edge.is_node())
  chosen = List.filled_by(core.node_count(), at => at).filter(at => core.is_chosen[at])
  Network {
    links: links.map(edge => link("{edge.from}", "{edge.to}", (-edge.rate).exp())),
    nodes: core.edges[links.size..].map(edge => node("{edge.from}", (-edge.rate).exp())),
    chosen: chosen.map(at => "{at}"),
  }
}

// `simplify` isn't called for a network that's already apart, or for just one chosen node.
fn can_simplify(network: Network) -> Bool {
  chances = network.chances()
  not model.is_apart_without(network, network.positions().filter(at => chances[at] == 1.0))
    and (network.nodes.is_empty() or Set.of(network.chosen).size > 1)
}

test "simplifying never changes the odds" (seed: u32) {
  expect_same_odds(samples.any_network(seed))
}

test "nor does it when nodes can fail" (seed: u32, is_meshed: Bool) {
  expect_same_odds(samples.small_network(seed, is_meshed, has_nodes: true))
}

fn expect_same_odds(network: Network) {
  if not can_simplify(network) { return }

  simple = simplified(network)
  required = (-simple.required_rate()).exp()
  expect is_close(
    required + (1.0 - required) * chance_core_is_apart(simple.core),
    model.chance_apart(network),
  )
}

// The proof covers the rules. This also covers setting up the work and numbering the core, on
// networks that are too large to try every outage of.
test "an outage parts the simplified network just when it parts the original" (
  seed: u32,
  has_nodes: Bool,
) {
  var rng = random.new(seed)
  nodes = rng.between(8, 30)
  odds = [0.0, 1.0, 0.1, 0.1, 0.1, 0.1, 0.3, 0.3]
  var network = Network {
    links: List.filled_by(
      nodes * 3 / 2 + rng.below(nodes),
      _ => link("{rng.below(nodes)}", "{rng.below(nodes)}", odds[rng.below(odds.size)]),
    ),
    chosen: List.filled_by(rng.between(2, 4), _ => "{rng.below(nodes)}"),
  }

  if has_nodes { network = samples.with_any_nodes(network, nodes, odds, seed) }
  if not can_simplify(network) { return }

  (positions, chances) = (network.positions(), network.chances())
  simple = simplified(network)
  for _ in 0..20 {
    down = positions.filter(at => rng.float() < chances[at])
    var is_down = List<Bool>()
    for part in simple.parts {
      is_down.push(match part.shape {
        :edge(at) => down.has(at)
        :series(a, b) => is_down[a] or is_down[b]
        :parallel(a, b) => is_down[a] and is_down[b]
      })
    }

    core_down =
      List.filled_by(simple.core_parts.size, at => at).filter(at => is_down[simple.core_parts[at]])
    is_core_apart = not simple.core.edges.is_empty()
      and model.is_apart_without(network_of(simple.core), core_down)
    expect model.is_apart_without(network, down)
      == (is_core_apart or simple.required.any(part => is_down[part]))
  }
}

test "nested series and parallel links leave no core" {
  links = [link("s", "a", 0.1), link("a", "t", 0.2), link("t", "s", 0.5), link("a", "s", 0.3)]
  simple = simplified(Network { links, chosen: ["s", "t"] })
  expect simple.core.edges.is_empty()
  expect is_close((-simple.required_rate()).exp(), 0.5 * (1.0 - 0.97 * 0.8))
}

test "a bridge is left as the core, without its dead end or a separate network" {
  var network = networks.bridge(0.1)
  network.links.push(link("a", "spur", 0.5))
  for each in networks.bridge(0.2).links + [link("s", "t", 0.2)] {
    network.links.push(link("far {each.from}", "far {each.to}", 0.2))
  }

  simple = simplified(network)
  expect simple.core.edges.size == 5 and simple.required.is_empty()
}

test "a bridge simplifies if its middle link never fails or is always down" {
  var network = networks.bridge(0.1)
  network.links[2].failure_probability = each(0.0, 1.0)
  expect simplified(network).core.edges.is_empty()
}

test "a series keeps its digits when its links almost never fail, or almost always do" {
  expect is_close(rates.series(5000.0, 5000.0), 5000.0 - 2.0.ln(), 1e-15)
  expect is_close(rates.series(1e-20, 1e-30), 1e-50)
}

test "a link that never fails doesn't merge its ends if one can fail, unless that one is chosen" {
  var network = networks.bridge(0.1)
  network.links[2].failure_probability = 0.0
  network.nodes = [node("a", 0.1)]
  expect simplified(network).core.edges.size == 6
  network.chosen = ["a", "t"]
  expect simplified(network).core.edges.is_empty()
}

test "a mesh is dropped if links that never fail get round it, once its way in is required" {
  var network = networks.bridge(0.1)
  network.links.append([link("town", "s", 0.2), link("s", "t", 0.0)])
  simple = simplified(Network { ..network, chosen: ["town", "t"], nodes: [node("s", 0.5)] })
  expect simple.core.edges.is_empty() and is_close((-simple.required_rate()).exp(), 0.6)
}
