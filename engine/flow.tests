import random
import ../tests/shared/accuracy { is_close }
import ../tests/shared/networks { Network, link }

// Sites with a few uneven links each, to hubs and to each other.
fn any_sites_round_hubs(seed: u32, has_nodes: Bool) -> Graph {
  var rng = random.new(seed), network = Network { links: [], chosen: [] }
  hubs = rng.between(1, 3)
  odds = [0.99, 0.9, 0.5, 1e-2, 1e-9, 1e-100]
  for site in 0..120 {
    ends: List<Text> = ["hub {rng.below(hubs)}", "hub {rng.below(hubs)}", "{rng.below(site + 1)}"]
    for end in ends[..rng.between(1, 3)] {
      network.links.push(link("{site}", end, odds[rng.below(odds.size)]))
    }

    if site == 0 or rng.chance(0.5) { network.chosen.push("{site}") }
  }

  if has_nodes { network = network.with_others_at(odds[rng.below(odds.size)]) }
  Graph.of(network.links, network.chosen, network.nodes)
}

test "a flow that tries a hub's latest ways first is as large as one that tries them all" (
  seed: u32,
  has_nodes: Bool,
) {
  core = any_sites_round_hubs(seed, has_nodes)
  var flow = Flow.new(core)
  for source in 1..core.is_chosen.count(flag => flag) {
    flow.add_sink(core, source - 1)
    filled = flow.measure_from(core, source)
    expect is_close(filled.cut.sum(at => core.edges[at].rate), filled.total, 1e-9)

    var fresh = Flow.new(core)
    for sink in 0..source { fresh.add_sink(core, sink) }
    expect is_close(filled.total, fresh.measure_from(core, source).total, 1e-9)
  }
}
