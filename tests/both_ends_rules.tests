// The promises about links that may be listed from both ends, on random networks.
import connected { Options, estimate }
import ./model
import ./samples
import ./shared/networks { Network }

fn any_listing(seed: u32, is_meshed: Bool, has_nodes: Bool) -> Network {
  samples.with_repeats(samples.small_network(seed, is_meshed, has_nodes), seed)
}

test "the answer is that of the list without its later entries, whose cuts get them back" (
  seed: u32,
  is_meshed: Bool,
  has_nodes: Bool,
) {
  network = any_listing(seed, is_meshed, has_nodes)
  Network { links, chosen, nodes } = network
  pairs = model.pairs_of(network)
  kept = List.filled_by(links.size, at => at).filter(at => pairs.all(pair => pair.later != at))
  options = Options { orders: 50, seed, max_cuts: Int(seed % 7) }
  var expected = estimate(kept.map(at => links[at]), chosen, options, nodes)
  for edit cut in expected.cuts {
    earlier = cut.links.map(at => kept[at])
    later = pairs.filter(pair => earlier.has(pair.earlier)).map(pair => Int(pair.later))
    cut.links = (earlier + later).sorted()
  }

  expect estimate(links, chosen, Options { ..options, listed_from_both_ends: true }, nodes)
    == expected
}

test "a cut separates the list as it was given, and has no entry to spare" (
  seed: u32,
  is_meshed: Bool,
  has_nodes: Bool,
) {
  network = any_listing(seed, is_meshed, has_nodes)
  Network { links, chosen, nodes } = network
  options = Options { orders: 50, seed, listed_from_both_ends: true }
  for cut in estimate(links, chosen, options, nodes).cuts {
    expect model.is_minimal_cut(network, cut.links + cut.nodes.map(at => links.size + at))
  }
}
