import connected { Cut, Options, estimate }
import random
import ./model
import ./samples
import ./shared/accuracy { is_close }
import ./shared/networks { Network, link }

test "cuts are given in the caller's links, through series and parallel steps" {
  links = [link("s", "a", 0.1), link("a", "b", 0.2), link("s", "b", 0.3), link("b", "t", 0.05)]
  result = estimate(links, ["s", "t"])
  expect result.cuts.map(cut => cut.links) == [[1, 2], [3], [0, 2]]
  expect is_close(result.cuts[0].probability, 0.06)
  expect is_close(result.cuts[0].share, 0.06 / (1.0 - 0.95 * (1.0 - 0.28 * 0.3)))
}

test "a bridge's four cuts are found, with the short ones first" {
  network = networks.bridge(0.1)
  found = network.estimate(Options { orders: 500 }).cuts.map(cut => cut.links)
  expect found[..2].sorted() == [[0, 1], [3, 4]] and found[2..].sorted() == [[0, 2, 4], [1, 2, 3]]
}

test "a cut includes the links across it that are always down, and no others" {
  links = [link("s", "t", 1.0), link("s", "t", 0.1), link("s", "a", 1.0), link("a", "t", 1.0)]
  expect estimate(links, ["s", "t"]).cuts.map(cut => cut.links) == [[0, 1, 3]]
}

test "nodes that are already apart have one certain cut, which is empty if no links lead there" {
  links = [link("a", "b", 0.1), link("b", "c", 1.0)]
  expect estimate(links, ["a", "c"]).cuts == [Cut { links: [1], probability: 1.0, share: 1.0 }]
  expect estimate(links, ["a", "c", "z"]).cuts.map(cut => cut.links.size) == [0]
}

// The model counts through the links, and then on through the nodes.
fn Network.positions_of(self, cut: Cut) -> List<Int> {
  cut.links + cut.nodes.map(at => @links.size + at)
}

test "reported cuts separate, have nothing to spare, can happen, and come in order" (
  seed: u32,
  is_meshed: Bool,
) {
  for has_nodes in [false, true] {
    network = samples.small_network(seed, is_meshed, has_nodes)
    max_cuts = Int(seed % 7)
    result = network.estimate(Options { orders: 50, seed, max_cuts })
    expect result.cuts.size <= max_cuts
    expect result.cuts.is_empty() == (max_cuts == 0 or result.method == :never_apart)
    expect Set.of(result.cuts.map(cut => network.positions_of(cut))).size == result.cuts.size
    for rank, cut in result.cuts {
      positions = network.positions_of(cut)
      expect model.is_minimal_cut(network, positions) and positions.is_sorted()
      expect cut.probability > 0.0
      expect is_close(cut.probability, model.chance_all_down(network, positions))
      expect is_close(cut.share, cut.probability / result.probability)
      expect cut.share <= 1.0 + 1e-12  // The odds can't be lower than those of one cut.
      if rank > 0 {
        expect cut.probability <= result.cuts[rank - 1].probability * (1.0 + 1e-12)
      }
    }
  }
}

test "without sampling, the reported cuts are the likeliest of all" (seed: u32) {
  var network = samples.any_network(seed)
  network.links.retain(each => each.failure_probability < 1.0)
  max_cuts = Int(seed % 7)
  result = network.estimate(Options { orders: 2, max_cuts })
  if result.method != :simplified { return }

  minimal = model.all_cuts(network).filter(cut => model.is_minimal_cut(network, cut))
  chances = minimal
    .map(cut => model.chance_all_down(network, cut))
    .filter(chance => chance > 0.0)
    .sorted_by(chance => -chance)
  expect result.cuts.size == min(max_cuts, chances.size)
  for rank, cut in result.cuts { expect is_close(cut.probability, chances[rank]) }
}

test "a chain of chosen nodes is cut by each link alone, and never by two" {
  links = [link("a", "b", 0.1), link("b", "c", 0.2)]
  result = estimate(links, ["a", "c", "b"])
  expect result.method == :simplified and result.cuts.map(cut => cut.links) == [[1], [0]]
}

test "two cuts can be down at once, so shares can add up to more than one" {
  result = estimate([link("a", "b", 0.5), link("b", "c", 0.5)], ["a", "c"])
  expect result.method == :simplified and is_close(result.probability, 0.75)
  expect result.cuts.map(cut => cut.links).sorted() == [[0], [1]]
  expect result.cuts.all(cut => is_close(cut.share, 2.0 / 3.0))
}

test "a link from a node to itself is in no cut, and its node may be listed" {
  links = [link("a", "b", 0.1), link("a", "a", 1.0), link("x", "x", 0.5)]
  result = estimate(links, ["a", "b"], nodes: [networks.node("x", 0.5)])
  expect result.method == :simplified and is_close(result.probability, 0.1)
  expect result.cuts.map(cut => (cut.links, cut.nodes)) == [([0], [])]
}

test "sampling finds the likeliest cut, and each that's the only cause of a twentieth of failures" (
  seed: u32,
) {
  network = samples.meshed_network(seed)
  result = network.estimate(Options { orders: 1000, seed, max_cuts: 100 })
  outages = model.all_cuts(network)
  minimal = outages.filter(cut => model.is_minimal_cut(network, cut))
  expect is_close(
    result.cuts[0].probability,
    minimal.map(cut => model.chance_all_down(network, cut)).max() else 0.0,
  )

  var chance_alone = Map<List<Int>, F64>()
  for down in outages {
    if minimal.filter(cut => cut.all(at => down.has(at))) is [only] {
      chance_alone.get_or_insert(only, 0.0) += model.chance_of_outage(network, down)
    }
  }

  for cut, chance in chance_alone {
    expect chance < result.probability / 20.0 or result.cuts.any(found => found.links == cut)
  }
}

// Passing is mostly a matter of not failing one of the checks in engine/checks.stet.
test "extreme probabilities in a dense network give an answer that its cuts agree with" (
  seed: u32,
) {
  for has_nodes in [false, true] {
    var rng = random.new(seed)
    network = samples.extreme_network(seed, has_nodes, edit rng)
    result = network.estimate(Options { orders: rng.between(2, 20), seed, max_cuts: 3 })
    expect result.cuts.all(cut => 0.0 <= cut.share <= 1.0 + 1e-6)
  }
}
