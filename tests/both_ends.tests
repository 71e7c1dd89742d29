// Links that may be listed from both ends, with known answers.
import connected { Estimate, Link, Node, Options, estimate }
import ./shared/accuracy { is_close }
import ./shared/networks { Network, from_both_ends, link, node, reversed, town }

fn paired(links: [Link], chosen: [Text], max_cuts: Size = 10, nodes: [Node] = []) -> Estimate {
  estimate(links, chosen, Options { max_cuts, listed_from_both_ends: true }, nodes)
}

fn expect_exact(result: Estimate, truth: F64) {
  expect result.method == :simplified and is_close(result.probability, truth)
}

test "a town that's listed from both ends gets the odds of its five links" {
  Network { links, chosen, .. } = town()
  entries = from_both_ends(links)
  result = paired(entries, chosen, max_cuts: 0)
  expect result == estimate(links, chosen, Options { max_cuts: 0 })
  expect result.method == :sampled and is_close(result.probability, 5.01e-12, 1e-3)
  expect is_close(estimate(entries, chosen).probability, 1.70e-23, 3e-3)
}

test "its cuts name both entries of each link, and count its chance once" {
  result = paired(from_both_ends(town().links), town().chosen, 2)
  expect result.cuts.map(cut => cut.links) == [[6, 7, 8, 9], [0, 1, 2, 3]]
  expect is_close(result.cuts[0].probability, 4e-12) and result.cuts[0].share.is_near(0.8, 0.01)
  expect is_close(result.cuts[1].probability, 1e-12) and result.cuts[1].share.is_near(0.2, 0.01)
}

test "a pair is one link, and an entry that's left over is another" {
  (there, back) = (link("a", "b", 0.1), link("b", "a", 0.1))
  chosen: List<Text> = ["a", "b"]
  expect_exact(paired([there, back], chosen, max_cuts: 0), 0.1)
  expect_exact(estimate([there, back], chosen, Options { max_cuts: 0 }), 0.01)
  expect_exact(paired([there, there, back, back], chosen, max_cuts: 0), 0.01)
  expect_exact(paired([there, back, each(back, there)], chosen, max_cuts: 0), 0.01)
  expect_exact(paired([there, there, there, back], chosen, max_cuts: 0), 0.001)
}

test "a cut that's just one pair has that link's probability, and the whole share" {
  result = paired([link("a", "b", 0.1), link("b", "a", 0.1)], ["a", "b"])
  expect_exact(result, 0.1)
  expect result.cuts.map(cut => cut.links) == [[0, 1]]
  expect is_close(result.cuts[0].probability, 0.1) and is_close(result.cuts[0].share, 1.0)
}

test "probabilities that differ only by rounding still make two links" {
  expect_exact(paired([link("a", "b", 0.3), link("b", "a", 0.1 + 0.2)], ["a", "b"]), 0.09)
}

test "entries that run the same way, or whose probabilities differ, are two links" {
  (second, truth) = each((link("a", "b", 0.1), 0.01), (link("b", "a", 0.2), 0.02))
  result = paired([link("a", "b", 0.1), second], ["a", "b"])
  expect_exact(result, truth)
  expect result.cuts.map(cut => cut.links) == [[0, 1]]
}

test "an entry finds its pair past one with another probability" {
  links = [link("a", "b", 0.1), link("a", "b", 0.2), link("b", "a", 0.2), link("b", "a", 0.1)]
  expect_exact(paired(links, ["a", "b"], max_cuts: 0), 0.02)
}

test "positions in cuts count every entry, and nodes still fail" {
  links = [link("a", "b", 0.001), link("b", "a", 0.001), link("b", "c", 0.2)]
  result = paired(links, ["a", "c"], 2, [node("b", 0.05)])
  expect_exact(result, 0.24076)
  expect result.cuts.map(cut => (cut.links, cut.nodes)) == [([2], []), ([], [0])]
  expect result.cuts[0].share.is_near(0.83, 0.005) and result.cuts[1].share.is_near(0.21, 0.005)
}

test "positions in refusals count every entry" {
  links = [link("a", "b", 0.1), link("b", "a", 0.1), link("b", "c", 1.5)]
  expect paired(links, ["a", "c"]) fails :bad_probability(2)
}

test "pairs can be already apart, or never apart" {
  unlinked = paired([link("a", "b", 0.1), link("b", "a", 0.1)], ["a", "c"])
  expect unlinked.method == :already_apart and unlinked.cuts.map(cut => cut.links) == [[]]
  down = paired([link("a", "b", 1.0), link("b", "a", 1.0)], ["a", "b"])
  expect down.method == :already_apart and down.cuts.map(cut => cut.links) == [[0, 1]]
  expect paired([link("a", "b", 0.0), link("b", "a", 0.0)], ["a", "b"]).method == :never_apart
}

test "a large grid that's followed by its reverses gets the grid's own answer" {
  set_time_limit(120s)
  Network { links, chosen, nodes } =
    Network { links: networks.grid(70, 70, 1e-6), chosen: ["0,0", "69,69"] }.with_others_at(1e-5)
  result = paired(links + links.map(reversed), chosen, 2, nodes)
  expect result == estimate(links, chosen, Options { max_cuts: 2 }, nodes)
  expect is_close(result.probability, 2.4e-10, 0.05)
  blamed = result.cuts.map(cut => cut.nodes.map(at => nodes[at].name).sorted().join(" "))
  expect blamed.sorted() == ["0,1 1,0", "68,69 69,68"]
  expect result.cuts.all(cut => cut.links.is_empty() and is_close(cut.probability, 1e-10))
}

test "100,000 entries each way are 100,000 links" {
  links = List.filled(100_000, link("a", "b", 0.1))
  result = paired(links + links.map(reversed), ["a", "b"], max_cuts: 0)
  expect result.method == :simplified and result.log10_probability.is_near(-100_000.0, 0.001)
}
