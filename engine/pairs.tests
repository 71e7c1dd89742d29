import ../tests/model
import ../tests/samples
import ../tests/shared/networks { link }

fn later_of(links: [Link]) -> List<Size> { later_entries(links).keys() }

test "each entry is in at most one pair" {
  (there, back) = (link("a", "b", 0.1), link("b", "a", 0.1))
  expect later_of([]) == []
  expect later_of([there, back, back]) == [1]
  expect later_of([there, back, there]) == [1]
  expect later_of([there, there, back, back]) == [2, 3]
  expect later_of([there, back, back, there]) == [1, 3]
}

test "entries that run the same way, or that share only one end, aren't a pair" {
  expect later_of([link("a", "b", 0.1), link("a", "b", 0.1)]) == []
  expect later_of([link("a", "a", 0.1), link("a", "a", 0.1)]) == []
  expect later_of([link("a", "b", 0.1), link("b", each("c", "A", "a "), 0.1)]) == []
  expect later_of([link("a", "ab", 0.1), link("aba", "", 0.1)]) == []
}

test "probabilities have to be exactly the same, as numbers" {
  expect later_of([link("a", "b", 0.3), link("b", "a", 0.1 + 0.2)]) == []
  expect later_of([link("a", "b", 0.0), link("b", "a", 5e-324)]) == []
  expect later_of([link("a", "b", 0.0), link("b", "a", -0.0)]) == [1]
}

test "it agrees with the model" (seed: u32) {
  network = samples.with_repeats(samples.any_network(seed), seed)
  expect later_of(network.links) == model.pairs_of(network).map(pair => pair.later)
}
