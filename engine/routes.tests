import ../tests/model
import ../tests/samples

fn link(from: Str, to: Str) -> Link { Link { from, to, failure_probability: 0.5 } }

test "a route may use links in either direction, but only those that are up" {
  links = [link("a", "b"), link("c", "b"), link("c", "d")]
  expect joins_all(links, [true, true, true], ["d", "a"])
  expect joins_all(links, [true, true, false], ["a", "b", "c"])
  expect not joins_all(links, [true, true, false], ["a", "b", "d"])
}

test "a node with no links is joined only to itself" {
  links = [link("a", "b")]
  expect joins_all(links, [true], ["z", "z"])
  expect not joins_all(links, [true], ["a", "z"])
}

test "the check on cuts rejects links that leave a way round" {
  links = [link("a", "b"), link("b", "c"), link("a", "c")]
  expect is_minimal_cut(links, [2, 0], [], ["a", "c"])
  expect not is_minimal_cut(links, [0, 1], [], ["a", "c"])
    and not is_minimal_cut(links, [], [], ["a", "c"])
}

test "it rejects a link to spare, a third side and a position that isn't a link's" {
  links = [link("a", "b"), link("b", "c"), link("c", "d")]
  expect is_minimal_cut(links, [1], [], ["a", "c"])
  expect not is_minimal_cut(links, [1, 2], [], ["a", "c"])
  expect not is_minimal_cut(links, [0, 1], [], ["a", "b", "c"])
  expect not is_minimal_cut(links, [1, each(-1, 3)], [], ["a", "c"])
}

test "a node can be a cut that leaves many sides, but not along with one of its own links" {
  links = [link("a", "hub"), link("b", "hub"), link("c", "hub")]
  expect is_minimal_cut(links, [], [each("hub", "a")], ["a", "b", "c"])
  expect not is_minimal_cut(links, [0], ["hub"], ["a", "b", "c"])
  expect not is_minimal_cut(links, [], ["a", "b"], ["a", "b", "c"])
  expect not is_minimal_cut(links, [], ["a"], ["a"])
}

test "it agrees with the model on every set of links and nodes" (seed: u32) {
  var network = samples.any_network(seed)
  network.links.truncate(6)
  network = samples.with_any_nodes(network, 3, [0.5], seed)
  positions = network.positions()
  for bits in 0..1 << positions.size {
    removed = positions.filter(at => ((bits >> at) & 1) == 1)
    cut = removed.filter(at => at < network.links.size)
    down = removed[cut.size..].map(at => network.nodes[at - network.links.size].name)
    expect is_minimal_cut(network.links, cut, down, network.chosen)
      == model.is_minimal_cut(network, removed)
  }
}
