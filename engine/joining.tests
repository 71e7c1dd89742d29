import random
import ../tests/model
import ../tests/samples

test "the repairs that are passed over are a cut with nothing to spare" (seed: u32) {
  var rng = random.new(seed)
  network = samples.with_any_nodes(samples.any_network(seed), 6, [0.5], seed)
  graph = Graph.of(network.links, network.chosen, network.nodes)
  var down = graph.positions_where(edge => not edge.never_fails())
  rng.shuffle(edit down)
  down.truncate(rng.between(down.size / 2, down.size))
  if not model.is_apart_without(network, down.map(at => Int(at))) { return }

  cut = needed(graph, [], down)
  expect model.is_minimal_cut(network, cut.map(at => Int(at)))
  expect cut.is_sorted() and cut.all(at => down.has(at))
}
