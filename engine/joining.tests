import random
import ../tests/model

test "the repairs that are passed over are a cut with nothing to spare" (seed: u32) {
  var rng = random.new(seed)
  network = model.any_network(seed).with_any_nodes(6, [0.5], seed)
  graph = Graph.of(network.links, network.chosen, network.nodes)
  var down = graph.positions_where(edge => not edge.never_fails())
  rng.shuffle(edit down)
  down.truncate(rng.between(down.size / 2, down.size))
  if not network.is_apart_without(down.map(at => Int(at))) { return }

  cut = needed(graph, [], down)
  expect network.is_minimal_cut(cut.map(at => Int(at)))
  expect cut.is_sorted() and cut.all(at => down.has(at))
}
