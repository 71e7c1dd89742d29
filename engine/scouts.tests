import ../tests/model { Network, is_close, link }

// The fractions before and after scouting.
fn scouted(network: Network, seed: Int) -> (List<F64>, List<F64>) {
  core = Graph.of(network.links, network.chosen)
  var rng = random.new(seed)
  start = HeadStart.of(core, edit rng)
  (start.fractions(start.weakest_shares()), fractions(core, start, 1000, edit rng))
}

test "cases that are alike keep their even shares" {
  (usual, found) = scouted(model.fabric(each(3, 20, 100), 8, 1e-3), seed: each(0..3))
  expect found == usual
}

test "a case with far more to it than its weakest cut gets far more of the orders" {
  // The town has ten routes to the leaves' eight, but each can be cut in 31 places.
  var network = model.fabric(12, 8, 0.01)
  for route in 0..10 {
    stops = ["spine {route % 8}"] + List.filled_by(30, at => "{route},{at}") + ["town"]
    for at in 1..stops.size { network.links.push(link(stops[at - 1], stops[at], 0.01)) }
  }

  network.chosen.push("town")
  (usual, found) = scouted(network, seed: each(0..4))
  expect usual.all(each => each < 0.1) and found.any(each => each > 0.3)
  expect is_close(found.sum(), 1.0) and found.all(each => each > 0.04)
}
