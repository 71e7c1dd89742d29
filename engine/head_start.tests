import ../tests/model { is_close }

test "every cut keeps the weakest cut's rate in the race, and no link's odds change" (seed: u32) {
  network = model.meshed_network(seed)
  core = Graph.of(network.links, network.chosen)
  var rng = random.new(seed)
  start = HeadStart.of(core, edit rng)

  cuts = network.all_cuts()
  weakest = cuts.map(cut => cut.sum(at => core.edges[at].rate)).min() else 0.0
  expect is_close(start.weakest_rate, weakest)
  expect cuts.all(cut => cut.sum(at => start.splits[at].racing_rate) >= weakest * (1.0 - 1e-9))
  for at, split in start.splits {
    chance_down = (1.0 - split.chance_up_early) * (-split.racing_rate).exp()
    expect is_close(chance_down, network.links[at].failure_probability, 1e-6)
  }
}
