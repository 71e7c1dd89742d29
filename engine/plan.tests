import ../tests/model
import ../tests/samples
import ../tests/shared/accuracy { is_close }
import ../tests/shared/networks { Ladders, Network, link }

// A network that's like a core, in that its chosen nodes never fail and it can be cut.
fn any_core(seed: u32, has_nodes: Bool) -> (Network, Graph) {
  network = samples.small_network(seed, is_meshed: true, has_nodes)
  (network, Graph.of(network.links, network.chosen, network.nodes))
}

test "every cut keeps the weakest cut's rate in the race, and no edge's odds change" (
  seed: u32,
  has_nodes: Bool,
) {
  (network, core) = any_core(seed, has_nodes)
  var rng = random.new(seed)
  plan = Plan.of(core, edit rng)
  expect has_nodes or plan.cases.size == 1

  var cuts = model.all_cuts(network).filter(cut => cut.all(at => not core.edges[at].never_fails()))
  weakest = cuts.map(cut => cut.sum(at => core.edges[at].rate)).min() else 0.0
  expect is_close(plan.weakest_rate(), weakest)
  for case in plan.cases {
    // A cut belongs to the first case whose nodes it parts.
    so_far = Network { ..network, chosen: plan.lineup[..case.end].map(at => network.chosen[at]) }
    splits = case.splits(core, [:weakest_cuts])[0]
    for cut in cuts.filter(each => model.is_apart_without(so_far, each)) {
      expect cut.sum(at => splits[at].racing_rate) >= weakest * (1.0 - 1e-9)
    }

    cuts.retain(cut => not model.is_apart_without(so_far, cut))
    for at, split in splits {
      // A chance of being up that's within 1e-16 of one is rounded to one.
      chance_tardy = network.chances()[at] * split.racing_rate.exp()
      expect (1.0 - split.chance_up_early).is_near(
        chance_tardy,
        max(1e-6 * chance_tardy, F64.epsilon()),
      )
    }
  }

  expect cuts.is_empty()
}

test "the weakest cut is the likeliest, and has nothing to spare" (seed: u32, has_nodes: Bool) {
  (network, core) = any_core(seed, has_nodes)
  var rng = random.new(seed)
  cut = Plan.of(core, edit rng).weakest_cut(core).map(at => Int(at))
  likeliest =
    model.all_cuts(network).map(each => model.chance_all_down(network, each)).max() else 0.0
  expect is_close(model.chance_all_down(network, cut), likeliest)
    and model.is_minimal_cut(network, cut)
}

test "each long leg of a route gets a race of its own, with every rail of its stretch in it" {
  // Three ladders and then four, with a link round them all.
  three = Ladders { count: 3, rungs: 8, failure_probability: 0.01 }
  links = [link("s", "t", 0.5)]
    + three.between(["s"], "m")
    + Ladders { ..three, count: 4 }.between(["m"], "t")
  core = Graph.of(links, ["s", "t"])
  var rng = random.new(each(0..4))
  var plan = Plan.of(core, edit rng)
  plan.add_for_legs(core)
  for_legs = plan.cases.flat_map(case => case.head_starts).filter(each => each.kind == :one_leg)
  expect for_legs.map(each => each.racing.size).sorted() == [1 + 3 * 2 * 9, 1 + 4 * 2 * 9]
}

test "leaves share a case until their links give it enough rivals" {
  (link_down, cases) = each((1e-9, 1), (1e-3, 10), (1e-2, 39))
  network = networks.fabric(40, 6, link_down).with_others_at(0.01)
  var rng = random.new(0)
  plan = Plan.of(Graph.of(network.links, network.chosen, network.nodes), edit rng)
  expect plan.cases.size == cases
}
