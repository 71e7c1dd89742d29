// Networks whose nodes fail too, with known answers.
import connected { Estimate, Problem, estimate }
import ./shared/accuracy { Tolerance, is_accurate, is_close }
import ./shared/networks { Network, link, node }

// The links and the nodes of each cut.
fn Estimate.blamed(self) -> List<(List<Int>, List<Int>)> {
  @cuts.map(cut => (cut.links, cut.nodes))
}

// The truth is given to seven digits.
const to_seven_digits = Tolerance {
  error_below: 0.05,
  slack: 5e-7,
  methods: [:sampled, :simplified],
}

test "a town's two substations matter more than its links" {
  result = networks.town().with_others_at(1e-5).estimate()
  expect is_accurate(result, 1.649993e-10, to_seven_digits)
  expect result.blamed()[0] == ([], [0, 1]) and is_close(result.cuts[0].probability, 1e-10)
  expect result.cuts[0].share.is_near(0.61, 0.02)
  expect result.blamed()[1..3].sorted() == [([3], [1]), ([4], [0])]
  expect result.cuts[1..3].all(cut => is_close(cut.probability, 2e-11))
}

test "if they never fail, the answer is the same as without them" {
  network = networks.town().with_others_at(0.0)
  expect network.estimate() == estimate(network.links, network.chosen)
  expect is_close(network.estimate().probability, 5.01e-12, 1e-3)
}

fn fork(take chosen: List<Text>, take nodes: List<connected.Node>) -> Network {
  Network { links: [link("a", "b", 0.1), link("b", "c", 0.2), link("b", "d", 0.5)], chosen, nodes }
}

test "a chain is cut by each link and node along it, its chosen ends included" {
  result = fork(["a", "c"], [node("a", 0.01), node("b", 0.05), node("d", 0.5)]).estimate()
  expect result.method == :simplified and is_close(result.probability, 0.32284)
  expect result.blamed() == [([1], []), ([0], []), ([], [1]), ([], [0])]
}

test "one chosen node is never apart, even if it's down" {
  result = fork(["b"], [node("a", 0.01), node("b", each(0.05, 1.0)), node("d", 0.5)]).estimate()
  expect result.method == :never_apart and result.cuts.is_empty()
}

test "a chosen node that's always down is already apart, and is the cut" {
  result = fork(["a", "c"], [node("a", 1.0), node("b", 0.05), node("d", 0.5)]).estimate()
  expect result.method == :already_apart and result.blamed() == [([], [0])]
}

fn sturdy_bridge(a: F64, b: F64) -> Network {
  Network { ..networks.bridge(0.0), nodes: [node("a", a), node("b", b)] }
}

test "where links never fail, only nodes are blamed, and one that's always down is among them" {
  (a, truth) = each((0.001, 1e-6), (1.0, 0.001))
  result = sturdy_bridge(a, 0.001).estimate()
  expect is_accurate(result, truth, to_seven_digits)
  expect result.blamed() == [([], [0, 1])]
}

test "the verdicts count nodes that never fail, and nodes that are always down" {
  expect sturdy_bridge(0.0, 0.001).estimate().method == :never_apart
  result = sturdy_bridge(1.0, 1.0).estimate()
  expect result.method == :already_apart and result.blamed() == [([], [0, 1])]
}

test "a node that's always down is blamed, and not its links that are too" {
  links = [link("s", "a", 1.0), link("a", "t", 1.0), link("s", "t", 0.1)]
  expect estimate(links, ["s", "t"], nodes: [node("a", 1.0)]).blamed() == [([2], [0])]
}

test "the earliest faulty node is refused, for the first reason that fits it" {
  chosen: List<Text> = ["a", "c"]
  bad = each(1.5, -1e-300, F64.nan())
  expect fork(chosen, [node("a", 0.1), node("b", bad)]).estimate() fails :bad_node_probability(1)
  expect fork(chosen, [node("a", 0.1), node(each("a", "B"), bad)])
    .estimate() fails :bad_node_probability(1)
  expect fork(chosen, [node("a", 0.1), node("b", 0.1), node("a", 0.1)])
    .estimate() fails :repeated_node(2)
  expect fork(chosen, [node("B", 0.0), node("a", bad)]).estimate() fails :unknown_node(0)
}

test "a bad link, or choosing no nodes, is refused before a faulty node" {
  var network = fork(["a", "c"], [node("B", 0.0), node("a", F64.nan())])
  network.links[2].failure_probability = -1.0
  expect network.estimate() fails :bad_probability(2)
  network.chosen = []
  expect network.estimate() fails :no_chosen_nodes
}

test "a refusal gives its reason and the node's position" {
  expect "{Problem.bad_node_probability(1)}"
    == "the failure probability of node 1 isn't between 0 and 1"
  expect "{Problem.repeated_node(2)}" == "node 2 has the same name as an earlier one"
  expect "{Problem.unknown_node(0)}" == "node 0 is neither chosen nor an end of any link"
}

test "a chosen node may be listed though no link has it" {
  result = fork(["a", "c", "x"], [node("x", 0.1)]).estimate()
  expect result.method == :already_apart and result.blamed() == [([], [])]
}

test "flimsy links don't hide the sturdy station between two groups" {
  var links = List<connected.Link>()
  for group in ["east", "west"] {
    names = List.filled_by(5, at => "{group} {at}") + ["station"]
    for at, name in names {
      for earlier in names[..at] { links.push(link(earlier, name, 0.01)) }
    }
  }

  result = estimate(links, ["east 0", "west 0"], nodes: [node("station", 1e-9)])
  expect is_accurate(result, 1.400002e-9, to_seven_digits)
  expect result.blamed()[0] == ([], [0]) and result.cuts[0].share.is_near(0.71, 0.03)
}

test "eight spines are a cut that leaves five leaves on five sides" {
  result = networks.fabric(5, 8, 0.001).with_others_at(0.01).estimate()
  expect is_accurate(result, 6.632328e-16, to_seven_digits)
  expect result.blamed()[0] == ([], [0, 1, 2, 3, 4, 5, 6, 7])
  expect is_close(result.cuts[0].probability, 1e-16)
}

test "two leaves on 200 spines simplify completely" {
  result = networks.fabric(2, 200, 0.0).with_others_at(0.01).estimate()
  expect result.method == :simplified and is_close(result.log10_probability, -400.0)
  expect result.cuts.map(cut => cut.nodes.size) == [200]
}

test "a street grid gets its odds, whether its links or its junctions are more to blame" {
  set_time_limit(120s)
  (links, junctions, truth) = each((0.01, 0.003, 4.725366e-6), (1e-9, 1e-6, 2.006031e-18))
  streets = Network { links: networks.grid(20, 5, links), chosen: ["0,2", "10,2", "19,2"] }
  expect is_accurate(streets.with_others_at(junctions).estimate(), truth, to_seven_digits)
}

test "a large grid's corner is mostly cut off by its two neighbors" {
  set_time_limit(120s)
  network =
    Network { links: networks.grid(70, 70, 1e-6), chosen: ["0,0", "69,69"] }.with_others_at(1e-5)
  result = network.estimate()
  expect is_accurate(result, 2.42007e-10, to_seven_digits)
  blamed =
    result.cuts[..2].map(cut => cut.nodes.map(at => network.nodes[at].name).sorted().join(" "))
  expect blamed.sorted() == ["0,1 1,0", "68,69 69,68"]
  expect result.cuts[..2].all(cut => cut.links.is_empty() and is_close(cut.probability, 1e-10))
}
