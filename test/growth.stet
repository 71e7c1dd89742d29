// Checks that the time is about proportional to the links, on networks with very many sites round a
// few hubs.
import connected { Estimate, Link, Node, Options }
import random

data WrongAnswer { name: Text }
data TooSlow { name: Text, growth: F64 }

data Network { links: List<Link> = [], chosen: List<Text> = [], nodes: List<Node> = [] }

const q = 1e-4

fn Network.link(edit self, from: Str, to: Str, failure_probability: F64 = q) {
  @links.push(Link { from, to, failure_probability })
}

// The same network, in which every node that isn't chosen can fail.
fn Network.with_failing_nodes(take self) -> Network {
  names = Set.of(@links.flat_map(link => [link.from, link.to])).difference(Set.of(@chosen))
  Network { ..self, nodes: names.keys().map(name => Node { name, failure_probability: q }) }
}

// Each site has two switches, and each switch has a link to one of two hubs.
fn sites(count: Int) -> Network {
  var network = Network {}
  for at in 0..count {
    network.link("h0", "a{at}")
    network.link("h1", "b{at}")
    network.link("a{at}", "b{at}")
    network.link("a{at}", "s{at}")
    network.link("b{at}", "s{at}")
    network.chosen.push("s{at}")
  }

  network
}

// Each pod has two racks under two switches, and each switch has a link to both hubs.
fn pods(count: Int) -> Network {
  var network = Network {}
  for at in 0..count {
    ends: List<Text> = ["left {at}", "right {at}", "h0", "h1"]
    for switch in ["a", "b"] {
      for end in ends { network.link("{switch}{at}", end) }
    }

    network.chosen.extend(ends[..2])
  }

  network
}

// Sites whose chosen node is behind a few layers of switches. The seed decides their shape, how
// many hubs they share, whether their links are alike, how many of the first ones have no chosen
// node, and whether nodes fail.
fn any_sites(seed: Int, count: Int) -> Network {
  var rng = random.new(seed), network = Network {}
  (hubs, width, layers) = (rng.between(2, 4), rng.between(2, 4), rng.between(1, 3))
  unevenness = [0.0, 0.5][rng.below(2)]
  first_chosen = count * rng.below(3) / 3
  has_failing_nodes = rng.chance(0.5)
  for at in 0..count {
    for layer in 0..=layers {
      for rail in 0..width {
        from: Text = if layer == 0 { "h{rail % hubs}" } else { "{at} {layer} {rail}" }
        to: Text = if layer == layers { "s{at}" } else { "{at} {layer + 1} {rail}" }
        network.link(from, to, q.pow(1.0 + unevenness * rng.float()))
        if rail > 0 and layer < layers { network.link("{at} {layer + 1} {rail - 1}", to) }
      }
    }

    if at >= first_chosen { network.chosen.push("s{at}") }
  }

  if has_failing_nodes { network.with_failing_nodes() } else { network }
}

data Timed { odds: Estimate, seconds: F64 }

fn Network.timed(self, orders: connected.OrderCount, seed: Int) -> Timed {
  start = Clock.monotonic()
  odds = connected.estimate(@links, @chosen, Options { orders, seed }, @nodes)
  Timed { odds, seconds: (Clock.monotonic() - start).float_seconds() }
}

// Returns both answers. A blend, or other work on the machine, can slow any one call. So there are
// a few tries, with different seeds.
fn check_growth(
  name: Str,
  small: Network,
  large: Network,
  orders: connected.OrderCount,
  most: F64,
) -> List<Estimate> {
  var growth = 0.0
  for seed in 0..4 {
    (first, second) = (small.timed(orders, seed), large.timed(orders, seed))
    growth = second.seconds / first.seconds
    Console.print("{name}: {first.seconds.to_fixed(2)} s, then {second.seconds.to_fixed(2)} s")
    if growth <= most { return [first.odds, second.odds] }
  }

  fail TooSlow { name, growth }
}

// `large` has four times the links.
fn check_known(name: Str, small: Network, large: Network, truths: [F64], may_warn: Bool = false) {
  for at, odds in check_growth(name, small, large, orders: 100, most: 6.0) {
    is_right =
      odds.method == :sampled and odds.probability.is_near(truths[at], 4.0 * odds.standard_error)
    if not (is_right or (may_warn and odds.method == :unresolved)) { fail WrongAnswer { name } }
  }
}

fn main() {
  // Two orders leave just the work that comes before them. Eight times the links would take 64
  // times as long if that were quadratic.
  for seed in 0..12 {
    _ = check_growth("shape {seed}", any_sites(seed, 1000), any_sites(seed, 8000), 2, most: 24.0)
  }

  check_known("sites", sites(15_000), sites(60_000), [3.000e-4, 1.199e-3])
  check_known("pods", pods(10_000), pods(40_000), [2.000e-4, 7.997e-4])
  check_known(
    "sites, failing nodes",
    sites(15_000).with_failing_nodes(),
    sites(60_000).with_failing_nodes(),
    [1.239e-3, 4.390e-3],
    may_warn: true,
  )
}
