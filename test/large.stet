// Runs large networks whose odds are known through the package, and prints how long each takes.
import connected { Estimate, Link, Method, Options }
import ../tests/shared/accuracy { Tolerance }
import ../tests/shared/networks { Network, reversed }

data TooSlow { name: Text, time: Duration }

// Each of these takes a few seconds at most, so this allows for a far slower machine.
const time_limit = 40s

// The known odds leave out all but the smallest cuts.
const tolerance = Tolerance { error_below: 0.25, slack: 1e-5, methods: Method.all }

// Each link runs back toward the first corner.
fn grid(side: Int, q: F64) -> List<Link> { networks.grid(side, side, q).map(reversed) }

// Each rung is listed after the links that lead on from it.
fn ladder(rungs: Int, q: F64) -> Network {
  var network = networks.strip(2, rungs, q, q)
  for at in 2..network.links.size by 3 { network.links[at..at + 3].rotate_left(1) }
  network
}

fn bundle(size: Size) -> Network {
  links = List.filled(size, Link { from: "s", to: "t", failure_probability: 0.1 })
  Network { links, chosen: ["s", "t"] }
}

// A ring of chosen nodes, with a spoke from each to a hub.
fn wheel(spokes: Size, failure_probability: F64) -> Network {
  var links = List<Link>()
  for at in 0..spokes {
    links.push(Link { from: "{at}", to: "hub", failure_probability })
    links.push(Link { from: "{at}", to: "{(at + 1) % spokes}", failure_probability })
  }

  Network { links, chosen: first(spokes) }
}

// Each chosen leaf is linked to `width` spines, and shares each of them with `rivals` other leaves.
fn fabric(leaves: Size, width: Int, rivals: Int, failure_probability: F64) -> Network {
  var links = List<Link>()
  for leaf in 0..leaves {
    for at in 0..width {
      // Leaves are grouped by a different offset for each spine, so the groups overlap.
      group = (leaf + at) % leaves / (rivals + 1)
      links.push(Link { from: "{leaf}", to: "spine {at},{group}", failure_probability })
    }
  }

  Network { links, chosen: first(leaves) }
}

// Routes from s to t that each have a link to the next, and whose first links are the weakest by
// far. No two of those are alike. Returns the log10 of the chance that they're all down, too.
fn uneven_routes(count: Int, length: Int) -> (List<Link>, F64) {
  var links = List<Link>(), log10_truth = 0.0
  for route in 0..count {
    log10_first = -3.0 - 6.0 * F64(route) / F64(count)
    log10_truth += log10_first
    links.push(Link { from: "s", to: "{route},1", failure_probability: 10.0.pow(log10_first) })
    for at in 1..length {
      from: Text = "{route},{at}"
      to: Text = if at == length - 1 { "t" } else { "{route},{at + 1}" }
      links.push(Link { from, to, failure_probability: 1e-30 })
      links.push(Link { from, to: "{(route + 1) % count},{at}", failure_probability: 1e-30 })
    }
  }

  (links, log10_truth)
}

fn check_timed(
  name: Str,
  network: Network,
  orders: connected.OrderCount,
  log10_truth: F64,
  listed_from_both_ends: Bool = false,
) {
  start = Clock.monotonic()
  result = network.estimate(Options { orders, listed_from_both_ends })
  time = Clock.monotonic() - start
  Console.print("{name}: {network.links.size} links, in {time}")
  if time > time_limit { fail TooSlow { name, time } }

  // The odds may be too small for a float, so the truth is scaled to one. The relative error counts
  // as a fraction of that.
  ratio = 10.0.pow(result.log10_probability - log10_truth)
  scaled = Estimate { ..result, probability: ratio, standard_error: result.relative_error }
  accuracy.check(name, scaled, 1.0, tolerance)
}

// A grid between two of its corners, whose other nodes can fail too.
fn streets() -> Network {
  Network { links: grid(70, 1e-6), chosen: ["0,0", "69,69"] }.with_others_at(1e-5)
}

// The names of this many leaves, or nodes of a rim.
fn first(count: Size) -> List<Text> { List.filled_by(count, at => "{at}") }

// Very many nodes, cuts with very many nodes or sides, and nodes with very many links.
fn check_failing_nodes(q: F64) {
  check_timed("grid, failing nodes", streets(), 10_000, 2.42007e-10.log10())
  many = first(100_000)
  spokes = many.map(leaf => Link { from: leaf, to: "hub", failure_probability: 0.0 })
  star = Network { links: spokes, chosen: many }.with_others_at(1e-3)
  check_timed("star, failing hub", star, 2, -3.0)

  // Without its hub, a wheel is cut by any two links of its rim.
  log10_truth = (1e-3 * F64(many.size * (many.size - 1) / 2) * q * q).log10()
  check_timed("wheel, failing hub", wheel(many.size, q).with_others_at(1e-3), 250, log10_truth)
  for (leaves, spines) in [(50_000, 3), (4, 50_000)] {
    network = fabric(leaves, spines, leaves - 1, 0.0).with_others_at(q)
    check_timed("{spines} failing spines", network, 100, F64(spines) * q.log10())
  }
}

// Each network's links are followed by all of their reverses.
fn check_with_reverses(
  name: Str,
  network: Network,
  orders: connected.OrderCount,
  log10_truth: F64,
) {
  doubled = Network { ..network, links: network.links + network.links.map(reversed) }
  check_timed("{name}, both ends", doubled, orders, log10_truth, listed_from_both_ends: true)
}

// Very many pairs that are alike, very many at one node, and cuts with very many of them.
fn check_both_ends(q: F64) {
  check_with_reverses("bundle", bundle(100_000), 2, -100_000.0)
  check_with_reverses("grid", streets(), 10_000, 2.42007e-10.log10())
  check_with_reverses(
    "wide fabric",
    fabric(4, 30_000, 3, q),
    50,
    4.0.log10() + 30_000.0 * q.log10(),
  )
}

fn check_grids(q: F64) {
  var network = Network { links: grid(100, q), chosen: ["0,0", "99,99"] }
  check_timed("grid, two corners", network, 10_000, (2.0 * q * q).log10())
  network.chosen = ["30,30", "70,70"]
  check_timed("grid, two inner nodes", network, 1000, (2.0 * q.powi(4)).log10())
  network.chosen = List.filled_by(100 * 100, at => "{at / 100},{at % 100}")
  check_timed("grid, every node", network, 1000, (4.0 * q * q).log10())
}

// At these odds, only the smallest cuts count.
fn main() {
  q = 1e-9
  chain =
    List.filled_by(200_000, at => Link { from: "{at}", to: "{at + 1}", failure_probability: 1e-12 })
  check_timed("chain", Network { links: chain, chosen: ["0", "200000"] }, 2, 2e-7.log10())
  check_timed("bundle", bundle(200_000), 2, -200_000.0)
  check_grids(q)
  check_timed("ladder", ladder(5000, q), 1000, (5001.0 * q * q).log10())
  check_timed("wheel, its rim", wheel(100_000, q), 20, (1e5 * q.powi(3)).log10())
  check_timed("fabric", fabric(40, 1000, 39, q), 1000, 40.0.log10() + 1000.0 * q.log10())
  check_timed("sparse fabric", fabric(1000, 40, 7, q), 500, 1000.0.log10() + 40.0 * q.log10())
  check_timed("wide fabric", fabric(4, 50_000, 3, q), 50, 4.0.log10() + 50_000.0 * q.log10())
  for (count, length) in [(80_000, 2), (20_000, 8)] {
    (links, log10_truth) = uneven_routes(count, length)
    check_timed("{count} uneven routes", Network { links, chosen: ["s", "t"] }, 20, log10_truth)
  }

  check_failing_nodes(q)
  check_both_ends(q)
}
