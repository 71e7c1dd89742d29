// Runs large networks whose odds are known through the package, and prints how long each takes.
import connected { Link, Node, Options }

data WrongAnswer { name: Text }
data TooSlow { name: Text, time: Duration }

// Each of these takes a few seconds at most, so this allows for a far slower machine.
const time_limit = 40s

fn grid(side: Int, failure_probability: F64) -> List<Link> {
  var links = List<Link>()
  for row in 0..side {
    for column in 0..side {
      from: Text = "{row},{column}"
      if row > 0 {
        links.push(Link { from, to: "{row - 1},{column}", failure_probability })
      }

      if column > 0 {
        links.push(Link { from, to: "{row},{column - 1}", failure_probability })
      }
    }
  }

  links
}

// Two rails from s to t, with a rung between each pair of nodes on them.
fn ladder(rungs: Int, failure_probability: F64) -> List<Link> {
  var links = List<Link>()
  for at in 0..=rungs {
    for rail in ["left", "right"] {
      from: Text = if at == 0 { "s" } else { "{rail} {at}" }
      to: Text = if at == rungs { "t" } else { "{rail} {at + 1}" }
      links.push(Link { from, to, failure_probability })
    }

    if at > 0 {
      links.push(Link { from: "left {at}", to: "right {at}", failure_probability })
    }
  }

  links
}

// A ring, with a spoke from each of its nodes to a hub.
fn wheel(spokes: Int, failure_probability: F64) -> List<Link> {
  var links = List<Link>()
  for at in 0..spokes {
    links.push(Link { from: "{at}", to: "hub", failure_probability })
    links.push(Link { from: "{at}", to: "{(at + 1) % spokes}", failure_probability })
  }

  links
}

// Each leaf is linked to `width` spines, and shares each of them with `rivals` other leaves.
fn fabric(leaves: Int, width: Int, rivals: Int, failure_probability: F64) -> List<Link> {
  var links = List<Link>()
  for leaf in 0..leaves {
    for at in 0..width {
      // Leaves are grouped by a different offset for each spine, so the groups overlap.
      group = (leaf + at) % leaves / (rivals + 1)
      links.push(Link { from: "{leaf}", to: "spine {at},{group}", failure_probability })
    }
  }

  links
}

// Routes from s to t that each have a link to the next, and whose first links are the weakest by
// far. No two of those are alike. Returns the log10 of the chance that they're all down, too.
fn uneven_routes(count: Int, length: Int) -> (List<Link>, F64) {
  var links = List<Link>(), log10_truth = 0.0
  for route in 0..count {
    log10_first = -3.0 - 6.0 * F64(route) / F64(count)
    log10_truth += log10_first
    links.push(Link { from: "s", to: "{route},1", failure_probability: 10.0.pow(log10_first) })
    for at in 1..length {
      from: Text = "{route},{at}"
      to: Text = if at == length - 1 { "t" } else { "{route},{at + 1}" }
      links.push(Link { from, to, failure_probability: 1e-30 })
      links.push(Link { from, to: "{(route + 1) % count},{at}", failure_probability: 1e-30 })
    }
  }

  (links, log10_truth)
}

fn check(
  name: Str,
  links: [Link],
  chosen: [Text],
  orders: connected.OrderCount,
  log10_truth: F64,
  nodes: [Node] = [],
  listed_from_both_ends: Bool = false,
) {
  start = Clock.monotonic()
  result = connected.estimate(links, chosen, Options { orders, listed_from_both_ends }, nodes)
  time = Clock.monotonic() - start
  ratio = 10.0.pow(result.log10_probability - log10_truth)
  accuracy = "{ratio.to_fixed(4)} of the truth, give or take {result.relative_error.to_fixed(4)}"
  Console.print("{name}: {links.size} links, {result.method}, {accuracy}, in {time}")
  if time > time_limit { fail TooSlow { name, time } }
  if not (ratio.is_near(1.0, 4.0 * result.relative_error + 1e-5) and result.relative_error < 0.25) {
    fail WrongAnswer { name }
  }
}

// Every node that isn't chosen.
fn others(links: [Link], chosen: [Text], failure_probability: F64) -> List<Node> {
  names = Set.of(links.flat_map(link => [link.from, link.to])).difference(Set.of(chosen))
  names.keys().map(name => Node { name, failure_probability })
}

// Very many nodes, cuts with very many nodes or sides, and nodes with very many links.
fn check_failing_nodes(q: F64) {
  streets = grid(70, 1e-6)
  corners: List<Text> = ["0,0", "69,69"]
  junctions = others(streets, corners, 1e-5)
  check("grid, failing nodes", streets, corners, 10_000, 2.42007e-10.log10(), junctions)
  many = List.filled_by(100_000, at => "{at}")
  hub = [Node { name: "hub", failure_probability: 1e-3 }]
  star = many.map(leaf => Link { from: leaf, to: "hub", failure_probability: 0.0 })
  check("star, failing hub", star, many, 2, -3.0, hub)

  // Without its hub, a wheel is cut by any two links of its rim.
  log10_truth = (1e-3 * F64(many.size * (many.size - 1) / 2) * q * q).log10()
  check("wheel, failing hub", wheel(many.size, q), many, 250, log10_truth, hub)
  for (leaves, spines) in [(50_000, 3), (4, 50_000)] {
    links = fabric(leaves, spines, leaves - 1, 0.0)
    nodes = others(links, many[..leaves], q)
    check("{spines} failing spines", links, many[..leaves], 100, F64(spines) * q.log10(), nodes)
  }
}

fn with_reverses(links: [Link]) -> List<Link> {
  links + links.map(link => Link { ..link, from: link.to, to: link.from })
}

// Very many pairs that are alike, very many at one node, and cuts with very many of them.
fn check_both_ends(q: F64) {
  bundle =
    with_reverses(List.filled(100_000, Link { from: "a", to: "b", failure_probability: 0.1 }))
  check("bundle, both ends", bundle, ["a", "b"], 2, -100_000.0, listed_from_both_ends: true)
  streets = with_reverses(grid(70, 1e-6))
  corners: List<Text> = ["0,0", "69,69"]
  junctions = others(streets, corners, 1e-5)
  check(
    "grid, both ends",
    streets,
    corners,
    10_000,
    2.42007e-10.log10(),
    junctions,
    listed_from_both_ends: true,
  )
  leaves: List<Text> = ["0", "1", "2", "3"]
  wide = with_reverses(fabric(4, 30_000, 3, q))
  log10_truth = 4.0.log10() + 30_000.0 * q.log10()
  check("wide fabric, both ends", wide, leaves, 50, log10_truth, listed_from_both_ends: true)
}

// At these odds, only the smallest cuts count.
fn main() {
  q = 1e-9
  chain =
    List.filled_by(200_000, at => Link { from: "{at}", to: "{at + 1}", failure_probability: 1e-12 })
  check("chain", chain, ["0", "200000"], 2, 2e-7.log10())
  bundle = List.filled(200_000, Link { from: "s", to: "t", failure_probability: 0.1 })
  check("bundle", bundle, ["s", "t"], 2, -200_000.0)
  check("grid, two corners", grid(100, q), ["0,0", "99,99"], 10_000, (2.0 * q * q).log10())
  check("grid, two inner nodes", grid(100, q), ["30,30", "70,70"], 1000, (2.0 * q.powi(4)).log10())
  everyone = List.filled_by(100 * 100, at => "{at / 100},{at % 100}")
  check("grid, every node", grid(100, q), everyone, 1000, (4.0 * q * q).log10())
  check("ladder", ladder(5000, q), ["s", "t"], 1000, (5001.0 * q * q).log10())
  rim = List.filled_by(100_000, at => "{at}")
  check("wheel, its rim", wheel(rim.size, q), rim, 20, (1e5 * q.powi(3)).log10())
  leaves = List.filled_by(1000, at => "{at}")
  check("fabric", fabric(40, 1000, 39, q), leaves[..40], 1000, 40.0.log10() + 1000.0 * q.log10())
  check("sparse fabric", fabric(1000, 40, 7, q), leaves, 500, 1000.0.log10() + 40.0 * q.log10())
  log10_leaf = 50_000.0 * q.log10()
  check("wide fabric", fabric(4, 50_000, 3, q), leaves[..4], 50, 4.0.log10() + log10_leaf)
  for (count, length) in [(80_000, 2), (20_000, 8)] {
    (links, log10_truth) = uneven_routes(count, length)
    check("{count} uneven routes", links, ["s", "t"], 20, log10_truth)
  }

  check_failing_nodes(q)
  check_both_ends(q)
}
