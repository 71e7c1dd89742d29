// Networks that are too large to try every outage of, and that mislead plain permutation sampling.
import connected { Options, estimate }
import ./model { Network, is_close, link }

// The exact odds, by taking the links in turn and keeping the chance of each way to group the nodes
// that still matter. A node's label is the first node of its group, or none once it's done with.
fn chance_apart_by_sweep(network: Network) -> F64 {
  var names = Set.of(network.chosen).keys()
  chosen_count = names.size
  for each in network.links {
    names.push_unique(each.from)
    names.push_unique(each.to)
  }

  var chances = Map<List<Int?>, F64>()
  chances[List.filled_by(names.size, node => some(node))] = 1.0
  for at, next in network.links {
    (from, to) = (names.find(next.from) else 0, names.find(next.to) else 0)
    matters = names.map(
      name => network.chosen.has(name)
        or network.links[at + 1..].any(later => later.from == name or later.to == name)
    )
    for labels, chance in replace(edit chances, Map()) {
      joined = labels.map(label => if label == labels[from] { labels[to] } else { label })
      chances.get_or_insert(relabeled(labels, matters), 0.0) += chance * next.failure_probability
      chances.get_or_insert(relabeled(joined, matters), 0.0) += chance
        * (1.0 - next.failure_probability)
    }
  }

  var total = 0.0
  for labels, chance in chances {
    if labels[..chosen_count].any(label => label != labels[0]) { total += chance }
  }

  total
}

fn relabeled(labels: [Int?], matters: [Bool]) -> List<Int?> {
  kept = List.filled_by(labels.size, node => if matters[node] { labels[node] } else { none })
  kept.map(label => if label is none { none } else { kept.find(label) })
}

test "the sweep agrees with trying every outage" (seed: u32) {
  network = model.meshed_network(seed)
  expect is_close(chance_apart_by_sweep(network), network.chance_apart())
}

// A grid, with s linked to all of its left side and t to all of its right.
fn strip(rows: Int, columns: Int, along: F64, across: F64) -> Network {
  var links = List<connected.Link>()
  for column in 0..=columns {
    for row in 0..rows {
      left = if column == 0 { "s" } else { "{row},{column - 1}" }
      if column == columns {
        links.push(link(left, "t", along))
        continue
      }

      links.push(link(left, "{row},{column}", along))
      if row > 0 {
        links.push(link("{row - 1},{column}", "{row},{column}", across))
      }
    }
  }

  Network { links, chosen: ["s", "t"] }
}

fn expect_accurate(network: Network, orders: connected.OrderCount, tolerance: F64) {
  truth = chance_apart_by_sweep(network)
  result = estimate(network.links, network.chosen, Options { orders })
  expect result.method == :sampled and result.relative_error < tolerance
  expect result.probability.is_near(truth, 4.0 * result.standard_error)
}

test "a sturdy trunk isn't hidden by a flimsy mesh beside it" {
  var network = strip(2, 20, 0.1, 0.1)
  network.links.append(model.bridge(each(1e-3, 1e-9)).links)
  expect_accurate(network, 2000, 0.05)
}

test "many routes side by side, with only flimsy links between them" {
  expect_accurate(strip(12, 1, each(0.1, 1e-6), 0.99), 2000, 0.05)
}

test "well-linked chosen nodes aren't hidden by the poorly linked nodes around them" {
  q = each(0.05, 1e-6)
  var network = strip(2, 30, q, q)
  for column in 0..30 by 6 {
    network.links.push(link(if column < 15 { "s" } else { "t" }, "0,{column}", q))
  }

  network.links.append([
    link("s", "1,9", q),
    link("t", "1,15", q),
    link("t", "1,21", q),
    link("t", "0,27", q),
  ])
  expect_accurate(network, 2000, 0.05)
}

test "cases neither miss nor repeat the disconnections that leave three sides or more" {
  // The sweep needs the links spine by spine.
  var network = model.fabric(4, 16, each(0.6, 0.68))
  network.links.sort_by(each => each.to[..])
  expect_accurate(network, 2000, 0.05)
}
