// Networks whose weakest cuts have dozens of links, so that plain orders never leave them last.
import connected { Options, estimate }
import random
import ./shared/accuracy { Tolerance, is_accurate, is_close }
import ./shared/networks { Network, link }

// The odds of a fabric whose links are listed leaf by leaf. This adds up, for each way to put the
// leaves on two sides, the chance that no spine is linked to both. It counts an outage twice if it
// leaves three sides, which is too rare to matter in these tests.
fn chance_fabric_is_apart(network: Network) -> F64 {
  leaves = network.chosen.size
  spines = network.links.size / leaves
  var total = 0.0
  for sides in 1..1 << (leaves - 1) {
    var chance = 1.0
    for spine in 0..spines {
      var down = [1.0, 1.0]
      for leaf in 0..leaves {
        down[(sides >> leaf) & 1] *= network.links[leaf * spines + spine].failure_probability
      }

      chance *= down[0] + down[1] - down[0] * down[1]
    }

    total += chance
  }

  total
}

test "eight leaves on 128 spines are eight times as likely to be apart as one is to be cut off" {
  set_time_limit(120s)
  network = networks.fabric(8, 128, 0.01)
  result = network.estimate(Options { seed: each(0..4) })
  expect is_accurate(result, 8.0 * 0.01.powi(128), Tolerance { error_below: 0.01 })
}

test "each leaf's own links are among the likeliest cuts" {
  (leaves, spines) = each((4, 32), (3, 24))
  network = networks.fabric(leaves, spines, 0.01)
  result = network.estimate()
  expect result.cuts[..leaves].map(cut => cut.links).sorted()
    == List.filled_by(leaves, leaf => List.filled_by(spines, spine => leaf * spines + spine))
  expect is_accurate(result, chance_fabric_is_apart(network), Tolerance { error_below: 0.01 })
}

test "any fabric gets its odds, with uneven links that are listed in any order" (seed: u32) {
  var rng = random.new(seed)
  q = [0.05, 0.01, 1e-4][rng.below(3)]
  unevenness = [0.0, 0.05, 0.5][rng.below(3)]
  var network = networks.fabric(rng.between(3, 6), rng.between(5, 32), q)
  for edit each in network.links {
    each.failure_probability = q.pow(1.0 + unevenness * rng.float())
  }

  truth = chance_fabric_is_apart(network)
  rng.shuffle(edit network.links)
  result = network.estimate(Options { orders: 500, seed, max_cuts: 0 })
  expect is_accurate(result, truth, Tolerance { error_below: 0.25, errors: 5.0 })
}

test "a wide cut is found when it's around several chosen nodes, and not just one" {
  // Each leaf is a sturdy ring of three chosen nodes, which share its links to the spines.
  var network = Network { links: [], chosen: [] }
  for leaf in 0..4 {
    for at in 0..3 {
      network.chosen.push("{leaf}.{at}")
      network.links.push(link("{leaf}.{at}", "{leaf}.{(at + 1) % 3}", 1e-100))
    }

    for spine in 0..48 {
      network.links.push(link("{leaf}.{spine % 3}", "spine {spine}", 0.01))
    }
  }

  result = network.estimate(Options { orders: 2000, seed: each(0..4) })
  truth = chance_fabric_is_apart(networks.fabric(4, 48, 0.01))
  expect is_accurate(result, truth, Tolerance { error_below: 0.05 })
}

test "wide cuts and narrow ones of the same strength all count" {
  // Two of the leaves are each on a ring with two more chosen nodes. Any two of a ring's three
  // links are as likely to be down together as a leaf's 48 are.
  var network = networks.fabric(4, 48, 0.01)
  for leaf in 0..2 {
    ring: List<Text> = ["leaf {leaf}", "east {leaf}", "west {leaf}"]
    network.chosen.extend(ring[1..])
    for at, node in ring { network.links.push(link(node, ring[(at + 1) % 3], 1e-48)) }
  }

  result = network.estimate(Options { orders: 2000, seed: each(0..4) })
  truth = 6e-96 + chance_fabric_is_apart(networks.fabric(4, 48, 0.01))
  expect is_accurate(result, truth, Tolerance { error_below: 0.05 })
}

test "where there are too many wide cuts to sample, the error says so" {
  (size, q) = (each(8, 64, 160), 1e-6)
  network = networks.zigzag(size, q)
  options = Options { orders: 100, seed: each(0..4), max_cuts: 0 }
  result = network.estimate(options)
  log10_truth = F64(2 * size) * (q * (1.0 + 5.0.sqrt()) / 2.0).log10()
  expect 10.0.pow(log10_truth - result.log10_probability).is_near(1.0, 4.0 * result.relative_error)
  expect (result.relative_error < 0.25) == (size == 8)
  expect (result.method == :unresolved) == (size != 8)
}

test "an infinite relative error of odds that underflow doesn't make the standard error NaN" {
  network = networks.zigzag(1100, 1e-6)
  result = network.estimate(Options { orders: 2, max_cuts: 0 })
  expect result.relative_error == F64.infinity() and result.standard_error == 0.0
  expect result.method == :unresolved
}

test "the weakest cut is listed even if no order met it" {
  network = networks.zigzag(64, 0.1)
  result = network.estimate(Options { orders: 2, seed: each(0..4) })
  expect is_close(result.cuts[0].probability, 1e-128)
}

test "a weakest cut doesn't hide billions of stronger ones that together matter as much or more" {
  // Each of 32 routes from s to the hub can be cut in two places. The rungs between them keep them
  // from being simplified, and are too flimsy to change the odds.
  var links = List<connected.Link>()
  for at in 0..32 {
    links.append([
      link("s", "{at}", 1e-3),
      link("{at}", "hub", 1e-3),
      link("{at}", "{(at + 1) % 32}", 1.0 - 1e-12),
    ])
  }

  // A bridge leads on to t. Only its first two links make a cut that counts.
  chance_wide = (2e-3 - 1e-6).powi(32)
  chance_narrow = chance_wide * each(0.01, 1.0, 10.0)
  q = chance_narrow.sqrt()
  links.append([
    link("hub", "a", q),
    link("hub", "b", q),
    link("a", "b", q),
    link("a", "t", q * q),
    link("b", "t", q * q),
  ])

  result = estimate(links, ["s", "t"], Options { orders: 1000, seed: each(0..3) })
  expect is_accurate(result, chance_wide + chance_narrow, Tolerance { error_below: 0.05 })
}

test "three leaves on 128 spines, whose odds are spread over very many cuts, get an honest error" {
  set_time_limit(120s)
  network = networks.fabric(3, 128, 0.1)
  result = network.estimate(Options { seed: 11, max_cuts: 0 })
  expect is_accurate(result, chance_fabric_is_apart(network), Tolerance { error_below: 0.25 })
}

test "spines that are all a hundred leaves' weakest cut get enough of the orders" {
  network = networks.fabric(100, 8, each(0.0, 1e-9)).with_others_at(0.01)
  result = network.estimate(Options { orders: 1000 })
  expect is_accurate(result, 1e-16, Tolerance { error_below: 0.05 })
}

// The odds of a fabric whose spines can fail. With so many leaves, it's only ever parted by losing
// every spine, or by some leaf losing its links to those that are up.
fn chance_many_leaves_are_apart(leaves: Int, spines: Int, link_down: F64, spine_down: F64) -> F64 {
  var total = spine_down.powi(spines), ways = 1.0
  for up in 1..=spines {
    ways *= F64(spines + 1 - up) / F64(up)
    chance_cut_off = -(F64(leaves) * (-link_down.powi(up)).log1p()).expm1()
    total += ways * (1.0 - spine_down).powi(up) * spine_down.powi(spines - up) * chance_cut_off
  }

  total
}

test "many leaves that share a few spines get their odds, whether links, spines or both are weak" {
  set_time_limit(120s)
  (leaves, spines) = each((64, 6), (300, 4), (200, 8))
  (link_down, spine_down) =
    each((1e-3, 1e-5), (1e-3, 1e-3), (1e-3, 1e-2), (1e-4, 1e-2), (1e-6, 1e-2))
  network = networks.fabric(leaves, spines, link_down).with_others_at(spine_down)
  result = network.estimate(Options { orders: 4000, max_cuts: 1 })
  truth = chance_many_leaves_are_apart(leaves, spines, link_down, spine_down)
  expect is_accurate(result, truth, Tolerance { error_below: 0.07 })
}

test "a ring round a hub is cut by the hub and any two of its links, however far apart" {
  (size, q) = (1000, 1e-9)
  ring = List.filled_by(size, at => link("{at}", "{(at + 1) % size}", q))
  links = ring + ring.map(each => link(each.from, "hub", q))
  options = Options { orders: 2000, seed: each(0..3), max_cuts: 1 }
  result = estimate(links, ring.map(each => each.from), options, [networks.node("hub", 1e-3)])
  truth = 1e-3 * F64(size * (size - 1) / 2) * q * q
  expect is_accurate(result, truth, Tolerance { error_below: 0.1 })
}

test "all eight spines aren't reported as a cut, if another chosen node is on just two of them" {
  // A case that only counts the leaves passes over all eight.
  var network = networks.fabric(5, 8, 0.0)
  network.chosen.push("stray")
  network.links.append([link("stray", "spine 0", 0.0), link("stray", "spine 1", 0.0)])
  network = network.with_others_at(0.1)
  options = Options { orders: 500, seed: each(0..8) }
  result = network.estimate(options)
  expect result.cuts.map(cut => cut.nodes) == [[0, 1]]
  expect is_accurate(result, 0.01, Tolerance { error_below: 0.1 })
}
