// A region with very many cuts, in a network whose weakest cut is somewhere else.
import connected { Estimate, Options, estimate }
import random
import ./model
import ./shared/accuracy { Tolerance, even_if_unresolved, is_accurate, is_close, right_or_warned }
import ./shared/networks { Ladders, Network, link }

// A network from s to t, and the chance that they're apart.
data Region { links: List<connected.Link>, chance_apart: F64 }

fn Region.of(network: Network) -> Region {
  Region { links: network.links, chance_apart: model.chance_apart_by_sweep(network) }
}

fn Region.renamed(self, new_name: fn(Str) -> Text) -> List<connected.Link> {
  @links.map(each => link(new_name(each.from), new_name(each.to), each.failure_probability))
}

fn Region.side_by_side(self, count: Int) -> Region {
  var links = List<connected.Link>()
  for at in 0..count {
    links.append(@renamed(name => if name == "s" or name == "t" { name } else { "{at}/{name}" }))
  }

  Region { links, chance_apart: @chance_apart.powi(count) }
}

fn Region.followed_by(self, next: Region, junction: Str = "hub") -> Region {
  Region {
    links: @renamed(name => if name == "t" { junction } else { name })
      + next.renamed(name => if name == "s" {
        junction
      } else if name == "t" {
        name
      } else {
        "+{name}"
      }),
    chance_apart: @chance_apart + next.chance_apart - @chance_apart * next.chance_apart,
  }
}

// With a link all the way round it, it can't be taken apart at its junctions.
fn Region.bypassed(self, q: F64 = 1.0 - 1e-9) -> Region {
  Region { links: @links + [link("s", "t", q)], chance_apart: @chance_apart * q }
}

fn Region.maybe_bypassed(take self, is_bypassed: Bool) -> Region {
  if is_bypassed { @bypassed() } else { self }
}

// A bridge that's about this likely to fail.
fn bridge(chance_apart: F64) -> Region { Region.of(networks.bridge((chance_apart / 2.0).sqrt())) }

fn Region.estimate(self, orders: connected.OrderCount, seed: Int) -> Estimate {
  estimate(@links, ["s", "t"], Options { orders, seed, max_cuts: 1 })
}

test "a sturdy bridge doesn't hide twenty long ladders that fail a hundred times as often" {
  set_time_limit(120s)
  ladders = Region.of(networks.strip(2, 20, 0.1, 0.1)).side_by_side(20)
  whole =
    ladders.followed_by(bridge(ladders.chance_apart / 100.0)).maybe_bypassed(each(false, true))
  result = whole.estimate(orders: 300, seed: each(1, 2))
  expect is_accurate(result, whole.chance_apart, even_if_unresolved)
  expect 0.2 < result.probability / whole.chance_apart < 5.0
}

// Each of these has far more cuts than links, in a different way.
fn any_wide_region(edit rng: random.Rng) -> Region {
  q = [0.2, 0.05, 1e-3][rng.below(3)]
  match rng.below(3) {
    0 => Region.of(networks.strip(2, rng.between(1, 3), q, q)).side_by_side(rng.between(6, 12))
    1 => Region.of(networks.zigzag(rng.between(2, 3), q)).side_by_side(rng.between(4, 12))
    else => Region.of(networks.strip(3, 2, q, 0.9)).side_by_side(rng.between(4, 8))
  }
}

test "the odds of a wide region and a narrow part add up, whichever is weaker or comes first" (
  seed: u32,
) {
  set_time_limit(120s)
  var rng = random.new(seed)
  wide = any_wide_region(edit rng)
  narrow = bridge(wide.chance_apart * [0.01, 0.1, 1.0, 10.0][rng.below(4)])
  whole = if rng.chance(0.5) { wide.followed_by(narrow) } else { narrow.followed_by(wide) }
  result = whole.maybe_bypassed(rng.chance(0.5)).estimate(orders: 200, seed)
  expect is_accurate(result, whole.chance_apart, Tolerance { ..even_if_unresolved, errors: 5.0 })
}

// The bridge has the weakest cut, and the ladders have 99% of the odds.
fn three_ladders_and_bridge() -> Region {
  ladders = Region.of(networks.strip(2, 200, 1e-3, 1e-3)).side_by_side(3)
  ladders.followed_by(Region.of(networks.bridge(2.0207e-7)))
}

test "a hundred orders are enough for three long ladders and a bridge that meet at a junction" {
  set_time_limit(120s)
  whole = three_ladders_and_bridge()
  expect whole.links.size == 1811
  for seed in 0..40 {
    result = estimate(whole.links, ["s", "t"], Options { orders: 100, seed })
    expect is_accurate(result, 8.248e-12)
  }
}

// These cuts aren't wide, so it's the blend alone that widens the error.
test "a blend of too few orders gets an error that allows for a long tail" {
  set_time_limit(120s)
  whole = three_ladders_and_bridge().bypassed()
  expect is_close(whole.chance_apart, 8.248e-12, 1e-4)
  results = List.filled_by(40, seed => whole.estimate(orders: 100, seed))
  expect results.count(result => result.method == :unresolved) >= 30
  for result in results {
    expect is_accurate(result, whole.chance_apart, even_if_unresolved)
  }

  // Where a few orders made up the answer, the error reaches the ceiling, which here is 1.
  expect results.any(result => is_close(result.probability + result.standard_error, 1.0))
}

test "a sturdy pair of nodes doesn't hide ladders whose nodes fail a hundred times as often" {
  set_time_limit(120s)
  ladder = networks.strip(2, 5, 0.0, 0.0).with_others_at(1e-3)
  ladders = Region.of(ladder).side_by_side(6)
  pair = Region { links: networks.bridge(0.0).links, chance_apart: ladders.chance_apart / 100.0 }
  whole = ladders.followed_by(pair).maybe_bypassed(each(false, true))
  var network = Network { links: whole.links, chosen: ["s", "t"] }.with_others_at(1e-3)
  network.nodes.retain(each => each.name != "hub")
  for edit each in network.nodes {
    if each.name.starts_with("+") { each.failure_probability = pair.chance_apart.sqrt() }
  }

  result = network.estimate(Options { orders: 1000, seed: each(0..3) })
  expect is_accurate(result, whole.chance_apart, even_if_unresolved)
  expect 0.2 < result.probability / whole.chance_apart < 5.0
}

// As many of one kind of ladder as make its odds at most `chance_apart`.
fn ladders_within(chance_apart: F64, rungs: Int, q: F64) -> Region {
  one = Region.of(networks.strip(2, rungs, q, q))
  one.side_by_side((chance_apart.ln() / one.chance_apart.ln()).ceil().to_int_clamped(1, 100))
}

// Three stretches in any order. One has most of the risk, one the weakest cut, and one is the
// slowest to be joined in a plain order.
fn any_route(edit rng: random.Rng) -> Region {
  q = [1e-2, 3e-3][rng.below(2)]
  risky = Region.of(networks.strip(2, rng.between(10, 20), q, q)).side_by_side(rng.between(5, 7))
  short = ladders_within(risky.chance_apart * [0.1, 1.0][rng.below(2)], 1, q)
  slow = ladders_within(risky.chance_apart * [1e-4, 0.1][rng.below(2)], rng.between(10, 20), 0.04)
  var stretches: List<Region> = [risky, short, slow]
  rng.shuffle(edit stretches)
  stretches[0].followed_by(stretches[1].followed_by(stretches[2]), "gate")
}

test "a route's odds count every stretch, whether or not its junctions are chosen or can fail" (
  seed: u32,
) {
  set_time_limit(120s)
  var rng = random.new(seed)
  route = any_route(edit rng)
  chosen: List<Text> = ["s", "t", "gate", "+hub"]
  gate = networks.node("gate", route.chance_apart * [0.0, 0.1][rng.below(2)])
  options = Options { orders: 200, seed, max_cuts: 1 }
  result = estimate(route.links, chosen[..rng.between(2, 4)], options, [gate])
  expect is_accurate(result, route.chance_apart + gate.failure_probability, right_or_warned)
}

test "a stretch that hardly matters doesn't widen a route's error, which still covers its scatter" {
  set_time_limit(120s)
  short = Region.of(networks.strip(2, 1, 1e-3, 1e-3))
  route = short.side_by_side(4).followed_by(short.side_by_side(6))
  misses = List.filled_by(40, seed => {
    result = route.estimate(orders: 400, seed)

    // If the safer stretch got its quarter of the orders by chance, that alone would give 0.029.
    expect result.relative_error < 0.025
    (result.probability - route.chance_apart) / result.standard_error
  })

  expect (misses.sum(miss => miss * miss) / 40.0).sqrt() < 1.2
}

// Far more sites than orders, each with a link to every hub, and a few towns behind ladders whose
// rails start at each hub in turn. The hubs fail too seldom to change the towns' odds.
test "the odds count every chosen node, however many others there are" (seed: u32) {
  set_time_limit(120s)
  var rng = random.new(seed)
  (hubs, hub_factor) = [(2, 0.01), (3, 0.01), (7, 0.0), (2, 1.0), (2, 3.0)][rng.below(5)]
  q = [1e-2, 1e-3][rng.below(2)]
  rungs = rng.between(10, 25)
  (ladders, towns) = (rng.between(2, 8), rng.between(1, 3))
  towns_part = F64(towns) * Region.of(networks.strip(2, rungs, q, q)).chance_apart.powi(ladders)

  sites = rng.between(150, 300)
  sites_part = towns_part * [1e-3, 0.1, 1.0][rng.below(3)]

  // A site loses each hub by its link or by the hub itself, but losing all the hubs only counts
  // once.
  ways = F64(sites) * (1.0 + hub_factor).powi(hubs) - F64(sites - 1) * hub_factor.powi(hubs)
  link_down = (sites_part / ways).pow(1.0 / F64(hubs))
  var network = networks.fabric(sites, hubs, link_down).with_others_at(hub_factor * link_down)
  starts: List<Text> = List.filled_by(hubs, at => "spine {(at + 1) % hubs}")
  to_town = Ladders { count: ladders, rungs, failure_probability: q }
  for town in 0..towns {
    network.links.append(to_town.between(starts, "town {town}"))
    network.chosen.push("town {town}")
  }

  options = Options { orders: 100, seed, max_cuts: 1 }
  result = network.estimate(options)
  expect is_accurate(result, towns_part + sites_part, right_or_warned)
}
