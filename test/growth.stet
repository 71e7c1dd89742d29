// Checks that the time is about proportional to the links, on networks with very many sites round a
// few hubs. slow/largest.stet has larger ones, with a tighter limit.
import random
import ../tests/shared/accuracy { check }
import ../tests/shared/networks { Ladders, Network }
import ./networks/hubs { check_growth, pods, q, sites, timed }

// Sites whose chosen node is behind a few layers of switches. The seed decides their shape, how
// many hubs they share, whether their links are alike, how many of the first ones have no chosen
// node, and whether nodes fail.
fn any_sites(seed: Int, count: Int) -> Network {
  var rng = random.new(seed), network = Network {}
  (hubs, width, layers) = (rng.between(2, 4), rng.between(2, 4), rng.between(1, 3))
  unevenness = [0.0, 0.5][rng.below(2)]
  first_chosen = count * rng.below(3) / 3
  has_failing_nodes = rng.chance(0.5)
  starts: List<Text> = List.filled_by(hubs, hub => "h{hub}")
  site = Ladders { rails: width, rungs: layers, failure_probability: q }
  for at in 0..count {
    network.links.append(
      site.with_uneven_rails(starts, "s{at}", () => q.pow(1.0 + unevenness * rng.float()))
    )
    if at >= first_chosen { network.chosen.push("s{at}") }
  }

  if has_failing_nodes { network.with_others_at(q) } else { network }
}

fn main() {
  // Two orders leave just the work that comes before them. Eight times the links would take 64
  // times as long if that were quadratic. It's up to 22 as it is, since only the smaller network
  // fits in the cache.
  for seed in 0..12 {
    _ = check_growth("shape {seed}", any_sites(seed, 1000), any_sites(seed, 8000), 2, most: 32.0)
  }

  check("sites", timed(sites(15_000), orders: 100, seed: 0).odds, 3.000e-4)
  check("pods", timed(pods(10_000), orders: 100, seed: 0).odds, 2.000e-4)
}
