// Networks with very many sites round a few hubs, and ways to time them.
import connected { Estimate, Options }
import ../../tests/shared/networks { Ladders, Network, link }

pub data TooSlow { name: Text, growth: F64 }

pub const q = 1e-4

// Each site has two switches, and each switch has a link to one of two hubs.
pub fn sites(count: Int) -> Network {
  var network = Network {}
  for at in 0..count {
    network.links.append(
      Ladders { rungs: 1, failure_probability: q }.between(["h0", "h1"], "s{at}")
    )
    network.chosen.push("s{at}")
  }

  network
}

// Each pod has two racks under two switches, and each switch has a link to both hubs.
pub fn pods(count: Int) -> Network {
  var network = Network {}
  for at in 0..count {
    ends: List<Text> = ["left {at}", "right {at}", "h0", "h1"]
    for switch in ["a", "b"] {
      for end in ends { network.links.push(link("{switch}{at}", end, q)) }
    }

    network.chosen.extend(ends[..2])
  }

  network
}

pub data Timed { odds: Estimate, seconds: F64 }

pub fn timed(network: Network, orders: connected.OrderCount, seed: Int) -> Timed {
  start = Clock.monotonic()
  odds = network.estimate(Options { orders, seed })
  Timed { odds, seconds: (Clock.monotonic() - start).float_seconds() }
}

// Returns both answers. A blend, or other work on the machine, can slow any one call. So there are
// a few tries, with different seeds.
pub fn check_growth(
  name: Str,
  small: Network,
  large: Network,
  orders: connected.OrderCount,
  most: F64,
) -> List<Estimate> {
  var growth = 0.0
  for seed in 0..4 {
    (first, second) = (timed(small, orders, seed), timed(large, orders, seed))
    growth = second.seconds / first.seconds
    Console.print("{name}: {first.seconds.to_fixed(2)} s, then {second.seconds.to_fixed(2)} s")
    if growth <= most { return [first.odds, second.odds] }
  }

  fail TooSlow { name, growth }
}
