// Towns that are easy to miss among many chosen sites. Each takes too long for an ordinary test.
import connected { Options }
import ../tests/shared/accuracy { Tolerance, check }
import ../tests/shared/networks { Ladders, Network }
import ./networks/ladders { chance_all_cut, check_each, sites_and_town, ten_seeds }

fn main() {
  long = Ladders { count: 4, rungs: 200, failure_probability: 0.01 }
  everyone = sites_and_town(1000, 2, 1e-7, 1e-9, long)
  check_each("town, two hubs", everyone, 1.694e-7, ten_seeds())
  two = Network { ..everyone, chosen: ["leaf 0", "town"] }
  check("town, one site", two.estimate(), 1.694e-7, Tolerance { error_below: 0.03 })
  on_seven = sites_and_town(1000, 7, 0.01, 0.0, Ladders { ..long, rungs: 100 })
  check_each("town, seven hubs", on_seven, 1.103e-8, ten_seeds())

  // Here the hubs are the town's weakest cut, and it has about a third of the risk.
  wide = Ladders { count: 8, rungs: 10, failure_probability: 1e-3 }
  q = 2.3e-22
  on_weak = sites_and_town(3000, 2, q, q, wide)
  options = List.filled_by(20, seed => Options { orders: 300, seed })
  check_each(
    "town, weak hubs",
    on_weak,
    chance_all_cut(wide) + 3000.0 * (3.0 * q * q) + q * q,
    options,
  )
}
