// Networks that take too long for the gate. Build this with `stet build slow/largest.stet`, and run
// it on a quiet machine.
import ../tests/shared/accuracy { Tolerance, check, right_or_warned }
import ../tests/shared/networks { Ladders, Network }
import ../test/networks/hubs { check_growth, pods, q, sites }
import ../test/networks/ladders { sites_and_town }

// `large` has four times the links.
fn check_known(name: Str, small: Network, large: Network, truths: [F64], may_warn: Bool = false) {
  for at, odds in check_growth(name, small, large, orders: 100, most: 6.0) {
    check(name, odds, truths[at], Tolerance { may_warn })
  }
}

fn main() {
  check_known("sites", sites(15_000), sites(60_000), [3.000e-4, 1.199e-3])
  check_known("pods", pods(10_000), pods(40_000), [2.000e-4, 7.997e-4])
  check_known(
    "sites, failing nodes",
    sites(15_000).with_others_at(q),
    sites(60_000).with_others_at(q),
    [1.239e-3, 4.390e-3],
    may_warn: true,
  )

  long = Ladders { count: 4, rungs: 200, failure_probability: 0.01 }
  town = sites_and_town(20_000, 2, 1e-7, 1e-9, long)
  check("town, 20,000 sites", town.estimate(), 1.696e-7, right_or_warned)
}
