// Routes that can't be taken apart at their junctions, since a backup link goes round them.
import connected { Link, Options }
import random
import ../tests/shared/accuracy { check, right_or_warned }
import ../tests/shared/networks { Ladders }
import ./networks/ladders { chance_all_cut, route }

// Three stretches in any order, with a link round them all. One has most of the risk, one has the
// weakest cut, and one is the slowest to be joined in a plain order.
fn check_any_bypassed_route(seed: Int) {
  var rng = random.new(seed)
  q = [3e-3, 1e-3][rng.below(2)]
  count = rng.between(4, 7)
  rungs = (F64(rng.between(10, 100)) / (q * q)).pow(1.0 / F64(count)).to_int_clamped(1, 100)
  risky = Ladders { count, rungs, failure_probability: q }
  weakest = Ladders { count: 1, rails: 2 * count - 2, rungs: 1, failure_probability: q }
  var slow = Ladders { count: 1, rungs: rng.between(15, 30), failure_probability: 0.01 }
  while chance_all_cut(slow) > 1e-3 * chance_all_cut(risky) { slow.count += 1 }

  var stretches = [risky, weakest, slow]
  rng.shuffle(edit stretches)
  var network = route(stretches[0], stretches[1], stretches[2])
  backup = Link { from: "s", to: "t", failure_probability: [0.5, 1e-6][rng.below(2)] }
  network.links.push(backup)
  truth = chance_all_cut(risky) + 2.0 * q.powi(weakest.rails) + chance_all_cut(slow)
  odds = network.estimate(Options { orders: 500, seed })
  check("route {seed}, with a backup", odds, backup.failure_probability * truth, right_or_warned)
}

fn main() {
  for seed in 0..10 { check_any_bypassed_route(seed) }
}
