// Draws random orders in which links are repaired (permutation Monte Carlo, with merging).
//
// Given the order, the wait for each merge of two groups is exponential, and its rate is the total
// of the links that still lie between groups. So the chance that the chosen nodes are still apart
// at time 1 can be computed, and nothing has to fail in the simulation.
import random
import ./graph { Graph }
import ./groups { Groups }
import ./lateness

pub data Draw {
  // The logarithm of an unbiased estimate of the chance that the chosen nodes are apart.
  log_chance: F64,
  // The edges that kept the chosen nodes apart the longest, in ascending order. Putting back any
  // one of them would join the chosen nodes.
  cut: List<Size>,
}

pub fn draw(core: Graph, edit rng: random.Rng) -> Draw {
  var repairs =
    List.filled_by(core.edges.size, at => (repair_time(core.edges[at].rate, edit rng), at))
  repairs.sort_by(((time, _)) => time)

  // The order goes on past the repair that would finish the joining, to find the rest of the cut.
  var groups = Groups.new(core.is_chosen), cut = List<Size>(), last = 0
  for (_, at) in repairs {
    if groups.join_unless_final(core.edges[at].from, core.edges[at].to) { continue }
    if cut.is_empty() { last = groups.merge_count }
    cut.push(at)
  }

  // An edge counts toward every wait until its ends are joined.
  var wait_rates = List.filled(last + 1, 0.0)
  for edge in core.edges {
    wait_rates[min(groups.merge_that_joined(edge.from, edge.to) else last, last)] += edge.rate
  }

  for wait in reverse 0..last { wait_rates[wait] += wait_rates[wait + 1] }
  Draw { log_chance: lateness.log_chance_late(wait_rates), cut: cut.sorted() }
}

fn repair_time(rate: F64, edit rng: random.Rng) -> F64 {
  if rate == 0.0 { F64.infinity() } else { (1.0 - rng.float()).ln().abs() / rate }
}
