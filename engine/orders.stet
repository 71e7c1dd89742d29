// Draws random orders in which links are repaired (permutation Monte Carlo, with merging).
//
// Given the order, the wait for each merge of two groups is exponential, and its rate is the total
// of the links that still lie between groups. So the chance that the chosen nodes are still apart
// at time 1 can be computed, and nothing has to fail in the simulation.
import random
import ./graph { Graph }
import ./groups { Groups }
import ./lateness

// Returns the logarithm of an unbiased estimate of the chance that the chosen nodes are apart.
pub fn draw(core: Graph, edit rng: random.Rng) -> F64 {
  var repairs =
    List.filled_by(core.edges.size, at => (repair_time(core.edges[at].rate, edit rng), at))
  repairs.sort_by(((time, _)) => time)

  var groups = Groups.new(core.is_chosen)
  for (_, at) in repairs {
    groups.join(core.edges[at].from, core.edges[at].to)
    if groups.chosen_count == 1 { break }
  }

  // An edge counts toward every wait until its ends are joined.
  last = groups.merge_count - 1
  var wait_rates = List.filled(groups.merge_count, 0.0)
  for edge in core.edges {
    wait_rates[groups.merge_that_joined(edge.from, edge.to) else last] += edge.rate
  }

  for wait in reverse 0..last { wait_rates[wait] += wait_rates[wait + 1] }
  lateness.log_chance_late(wait_rates)
}

fn repair_time(rate: F64, edit rng: random.Rng) -> F64 {
  if rate == 0.0 { F64.infinity() } else { (1.0 - rng.float()).ln().abs() / rate }
}
