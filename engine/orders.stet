// Draws random orders in which links are repaired (permutation Monte Carlo, with merging).
//
// Given the order, the wait for each merge of two groups is exponential, and its rate is the total
// of the links that still lie between groups. So the chance that the chosen nodes are still apart
// at time 1 can be computed, and nothing has to fail in the simulation.
//
// An order passes over each repair that would finish the joining, and goes on until only those are
// left. The chance of finishing at each stage is then computed too. If orders stopped there, the
// long ones, which hold most of the probability, would hardly ever be drawn.
import random
import ./graph { Graph }
import ./groups { Groups }
import ./lateness

pub data Draw {
  // The logarithm of an unbiased estimate of the chance that the chosen nodes are apart.
  log_chance: F64,
  // The edges that were passed over, in ascending order. They're a cut with no edge to spare.
  cut: List<Size>,
}

// The wait between two merges: the total rates of the repairs that would lead to another stage, and
// of those that would finish the joining.
data Stage { onward_rate: F64, finish_rate: F64 }

fn Stage.rate(self) -> F64 { @onward_rate + @finish_rate }

pub fn draw(core: Graph, edit rng: random.Rng) -> Draw {
  var repairs =
    List.filled_by(core.edges.size, at => (repair_time(core.edges[at].rate, edit rng), at))
  repairs.sort_by(((time, _)) => time)

  // No repair can finish the joining until the chosen nodes are in just two groups.
  var groups = Groups.new(core.is_chosen), two_groups_since = 0
  for (_, at) in repairs {
    if groups.chosen_count > 2 { two_groups_since = groups.merge_count + 1 }
    _ = groups.join_unless_final(core.edges[at].from, core.edges[at].to)
  }

  // Note each edge's rate at the last stage where it leads onward and the first where it finishes.
  var stages = List.filled(groups.merge_count + 1, Stage { onward_rate: 0.0, finish_rate: 0.0 })
  var cut = List<Size>()
  for at, edge in core.edges {
    if groups.joined_since(edge.from, edge.to) is some(stage) {
      stages[stage - 1].onward_rate += edge.rate
      continue
    }

    cut.push(at)
    since =
      [edge.from, edge.to].map(end => groups.chosen_since(end) else panic("it was passed over"))
    stage = max(two_groups_since, max(since[0], since[1]))
    stages[stage].finish_rate += edge.rate
    if stage > 0 { stages[stage - 1].onward_rate += edge.rate }
  }

  for at in reverse 1..stages.size { stages[at - 1].onward_rate += stages[at].onward_rate }
  for at in 1..stages.size { stages[at].finish_rate += stages[at - 1].finish_rate }
  Draw { log_chance: log_chance_unfinished(stages, edit rng), cut }
}

fn repair_time(rate: F64, edit rng: random.Rng) -> F64 {
  if rate == 0.0 { F64.infinity() } else { (1.0 - rng.float()).ln().abs() / rate }
}

// Terms that are this much smaller than the total, about 1e-11 of it, are lost in its rounding.
const log_negligible = -25.0

// Adds up, over the stages, the chance of finishing at that stage and being late.
fn log_chance_unfinished(stages: [Stage], edit rng: random.Rng) -> F64 {
  first = stages.find_where(stage => stage.finish_rate > 0.0) else return 0.0
  last = stages.find_where(stage => stage.onward_rate == 0.0) else panic("the last stage finishes")
  wait_rates = stages.map(stage => stage.rate())
  var log_reached = List.filled(last + 1, 0.0)
  for at in first..last {
    log_reached[at + 1] = log_reached[at] + (stages[at].onward_rate / wait_rates[at]).ln()
  }

  // Each term costs as much as the whole order. The last few usually hold the total, so further
  // back, one term that's picked at random stands for a longer and longer block of them.
  var log_total = -F64.infinity(), end = last + 1
  while end > first {
    block = min(1 + (last + 1 - end) / 8, end - first)
    end -= block
    at = end + rng.below(block)
    log_late = lateness.log_chance_late(wait_rates[..at + 1])
    log_finish = log_reached[at] + (stages[at].finish_rate / wait_rates[at]).ln()
    log_total = log_sum(log_total, F64(block).ln() + log_finish + log_late)

    // Finishing at any earlier stage is less likely still to be late.
    if log_late < log_total + log_negligible { break }
  }

  log_total
}

fn log_sum(a: F64, b: F64) -> F64 {
  if a == -F64.infinity() { b } else { max(a, b) + (-(a - b).abs()).exp().log1p() }
}
