// Draws random orders in which links are repaired (permutation Monte Carlo, with merging).
//
// Given the order, the wait for each merge of two groups is exponential, and its rate is the total
// of the links that still lie between groups. So the chance that the chosen nodes are still apart
// at time 1 can be computed, and nothing has to fail in the simulation.
//
// An order passes over each repair that would finish the joining, and goes on until only those are
// left. The chance of finishing at each stage is then computed too. If orders stopped there, the
// long ones, which hold most of the probability, would hardly ever be drawn.
import random
import ./graph { Edge, Graph }
import ./groups { Groups }
import ./head_start { Split }
import ./lateness

pub data Draw {
  // The logarithm of an unbiased estimate of the chance that the chosen nodes are apart.
  log_chance: F64,
  // The edges that were passed over, in ascending order. They're a cut with no edge to spare.
  cut: List<Size>,
}

// The wait between two merges: the total rates of the repairs that would lead to another stage, and
// of those that would finish the joining.
data Stage { onward_rate: F64, finish_rate: F64 }

fn Stage.rate(self) -> F64 { @onward_rate + @finish_rate }

// Returns none if the head start alone joins the chosen nodes, which only rounding allows.
pub fn draw(core: Graph, splits: [Split], edit rng: random.Rng) -> Draw? {
  var groups = Groups.new(core.is_chosen), racing = List<Size>()
  for at, edge in core.edges {
    if rng.float() < splits[at].chance_up_early {
      groups.join(edge.from, edge.to)
    } else {
      racing.push(at)
    }
  }

  if groups.chosen_count < 2 { return none }
  racing.retain(at => groups.are_apart(core.edges[at].from, core.edges[at].to))
  edges = racing.map(at => Edge { ..core.edges[at], rate: splits[at].racing_rate })
  stages = race(edges, edit groups, edit rng)
  Draw {
    log_chance: log_chance_unfinished(stages, edit rng),
    cut: racing.filter(at => groups.are_apart(core.edges[at].from, core.edges[at].to)),
  }
}

// Repairs the edges, which lie between groups, in a random order, and returns that order's stages.
fn race(edges: [Edge], edit groups: Groups, edit rng: random.Rng) -> List<Stage> {
  var repairs = edges.map(edge => (repair_time(edge.rate, edit rng), edge))
  repairs.sort_by(((time, _)) => time)

  // No repair can finish the joining until the chosen nodes are in just two groups.
  start = groups.merge_count
  var two_groups_since = start
  for (_, edge) in repairs {
    if groups.chosen_count > 2 { two_groups_since = groups.merge_count + 1 }
    _ = groups.join_unless_final(edge.from, edge.to)
  }

  // Note each edge's rate at the last stage where it leads onward and the first where it finishes.
  var stages =
    List.filled(groups.merge_count - start + 1, Stage { onward_rate: 0.0, finish_rate: 0.0 })
  for edge in edges {
    if groups.joined_since(edge.from, edge.to) is some(merges) {
      stages[merges - start - 1].onward_rate += edge.rate
      continue
    }

    from = groups.chosen_since(edge.from) else panic("it was passed over")
    to = groups.chosen_since(edge.to) else panic("it was passed over")
    stage = max(two_groups_since, max(from, to)) - start
    stages[stage].finish_rate += edge.rate
    if stage > 0 { stages[stage - 1].onward_rate += edge.rate }
  }

  for at in reverse 1..stages.size { stages[at - 1].onward_rate += stages[at].onward_rate }
  for at in 1..stages.size { stages[at].finish_rate += stages[at - 1].finish_rate }
  stages
}

fn repair_time(rate: F64, edit rng: random.Rng) -> F64 {
  if rate == 0.0 { F64.infinity() } else { (1.0 - rng.float()).ln().abs() / rate }
}

// Terms that are this much smaller than the total, about 1e-11 of it, are lost in its rounding.
const log_negligible = -25.0

// Adds up, over the stages, the chance of finishing at that stage and being late.
fn log_chance_unfinished(stages: [Stage], edit rng: random.Rng) -> F64 {
  first = stages.find_where(stage => stage.finish_rate > 0.0) else return 0.0
  last = stages.find_where(stage => stage.onward_rate == 0.0) else panic("the last stage finishes")
  wait_rates = stages.map(stage => stage.rate())
  var log_reached = List.filled(last + 1, 0.0)
  for at in first..last {
    log_reached[at + 1] = log_reached[at] + (stages[at].onward_rate / wait_rates[at]).ln()
  }

  // Each term costs as much as the whole order. The last few usually hold the total, so further
  // back, one term that's picked at random stands for a longer and longer block of them.
  var log_total = -F64.infinity(), end = last + 1
  while end > first {
    block = min(1 + (last + 1 - end) / 8, end - first)
    end -= block
    at = end + rng.below(block)
    log_late = lateness.log_chance_late(wait_rates[..at + 1])
    log_finish = log_reached[at] + (stages[at].finish_rate / wait_rates[at]).ln()
    log_total = log_sum(log_total, F64(block).ln() + log_finish + log_late)

    // Finishing at any earlier stage is less likely still to be late.
    if log_late < log_total + log_negligible { break }
  }

  log_total
}

fn log_sum(a: F64, b: F64) -> F64 {
  if a == -F64.infinity() { b } else { max(a, b) + (-(a - b).abs()).exp().log1p() }
}
