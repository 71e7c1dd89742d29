// Draws random orders in which links are repaired (permutation Monte Carlo, with merging).
//
// Given the order, the wait for each merge of two groups is exponential, and its rate is the total
// of the links that still lie between groups. So the chance that the chosen nodes are still apart
// at time 1 can be computed, and nothing has to fail in the simulation.
//
// An order passes over each repair that would finish the joining, and goes on until only those are
// left. The chance of finishing at each stage is then computed too. If orders stopped there, the
// long ones, which hold most of the probability, would hardly ever be drawn.
//
// If there are several anchors, an order only counts the disconnections that leave them joined.
import random
import ./checks { broken }
import ./graph { Edge, Graph, are_among, are_below }
import ./groups { Groups, Role }
import ./head_start { Split }
import ./lateness
import ./logs { log_difference, log_sum }

pub data Draw {
  // The logarithm of an unbiased estimate of the chance that the chosen nodes are apart, and the
  // anchors aren't.
  log_chance: F64,
  // The edges that were passed over, in ascending order. They're a cut with no edge to spare.
  cut: List<Size>,
}

// The wait between two merges: the total rates of the repairs that would lead to another stage, and
// of those that would finish the joining.
data Stage { onward_rate: F64, finish_rate: F64 }

fn Stage.rate(self) -> F64 { @onward_rate + @finish_rate }

// An order's stages, and the first of them in which the anchors are all joined.
data Race { stages: List<Stage>, anchored_since: Size }

// `roles` says which nodes count as chosen. Returns none if the order has nothing to count: it
// can't join the anchors before it finishes, or the head start alone finishes, which only rounding
// allows.
pub fn draw(core: Graph, roles: [Role], splits: [Split], edit rng: random.Rng) -> Draw? {
  proved require core.is_valid(), roles.size == core.node_count(), splits.size == core.edges.size
  claim if result is some(drawn) { are_below(drawn.cut, core.edges.size) }

  var groups = Groups.new(roles), racing = List<Size>()
  for at, edge in core.edges {
    invariant groups.node_count() == core.node_count() and are_below(racing, core.edges.size)

    if rng.float() < splits[at].chance_up_early {
      groups.join(edge.from, edge.to)
    } else {
      racing.push(at)
    }
  }

  if groups.side_count() < 2 { return none }
  racing.retain(at => groups.are_apart(core.edges[at].from, core.edges[at].to))
  edges = racing.map(at => Edge { ..core.edges[at], rate: splits[at].racing_rate })
  order = race(edges, edit groups, edit rng)
  if groups.anchored_count > 1 { return none }
  Draw {
    log_chance: log_chance_unfinished(order.stages, order.anchored_since, edit rng),
    cut: racing.filter(at => groups.are_apart(core.edges[at].from, core.edges[at].to)),
  }
}

// Repairs the edges, which lie between groups, in a random order, and returns that order's stages.
fn race(edges: [Edge], edit groups: Groups, edit rng: random.Rng) -> Race {
  proved require are_among(edges, groups.node_count())
  claim groups.node_count() == (old groups).node_count()

  var repairs = edges.map(edge => (lateness.draw_wait(edge.rate, edit rng), edge))
  repairs.sort_by(((time, _)) => time)

  // No repair can finish the joining until the chosen nodes are on just two sides.
  start = groups.merge_count
  var two_sides_since = start, anchored_since = start
  for (_, edge) in repairs {
    invariant groups.node_count() == (old groups).node_count()
    invariant start <= two_sides_since <= groups.merge_count
    invariant start <= anchored_since <= groups.merge_count

    (had_more_sides, had_anchors_apart) = (groups.side_count() > 2, groups.anchored_count > 1)
    _ = groups.join_unless_final(edge.from, edge.to)
    if had_more_sides { two_sides_since = groups.merge_count }
    if had_anchors_apart { anchored_since = groups.merge_count }
  }

  // Note each edge's rate at the last stage where it leads onward and the first where it finishes.
  var stages =
    List.filled(groups.merge_count - start + 1, Stage { onward_rate: 0.0, finish_rate: 0.0 })
  for edge in edges {
    if groups.joined_since(edge.from, edge.to) is some(merges) {
      if merges <= start { broken(:merge_history) }
      stages[merges - start - 1].onward_rate += edge.rate
      continue
    }

    from = groups.chosen_since(edge.from) else broken(:merge_history)
    to = groups.chosen_since(edge.to) else broken(:merge_history)
    stage = max(two_sides_since, max(from, to)) - start
    stages[stage].finish_rate += edge.rate
    if stage > 0 { stages[stage - 1].onward_rate += edge.rate }
  }

  for at in reverse 1..stages.size { stages[at - 1].onward_rate += stages[at].onward_rate }
  for at in 1..stages.size { stages[at].finish_rate += stages[at - 1].finish_rate }
  Race { stages, anchored_since: anchored_since - start }
}

// Terms that are this much smaller than the total, about 1e-11 of it, are lost in its rounding.
const log_negligible = -25.0

// The chance that at time 1 the order has got to stage `since`, and hasn't finished. This adds up,
// over the stages, the chance of finishing at that stage and of that being so.
fn log_chance_unfinished(stages: [Stage], since: Size, edit rng: random.Rng) -> F64 {
  last = stages.find_where(stage => stage.onward_rate == 0.0) else broken(:merge_history)
  if since > last { return -F64.infinity() }
  wait_rates = stages.map(stage => stage.rate())
  log_too_early = if since == 0 {
    -F64.infinity()
  } else {
    lateness.log_chance_late(wait_rates[..since])
  }

  first = stages.find_where(stage => stage.finish_rate > 0.0)
    else return log_difference(0.0, log_too_early)

  var log_reached = List.filled(last + 1, 0.0)
  for at in first..last {
    log_reached[at + 1] = log_reached[at] + (stages[at].onward_rate / wait_rates[at]).ln()
  }

  // Each term costs as much as the whole order. The last few usually hold the total, so further
  // back, one term that's picked at random stands for a longer and longer block of them.
  start = max(first, since)
  var log_total = -F64.infinity(), end = last + 1
  while end > start {
    decreases end

    block = min(1 + (last + 1 - end) / 8, end - start)
    end -= block
    at = end + rng.below(block)
    log_late = log_difference(lateness.log_chance_late(wait_rates[..at + 1]), log_too_early)
    log_finish = log_reached[at] + (stages[at].finish_rate / wait_rates[at]).ln()
    log_total = log_sum(log_total, F64(block).ln() + log_finish + log_late)

    // Finishing at any earlier stage is less likely still to be late.
    if log_late < log_total + log_negligible { break }
  }

  log_total
}
