// Draws random orders in which links and nodes are repaired (permutation Monte Carlo, with
// merging).
//
// Given the order, the wait for each repair that matters is exponential, and its rate is the total
// of the edges that are down and can still matter. So the chance that the chosen nodes are still
// apart at time 1 can be computed, and nothing has to fail in the simulation.
//
// An order passes over each repair that would finish the joining, and goes on until only those are
// left. The chance of finishing at each stage is then computed too. If orders stopped there, the
// long ones, which hold most of the probability, would hardly ever be drawn.
//
// If there are several anchors, an order only counts the disconnections that leave them joined.
import random
import ./checks { broken }
import ./graph { Edge, Graph, are_below }
import ./groups { Role }
import ./head_start { Split }
import ./joining { Joining }
import ./lateness
import ./logs { log_difference, log_sum, log_total }
import ./rates

pub type Draw {
  // Edges that were passed over, in ascending order. They're a cut with no edge to spare.
  pub readonly cut: List<Size>,
  race: Race,
  joining: Joining,
}

// Whether every position in it refers to something.
pub spec fn Draw.fits(self, core: Graph) -> Bool {
  are_below(@cut, core.edges.size)
    and are_below(@race.enders, core.edges.size)
    and @race.stages.size == @race.enders.size + 1
    and @joining.fits(core)
}

// What's known about an edge at time 1.
pub type State = unknown | up | down

// The wait between two repairs that matter: the total rates of the repairs that would lead to
// another stage, and of those that would finish the joining.
data Stage { onward_rate: F64, finish_rate: F64 }

fn Stage.rate(self) -> F64 { @onward_rate + @finish_rate }

// An order's stages, the edge that ended each but the last, and the first stage in which the
// anchors are all joined. Each stage ends with one of the joining's steps.
data Race { stages: List<Stage>, enders: List<Size>, anchored_since: Size }

// `edge` is the one at position `at` in the core, with just its racing rate.
data Repair { time: F64, at: Size, edge: Edge }

// `roles` says which nodes count as chosen. Returns none if the order has nothing to count: it
// can't join the anchors before it finishes, or the head start alone finishes, which only rounding
// allows.
pub fn draw(core: Graph, roles: [Role], splits: [Split], edit rng: random.Rng) -> Draw? {
  proved require core.is_valid(), roles.size == core.node_count(), splits.size == core.edges.size
  claim if result is some(drawn) { drawn.fits(core) }

  draw_given(core, roles, splits, [], edit rng)
}

// Draws one of the orders that leave each edge in this state at time 1. Nothing is known about the
// edges that `states` doesn't reach.
pub fn draw_given(
  core: Graph,
  roles: [Role],
  splits: [Split],
  states: [State],
  edit rng: random.Rng,
) -> Draw? {
  proved require core.is_valid(), roles.size == core.node_count(), splits.size == core.edges.size
  claim if result is some(drawn) { drawn.fits(core) }

  var order = Joining.new(
    core,
    roles,
    splits,
    (at, split) => is_up_early(split, states.get(at) else :unknown, edit rng),
  )
  if order.groups.side_count() < 2 { return none }
  var racing = List<Size>(), repairs = List<Repair>()
  for at in order.late_edges {
    if order.idle_since(core.edges[at]) is not none { continue }
    edge = Edge { ..core.edges[at], rate: splits[at].racing_rate }
    time = repair_time(edge.rate, states.get(at) else :unknown, edit rng)
    racing.push(at)
    repairs.push(Repair { time, at, edge })
  }

  race = try run_race(repairs, edit order)
  var passed_over = racing.filter(at => not order.is_up(at))
  passed_over.sort()
  Draw { cut: trimmed(core, order, passed_over), race, joining: order }
}

// Nodes that are down can also strand a chosen node that this order doesn't count as chosen. Some
// of the edges that were passed over may then be to spare.
fn trimmed(core: Graph, order: Joining, take passed_over: List<Size>) -> List<Size> {
  proved require core.is_valid(), order.fits(core), are_below(passed_over, core.edges.size)
  claim are_below(result, core.edges.size)

  if passed_over.any(at => core.edges[at].is_node()) {
    for node, is_chosen in core.is_chosen {
      if is_chosen and not order.groups.has_chosen(node) {
        return joining.needed(core, [], passed_over)
      }
    }
  }

  passed_over
}

inline fn is_up_early(split: Split, state: State, edit rng: random.Rng) -> Bool {
  early = split.chance_up_early
  match state {
    :unknown => rng.float() < early
    :up => rng.float() * (early + (1.0 - early) * rates.chance_up(split.racing_rate)) <= early
    :down => false
  }
}

fn repair_time(rate: F64, state: State, edit rng: random.Rng) -> F64 {
  match state {
    :unknown => lateness.draw_wait(rate, edit rng)
    :up => -(-rng.float() * rates.chance_up(rate)).log1p() / rate
    :down => 1.0 + lateness.draw_wait(rate, edit rng)
  }
}

// The logarithm of an unbiased estimate of the chance that the chosen nodes are apart, and the
// anchors aren't.
pub fn Draw.log_chance(self, edit rng: random.Rng) -> F64 {
  log_chance_unfinished(@race.stages, @race.anchored_since, edit rng)
}

// Each edge's state in a disconnection, and the logarithm of the chance that it stands for.
pub data Outage { states: List<State>, log_chance: F64 }

// Draws a disconnection that this order can leave at time 1. Returns none if that one has the
// anchors apart. With that as nothing, the outages' chances have the same mean as `log_chance`.
// If `is_rough`, that's only roughly so, at a fraction of the cost.
pub fn Draw.outage(
  self,
  core: Graph,
  splits: [Split],
  edit rng: random.Rng,
  is_rough: Bool = false,
) -> Outage? {
  proved require @fits(core), core.is_valid(), splits.size == core.edges.size

  endings = list_endings(@race.stages, 0, is_rough, edit rng)
  log_chance = log_total(endings, ending => ending.log_chance)
  picked = try rng.weighted(endings.map(ending => (ending.log_chance - log_chance).exp()))
  wait_rates = @race.stages[..endings[picked].stage + 1].map(stage => stage.rate())
  stage_ends = lateness.draw_late(wait_rates, edit rng)
  if stage_ends.size < @race.anchored_since { return none }

  // An edge that ended no stage can only have been repaired since it stopped mattering.
  var states = List.filled(core.edges.size, State.up)
  for at in @joining.late_edges {
    idle_at = match @joining.idle_since(core.edges[at]) {
      some(0) => 0.0
      some(stage) => stage_ends.get(stage - 1) else 1.0
      none => 1.0
    }

    chance_up = rates.chance_up(splits[at].racing_rate * (1.0 - idle_at))
    if not rng.chance(chance_up) { states[at] = :down }
  }

  for at in @race.enders[..stage_ends.size] { states[at] = :up }
  Outage { states, log_chance }
}

// About what this order's outages have as their `log_chance`, at a fraction of the cost.
pub fn Draw.rough_log_chance(self, edit rng: random.Rng) -> F64 {
  log_total(list_endings(@race.stages, 0, is_rough: true, edit rng), ending => ending.log_chance)
}

// A large network's nodes don't fit in the cache, so each repair's are fetched this many turns
// ahead.
const lookahead = 12

// Makes the repairs in order of time. Returns none if the anchors are left apart.
fn run_race(take repairs: List<Repair>, edit order: Joining) -> Race? {
  proved require every repair in repairs {
    repair.at < order.edge_count() and order.has_ends(repair.edge)
  }

  claim order.node_count() == (old order).node_count()
    and order.edge_count() == (old order).edge_count()
  claim if result is some(race) {
    are_below(race.enders, order.edge_count()) and race.stages.size == race.enders.size + 1
  }

  repairs.sort_by(repair => repair.time)
  var enders = List<Size>()
  for turn, Repair { at, edge, .. } in repairs {
    if repairs.get(turn + lookahead) is some(soon) {
      order.groups.prefetch(soon.edge.from, soon.edge.to)
    }

    order.repair(at, edge)
    if order.step_count() > enders.size { enders.push(at) }
  }

  anchored_since = try order.anchored_since()

  // Note each edge's rate at the last stage where it leads onward and the first where it finishes.
  var stages = List.filled(enders.size + 1, Stage { onward_rate: 0.0, finish_rate: 0.0 })
  var ended: Size = 0
  for turn, Repair { at, edge, .. } in repairs {
    if repairs.get(turn + lookahead) is some(soon) {
      order.groups.prefetch(soon.edge.from, soon.edge.to)
    }

    if enders.get(ended) == at {
      stages[ended].onward_rate += edge.rate
      ended += 1
      continue
    }

    since = if order.is_up(at) { order.idle_since(edge) } else { order.final_since(edge) }
    stage = since else broken(:merge_history)
    if stage >= stages.size { broken(:merge_history) }
    if not order.is_up(at) { stages[stage].finish_rate += edge.rate }
    if stage > 0 { stages[stage - 1].onward_rate += edge.rate }
  }

  for at in reverse 1..stages.size { stages[at - 1].onward_rate += stages[at].onward_rate }
  for at in 1..stages.size { stages[at].finish_rate += stages[at - 1].finish_rate }
  Race { stages, enders, anchored_since }
}

// Terms that are this much smaller than the total, about 1e-11 of it, are lost in its rounding.
const log_negligible = -25.0

// The chance that at time 1 the order has got to stage `since`, and hasn't finished. This adds up,
// over the stages, the chance of finishing at that stage and of that being so.
fn log_chance_unfinished(stages: [Stage], since: Size, edit rng: random.Rng) -> F64 {
  log_total(list_endings(stages, since, is_rough: false, edit rng), ending => ending.log_chance)
}

// One of those terms.
data Ending { stage: Size, log_chance: F64 }

fn list_endings(
  stages: [Stage],
  since: Size,
  is_rough: Bool,
  edit rng: random.Rng,
) -> List<Ending> {
  claim every ending in result { ending.stage < stages.size }

  last = stages.find_where(stage => stage.onward_rate == 0.0) else broken(:merge_history)
  if since > last { return [] }
  wait_rates = stages.map(stage => stage.rate())
  log_too_early = if since == 0 {
    -F64.infinity()
  } else {
    log_chance_late(wait_rates[..since], is_rough)
  }

  first = stages.find_where(stage => stage.finish_rate > 0.0)
    else return [Ending { stage: last, log_chance: log_difference(0.0, log_too_early) }]

  var log_reached = List.filled(last + 1, 0.0)
  for at in first..last {
    log_reached[at + 1] = log_reached[at] + (stages[at].onward_rate / wait_rates[at]).ln()
  }

  // Each term costs as much as the whole order. The last few usually hold the total, so further
  // back, one term that's picked at random stands for a longer and longer block of them.
  start = max(first, since)
  var endings = List<Ending>(), log_so_far = -F64.infinity(), end = last + 1
  while end > start {
    decreases end

    block = min(1 + (last + 1 - end) / 8, end - start)
    end -= block
    at = end + rng.below(block)
    log_late = log_difference(log_chance_late(wait_rates[..at + 1], is_rough), log_too_early)
    log_finish = log_reached[at] + (stages[at].finish_rate / wait_rates[at]).ln()
    log_chance = F64(block).ln() + log_finish + log_late
    endings.push(Ending { stage: at, log_chance })
    log_so_far = log_sum(log_so_far, log_chance)

    // Finishing at any earlier stage is less likely still to be late.
    if log_late < log_so_far + log_negligible { break }
  }

  endings
}

fn log_chance_late(wait_rates: [F64], is_rough: Bool) -> F64 {
  require not wait_rates.is_empty()

  if is_rough {
    lateness.rough_log_chance_late(wait_rates)
  } else {
    lateness.log_chance_late(wait_rates)
  }
}
