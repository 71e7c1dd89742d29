// Estimates the chance that the core's chosen nodes are apart, from many orders.
//
// Every head start gives the right odds on average, but each has outages that it hardly ever meets,
// and makes up for that with a huge number when it does. The first one suits the weakest cuts, and
// can miss a great many stronger ones that matter more together. So a few orders with other head
// starts look for such outages. If they find any that may matter, all the head starts are blended.
// A long route with several legs then gets one more look, with a head start for each leg.
import random
import ./cuts { Ranking }
import ./graph { Graph }
import ./groups { Role }
import ./head_start { Kind, Split }
import ./logs { log_average }
import ./orders { Draw, Outage }
import ./plan { Plan }
import ./scouts
import ./simplify { Simplified }
import ./tally { Summary, Tally }

// A probe is short, and can find far less than there is. So anything over this fraction of the
// error is taken seriously.
const least_suspicious = 1e-3

// Each probe tries the next of these. A blend then has those, and all of the kinds before them.
const probed_kinds: List<List<Kind>> = [[:plain, :wide_cuts], [:one_leg]]

// Also offers `ranking` the weakest cut, and the cut from each order.
pub fn sample_core(
  simple: Simplified,
  order_count: Int,
  seed: Int,
  edit ranking: Ranking,
) -> Summary {
  require order_count >= 2
  proved require simple.is_valid(), ranking.is_valid(), ranking.part_count() == simple.parts.size
  claim ranking.is_valid()
  claim before orders.draw_given(core, _, _, _, _) { identical(core, simple.core) }

  var rng = random.new(seed)
  var plan = Plan.of(simple.core, edit rng)
  if plan.has_wide_flow { plan.add_for_wide_cuts(simple.core) }
  plan.add_for_legs(simple.core)
  ranking.offer(simple, plan.weakest_cut(simple.core))

  // The scouts have their own random numbers, so they only change an answer by what they find.
  var scout_rng = random.stream(seed, 1)
  fractions = scouts.fractions(simple.core, plan, order_count, edit scout_rng)
  sampler = Sampler { plan, fractions, order_count }

  var tried: List<Kind> = [:weakest_cuts]
  var found = sampler.answer(simple, :single, tried, edit rng, edit ranking)
  for kinds in probed_kinds {
    if not sampler.plan.has_any(kinds) { continue }
    tried.extend(kinds)
    if sampler.finds_missed_outages(simple, found, kinds, edit rng, edit ranking) {
      found = sampler.answer(simple, :blend, tried, edit rng, edit ranking)
    }
  }

  may_have_long_tail = sampler.plan.has_wide_flow or found.run is :blend
  if not may_have_long_tail { return found.summary }
  found.summary.with_tail_up_to(log_ceiling(simple.core, sampler.plan))
}

// The logarithm of a chance that the odds can't pass. No way to put the nodes on two sides is
// likelier to be cut than the weakest. A node that can fail has a third place to be, which is in
// the cut.
fn log_ceiling(core: Graph, plan: Plan) -> F64 {
  log_weakest = -plan.weakest_rate()
  can_fail = core.edges.count(edge => edge.is_node())
  min(log_weakest + F64(core.node_count() - 1) * 2.0.ln() + F64(can_fail) * 1.5.ln(), 0.0)
}

// `fractions` is how the orders are shared among the plan's cases, and `order_count` is how many an
// answer gets.
data Sampler { plan: Plan, fractions: List<F64>, order_count: Int }

spec fn Sampler.fits(self, core: Graph) -> Bool {
  @plan.fits(core)
    and @plan.cases.size > 0
    and @fractions.size == @plan.cases.size
    and @order_count >= 2
}

// How a run's orders use the head starts that it's given. A `single` run has just one for each
// case.
type Run = single | probe(Probe) | blend

// A probe only counts the outages to which all of the head starts of the `drawn` kinds would give a
// number above exp(log_reach).
data Probe { drawn: List<Kind>, log_reach: F64 }

// The odds from a full run, and how that was drawn.
data Answer { summary: Summary, run: Run, kinds: List<Kind> }

fn Sampler.answer(
  self,
  simple: Simplified,
  run: Run,
  kinds: [Kind],
  edit rng: random.Rng,
  edit ranking: Ranking,
) -> Answer {
  proved require simple.is_valid(), @fits(simple.core)
  proved require ranking.is_valid(), ranking.part_count() == simple.parts.size
  claim ranking.is_valid()

  tally = @draw(simple, run, kinds, @order_count, edit rng, edit ranking)
  Answer { summary: tally.summary(log_floor: -@plan.weakest_rate()), run, kinds }
}

// Probes with the head starts of these kinds, for outages that may matter and that the answer's own
// orders would hardly ever meet.
fn Sampler.finds_missed_outages(
  self,
  simple: Simplified,
  found: Answer,
  kinds: [Kind],
  edit rng: random.Rng,
  edit ranking: Ranking,
) -> Bool {
  proved require simple.is_valid(), @fits(simple.core)
  proved require ranking.is_valid(), ranking.part_count() == simple.parts.size
  claim ranking.is_valid()

  // Stretches that hardly matter can take half of the orders, which doubles the other's numbers.
  near_factor = if @plan.has_junction { 20.0 } else { 10.0 }

  // The answer's run hardly ever meets an outage whose number would move it by a whole error.
  // Numbers that are near the mean are within its reach, however small the error is.
  Summary { log_mean, log_relative_error, .. } = found.summary
  log_error = log_mean + log_relative_error
  log_reach = max(log_error + F64(@order_count).ln(), log_mean + near_factor.ln())

  run: Run = :probe(Probe { drawn: found.kinds, log_reach })
  probe = @draw(simple, run, kinds, @probe_count(), edit rng, edit ranking)
  probe.log_mean() > log_error + least_suspicious.ln()
}

// Each of a probe's orders has a fair chance of showing what its case has missed. If that's one in
// four, a dozen orders miss it one time in thirty, and four more for each case give the others
// their turn. But each costs as much as several of the answer's, so a probe has at most a tenth as
// many, down to the two that any run has. These numbers are rules of thumb.
fn Sampler.probe_count(self) -> Int {
  claim result >= 2

  (12 + 4 * @plan.cases.size).clamp(2, max(@order_count / 10, 2))
}

// Draws orders with the head starts of these kinds. The numbers in the tally are weighted, so that
// their mean estimates the total of all the cases.
fn Sampler.draw(
  self,
  simple: Simplified,
  run: Run,
  kinds: [Kind],
  count: Int,
  edit rng: random.Rng,
  edit ranking: Ranking,
) -> Tally {
  proved require simple.is_valid(), @fits(simple.core), count >= 0
  proved require ranking.is_valid(), ranking.part_count() == simple.parts.size
  claim ranking.is_valid() and result.count == count

  var tally = Tally.new()
  core = simple.core
  log_floor = -@plan.weakest_rate()
  counts = scouts.share_out(count, @fractions, edit rng)
  for turn, share in counts {
    invariant ranking.is_valid() and tally.count == counts[..turn].sum()

    if share == 0 { continue }

    // Otherwise a stretch that hardly matters would widen the error, just by taking some orders.
    if @plan.has_junction { tally.start_batch() }
    course = Course.of(core, @plan, turn, run, kinds)
    log_weight = -@fractions[turn].ln()
    for done in 0..share {
      invariant ranking.is_valid() and tally.count == counts[..turn].sum() + done

      own = course.pick(run, edit rng) else {
        tally.add(-F64.infinity())
        continue
      }

      order = orders.draw(core, course.roles, course.choices[own], edit rng) else {
        tally.add(-F64.infinity())
        continue
      }

      ranking.offer(simple, order.cut)
      number = match run {
        :single => Number { log_value: order.log_chance(edit rng) }
        :probe(probe) => course.probe(core, own, order, probe.log_reach - log_weight, edit rng)
        :blend => course.blend(core, own, order, log_floor, edit rng)
      }

      tally.add(number.log_value + log_weight, number.log_twin + log_weight)
    }
  }

  tally
}

// What an order adds to the tally.
data Number { log_value: F64, log_twin: F64 = -F64.infinity() }

const nothing = Number { log_value: -F64.infinity() }

// What one case's orders need in one run.
data Course {
  roles: List<Role>,
  // The splits of each head start that an order may be drawn with.
  choices: List<List<Split>>,
  // In a probe, the splits of each one that the answer so far was drawn with.
  drawn: List<List<Split>>,
}

spec fn Course.fits(self, core: Graph) -> Bool {
  core.is_valid()
    and @roles.size == core.node_count()
    and every splits in @choices { splits.size == core.edges.size }
    and every splits in @drawn { splits.size == core.edges.size }
}

fn Course.of(core: Graph, plan: Plan, turn: Size, run: Run, kinds: [Kind]) -> Course {
  proved require core.is_valid(), plan.fits(core), turn < plan.cases.size
  claim result.fits(core)

  case = plan.cases[turn]
  Course {
    roles: plan.roles(core, case),
    choices: case.splits(core, kinds),
    drawn: if run is :probe(probe) { case.splits(core, probe.drawn) } else { [] },
  }
}

// The head start for an order. A case may have none of the kinds that a probe tries.
fn Course.pick(self, run: Run, edit rng: random.Rng) -> Size? {
  claim if result is some(own) { own < @choices.size }

  if @choices.is_empty() { return none }
  if run is :single { 0 } else { rng.below(@choices.size) }
}

// The logarithm of about the number that an order with this head start might give to an outage.
fn Course.log_number_for(
  self,
  core: Graph,
  splits: [Split],
  outage: Outage,
  edit rng: random.Rng,
) -> F64 {
  proved require @fits(core), splits.size == core.edges.size

  order = orders.draw_given(core, @roles, splits, outage.states, edit rng)
  order?.rough_log_chance(edit rng) else -F64.infinity()
}

fn Course.probe(
  self,
  core: Graph,
  own: Size,
  order: Draw,
  log_reach: F64,
  edit rng: random.Rng,
) -> Number {
  proved require @fits(core), own < @choices.size, order.fits(core)

  outage = order.outage(core, @choices[own], edit rng, is_rough: true) else return nothing
  for splits in @drawn {
    if @log_number_for(core, splits, outage, edit rng) <= log_reach { return nothing }
  }

  // Where cuts are wide, most orders give far less than the mean, and those that lead to a given
  // outage give more. The probe errs on the high side, since a false alarm only costs time.
  Number {
    log_value: max(outage.log_chance, @log_number_for(core, @choices[own], outage, edit rng)),
  }
}

// Each head start gets a share of each outage, by how often it meets it, which is the reciprocal of
// the number that it gives (multiple importance sampling). The shares add up to one, so nothing is
// counted twice, and each outage is left mostly to the head start that suits it.
fn Course.blend(
  self,
  core: Graph,
  own: Size,
  order: Draw,
  log_floor: F64,
  edit rng: random.Rng,
) -> Number {
  proved require @fits(core), own < @choices.size, order.fits(core)

  outage = order.outage(core, @choices[own], edit rng) else return nothing

  // A number that's below the odds does no harm, so all of those are as good as each other.
  var log_often = List<F64>()
  for splits in @choices {
    log_often.push(-max(@log_number_for(core, splits, outage, edit rng), log_floor))
  }

  log_twin = -log_average(log_often)
  log_often[own] = -max(order.rough_log_chance(edit rng), log_floor)
  Number { log_value: outage.log_chance + log_often[own] - log_average(log_often), log_twin }
}
