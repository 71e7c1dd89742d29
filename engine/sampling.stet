// Estimates the chance that the core's chosen nodes are apart, from many orders.
//
// Every head start gives the right odds on average, but each has outages that it hardly ever meets,
// and makes up for that with a huge number when it does. The main one suits the weakest cuts, and
// can miss a great many stronger ones that matter more together. So a few orders with other head
// starts look for such outages. If they find any that may matter, all the head starts are blended.
// A long route with several legs then gets one more look, with a head start for each leg.
import random
import ./cuts { Ranking }
import ./graph { Graph }
import ./groups { Role }
import ./head_start { Split }
import ./plan { ByLeg, Plan }
import ./logs { log_average }
import ./orders { Draw, Outage }
import ./scouts
import ./simplify { Simplified }
import ./tally { Summary, Tally }

// A probe is short, and can find far less than there is. So anything over this fraction of the
// error is taken seriously.
const least_suspicious = 1e-3

// Also offers `ranking` the weakest cut, and the cut from each order.
pub fn sample_core(
  simple: Simplified,
  order_count: Int,
  seed: Int,
  edit ranking: Ranking,
) -> Summary {
  require order_count >= 2
  proved require simple.is_valid(), ranking.is_valid(), ranking.part_count() == simple.parts.size
  claim ranking.is_valid()
  claim before orders.draw_given(core, _, _, _, _) { identical(core, simple.core) }

  var rng = random.new(seed)
  main = Plan.of(simple.core, edit rng)
  ranking.offer(simple, main.weakest_cut(simple.core))
  log_floor = -main.weakest_rate()
  wide = if main.has_wide_flow { some(main.favoring_wide_cuts(simple.core)) } else { none }

  // Where the two differ, the head start for wide cuts is the likelier to find a surprise.
  var scout_rng = random.stream(seed, 1)
  fractions = scouts.fractions(simple.core, wide else main, order_count, edit scout_rng)
  starts = Starts { by_leg: main.by_leg(simple.core), main, wide, fractions }
  var found = starts.draw(simple, :main, order_count, edit rng, edit ranking).summary(log_floor)

  // Stretches that hardly matter can take half of the orders, which doubles the other's numbers.
  near_factor = if starts.main.has_junction { 20.0 } else { 10.0 }
  var drawn: Tier = :main
  for tier in [Tier.broad, :by_leg] {
    if tier == :by_leg and starts.by_leg is none { break }

    // The run so far hardly ever meets an outage whose number would move its answer by a whole
    // error. Numbers that are near the mean are within its reach, however small the error is.
    log_error = found.log_mean + found.log_relative_error
    log_reach = max(log_error + F64(order_count).ln(), found.log_mean + near_factor.ln())

    // Each of a probe's orders has a fair chance of showing what its case has missed.
    probe_count = (12 + 4 * starts.main.cases.size).clamp(2, max(order_count / 10, 2))
    run: Run = :probe(Probe { tier, drawn, log_reach })
    probe = starts.draw(simple, run, probe_count, edit rng, edit ranking)
    if probe.log_mean() > log_error + least_suspicious.ln() {
      blend = starts.draw(simple, :blend(tier), order_count, edit rng, edit ranking)
      (found, drawn) = (blend.summary(log_floor), tier)
    }
  }

  if not starts.main.has_wide_flow and drawn == :main { return found }

  // No way to put the nodes on two sides is likelier to be cut than the weakest. A node that can
  // fail has a third place to be, which is in the cut.
  can_fail = simple.core.edges.count(edge => edge.is_node())
  log_ceiling = log_floor + F64(simple.core.node_count() - 1) * 2.0.ln() + F64(can_fail) * 1.5.ln()
  found.with_tail_up_to(min(log_ceiling, 0.0))
}

// Head starts for the same cases. Having none at all is always another choice. `fractions` is
// how the orders are shared among the cases.
data Starts { main: Plan, wide: Plan?, by_leg: ByLeg?, fractions: List<F64> }

spec fn Starts.has_legs_that_fit(self, core: Graph) -> Bool {
  if @by_leg is some(by_leg) {
    every case in by_leg.cases { case.fits(core) }
  }
}

// Each tier adds head starts to those before it. `broad` adds having none, and the one for wide
// cuts.
type Tier = main | broad | by_leg

type Run = main | probe(Probe) | blend(Tier)

// A probe uses the head starts that its tier adds. It only counts the outages to which all of those
// in the `drawn` tier would give a number above exp(log_reach).
data Probe { tier: Tier, drawn: Tier, log_reach: F64 }

// The numbers in the tally are weighted, so that their mean estimates the total of all the cases.
fn Starts.draw(
  self,
  simple: Simplified,
  run: Run,
  order_count: Int,
  edit rng: random.Rng,
  edit ranking: Ranking,
) -> Tally {
  proved require simple.is_valid(), @main.fits(simple.core), @main.cases.size > 0, order_count >= 0
  proved require @fractions.size == @main.cases.size, @has_legs_that_fit(simple.core)
  proved require if @wide is some(wide) {
    wide.fits(simple.core) and wide.cases.size == @main.cases.size
  }

  proved require ranking.is_valid(), ranking.part_count() == simple.parts.size
  claim ranking.is_valid() and result.count == order_count

  var tally = Tally.new()
  core = simple.core
  log_floor = -@main.weakest_rate()
  counts = scouts.share_out(order_count, @fractions, edit rng)
  for turn, count in counts {
    invariant ranking.is_valid() and tally.count == counts[..turn].sum()

    if count == 0 { continue }

    // Otherwise a stretch that hardly matters would widen the error, just by taking some orders.
    if @main.has_junction { tally.start_batch() }
    course = @course(core, turn)
    log_weight = -@fractions[turn].ln()
    for done in 0..count {
      invariant ranking.is_valid() and tally.count == counts[..turn].sum() + done

      own = course.pick(run, edit rng) else {
        tally.add(-F64.infinity())
        continue
      }

      order = orders.draw(core, course.roles, course.choices[own], edit rng) else {
        tally.add(-F64.infinity())
        continue
      }

      ranking.offer(simple, order.cut)
      number = match run {
        :main => Number { log_value: order.log_chance(edit rng) }
        :probe(probe) =>
          course.probe(core, own, order, probe.drawn, probe.log_reach - log_weight, edit rng)
        :blend(tier) => course.blend(core, own, order, tier, log_floor, edit rng)
      }

      tally.add(number.log_value + log_weight, number.log_twin + log_weight)
    }
  }

  tally
}

// What an order adds to the tally.
data Number { log_value: F64, log_twin: F64 = -F64.infinity() }

const nothing = Number { log_value: -F64.infinity() }

// What one case's orders need. `choices` has the splits of each head start, the main one's first.
data Course { roles: List<Role>, choices: List<List<Split>>, broad_count: Size }

spec fn Course.fits(self, core: Graph) -> Bool {
  core.is_valid()
    and @roles.size == core.node_count()
    and 2 <= @broad_count <= @choices.size
    and every splits in @choices { splits.size == core.edges.size }
}

fn Starts.course(self, core: Graph, turn: Size) -> Course {
  proved require core.is_valid(),
    @main.fits(core),
    turn < @main.cases.size,
    @has_legs_that_fit(core)
  proved require if @wide is some(wide) { wide.fits(core) and turn < wide.cases.size }
  claim result.fits(core)

  case = @main.cases[turn]
  var choices: List<List<Split>> = [case.splits(core), head_start.plain_splits(core)]
  if @wide is some(wide) { choices.push(wide.cases[turn].splits(core)) }
  broad_count = choices.size
  if @by_leg is some(by_leg) and by_leg.turn == turn {
    choices.append(by_leg.cases.map(each => each.splits(core)))
  }

  Course { roles: @main.roles(core, case), choices, broad_count }
}

// How many of the choices are in a tier.
fn Course.count_in(self, tier: Tier) -> Size {
  match tier {
    :main => 1
    :broad => @broad_count
    :by_leg => @choices.size
  }
}

// The head start for an order. There's none to probe with, if the tier adds none for this case.
fn Course.pick(self, run: Run, edit rng: random.Rng) -> Size? {
  proved require 2 <= @broad_count <= @choices.size
  claim if result is some(own) {
    own < @choices.size and if run is :blend(tier) { own < @count_in(tier) }
  }

  match run {
    :main => 0
    :probe(probe) => {
      first = @count_in(if probe.tier == :by_leg { :broad } else { :main })
      last = @count_in(probe.tier) - 1
      if first <= last { rng.between(first, last) } else { none }
    }
    :blend(tier) => rng.below(@count_in(tier))
  }
}

// The logarithm of about the number that an order with this head start might give to an outage.
fn Course.log_number_for(
  self,
  core: Graph,
  choice: Size,
  outage: Outage,
  edit rng: random.Rng,
) -> F64 {
  proved require @fits(core), choice < @choices.size

  order = orders.draw_given(core, @roles, @choices[choice], outage.states, edit rng)
  order?.rough_log_chance(edit rng) else -F64.infinity()
}

fn Course.probe(
  self,
  core: Graph,
  own: Size,
  order: Draw,
  drawn: Tier,
  log_reach: F64,
  edit rng: random.Rng,
) -> Number {
  proved require @fits(core), own < @choices.size, order.fits(core)

  outage = order.outage(core, @choices[own], edit rng, is_rough: true) else return nothing
  for choice in 0..@count_in(drawn) {
    if @log_number_for(core, choice, outage, edit rng) <= log_reach { return nothing }
  }

  // Where cuts are wide, most orders give far less than the mean, and those that lead to a given
  // outage give more. The probe errs on the high side, since a false alarm only costs time.
  Number { log_value: max(outage.log_chance, @log_number_for(core, own, outage, edit rng)) }
}

// Each head start gets a share of each outage, by how often it meets it, which is the reciprocal of
// the number that it gives (multiple importance sampling). The shares add up to one, so nothing is
// counted twice, and each outage is left mostly to the head start that suits it.
fn Course.blend(
  self,
  core: Graph,
  own: Size,
  order: Draw,
  tier: Tier,
  log_floor: F64,
  edit rng: random.Rng,
) -> Number {
  proved require @fits(core), own < @count_in(tier), order.fits(core)

  outage = order.outage(core, @choices[own], edit rng) else return nothing

  // A number that's below the odds does no harm, so all of those are as good as each other.
  var log_often = List<F64>()
  for choice in 0..@count_in(tier) {
    log_often.push(-max(@log_number_for(core, choice, outage, edit rng), log_floor))
  }

  log_twin = -log_average(log_often)
  log_often[own] = -max(order.rough_log_chance(edit rng), log_floor)
  Number { log_value: outage.log_chance + log_often[own] - log_average(log_often), log_twin }
}
