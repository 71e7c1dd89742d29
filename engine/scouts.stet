// Shares out the orders among the cases.
//
// A case's weakest cut is only a guess at its odds. With very many cuts, it can have a billion
// times as much, and among thousands of cases it would then get no order at all. So a few orders
// scout the cases first, half of them going to those that could have the most. They only decide the
// fractions, and any fractions give the right odds on average.
import random
import ./graph { Graph }
import ./head_start { Kind }
import ./plan { Plan }
import ./logs { log_average, log_total }
import ./orders
import ./rates

// A case is underrated if it has this many times the share that its weakest cut suggests. Any less
// may be the scouts' own scatter, which would only spoil an even share.
const least_surprise = 8.0

// Scatter hardly ever gives this many times.
const least_alarm = 1000.0

// The fraction of the orders that each case gets.
pub fn fractions(core: Graph, plan: Plan, order_count: Int, edit rng: random.Rng) -> List<F64> {
  proved require core.is_valid(), plan.fits(core), plan.cases.size > 0, order_count > 0
  claim result.size == plan.cases.size

  guesses = weakest_shares(plan)
  usual = unscouted_fractions(plan)
  if guesses.all(guess => least_surprise * guess >= 1.0) { return usual }

  suspicions = suspicions_of(plan)
  visits = mixed(usual, suspicions, 0.5)
  scout_count = count_scouts(plan.cases.size, order_count)
  counts = share_out(scout_count, visits, edit rng)
  log_chances = List.filled_by(counts.size, turn => scout(core, plan, turn, counts[turn], edit rng))

  // A case that was lucky to be visited stands for others like it.
  log_parts = List.filled_by(
    counts.size,
    turn => log_chances[turn] + (F64(counts[turn]) / (F64(scout_count) * visits[turn])).ln(),
  )

  log_odds = max(log_total(log_parts), -plan.weakest_rate())
  shares = log_chances.map(log_chance => (log_chance - log_odds).exp())
  excesses =
    List.filled_by(counts.size, turn => max(shares[turn] - least_surprise * guesses[turn], 0.0))
  total = excesses.sum()
  if not total > 0.0 { return usual }
  likely = mixed(guesses, excesses.map(excess => excess / total), min(total, 1.0))

  // Where a guess was wildly wrong, so may the guesses be for suspects that weren't visited. The
  // scouts err on the low side, so a small find counts for more than its part.
  var hidden = 0.0
  for turn, share in shares {
    if share > least_alarm * guesses[turn] { hidden += (log_parts[turn] - log_odds).exp() }
  }

  hedged(plan, mixed(likely, suspicions, 0.5 * hidden.sqrt()))
}

// Scouts take turns with two head starts, so they need twice as many orders as a probe does
// (sampling.stet). But they add nothing to the answer, and their plain orders are slow. So their
// limit only grows with the square root of its orders: 208 for 10,000, and still 10 for two. These
// numbers are rules of thumb.
fn count_scouts(case_count: Size, order_count: Int) -> Int {
  proved require order_count > 0
  claim result > 0

  min(24 + 8 * case_count, 8 + 2 * order_count.isqrt())
}

// The fractions that the cases get if the scouts find no surprise.
pub fn unscouted_fractions(plan: Plan) -> List<F64> {
  claim result.size == plan.cases.size

  hedged(plan, weakest_shares(plan))
}

// The logarithm of a rough estimate of a case's odds. Every other order has no head start, since
// that has outages that it hardly ever meets.
fn scout(core: Graph, plan: Plan, turn: Size, count: Int, edit rng: random.Rng) -> F64 {
  proved require core.is_valid(), plan.fits(core), turn < plan.cases.size

  if count == 0 { return -F64.infinity() }
  case = plan.cases[turn]
  roles = plan.roles(core, case)

  // The head start for wide cuts is the likelier to find a surprise.
  sharpest: Kind = if case.has(:wide_cuts) { :wide_cuts } else { :weakest_cuts }
  choices = case.splits(core, [sharpest, :plain])
  var log_chances = List<F64>()
  for done in 0..count {
    order = orders.draw(core, roles, choices[done % choices.size], edit rng)
    log_chances.push(order?.log_chance(edit rng) else -F64.infinity())
  }

  log_average(log_chances)
}

// Each case's share of the odds, if they went by the chance of its weakest cut.
fn weakest_shares(plan: Plan) -> List<F64> {
  claim result.size == plan.cases.size

  weakest_rate = plan.weakest_rate()
  chances = plan.cases.map(case => rates.chance_down(case.weakest_rate - weakest_rate))
  total = chances.sum()
  chances.map(chance => chance / total)
}

// Fractions that favor the cases that could have the most. Their least rates are far too rough to
// use for more than their order, so the first gets about 30%, and the first hundred 90%.
fn suspicions_of(plan: Plan) -> List<F64> {
  claim result.size == plan.cases.size

  // The key is stored beside each turn. To look it up while sorting, the proof would have to assume
  // that the sort only asks about its own items, which the library doesn't prove.
  var ranked: List<(Size, F64)> =
    List.filled_by(plan.cases.size, turn => (turn, plan.cases[turn].least_rate))
  ranked.sort_by(((_, least_rate)) => least_rate)

  var fractions = List.filled(plan.cases.size, 0.0)
  for rank, (turn, _) in ranked {
    fractions[turn] = earliness(F64(rank + 1), F64(rank + 2), F64(plan.cases.size + 1))
  }

  fractions
}

// The fraction from `start` to `end`, of a whole that runs from 1 to `last` and falls off steeply.
fn earliness(start: F64, end: F64, last: F64) -> F64 {
  (1.0 / start.sqrt() - 1.0 / end.sqrt()) / (1.0 - 1.0 / last.sqrt())
}

// Turns the cases' likely shares of the odds into fractions of the orders. Half go by those shares.
// A case can have far more to it than that, so the rest go by how many nodes it has, and to all
// alike.
fn hedged(plan: Plan, shares: [F64]) -> List<F64> {
  proved require shares.size == plan.cases.size
  claim result.size == plan.cases.size

  List.filled_by(plan.cases.size, at => {
    (start, end) = (F64(plan.cases[at].start), F64(plan.cases[at].end))
    of_nodes = (end - start) / F64(plan.lineup.size - 1)
    fraction = 0.5 * shares[at] + 0.25 * of_nodes + 0.25 / F64(plan.cases.size)
    if not plan.has_crowded_node { return fraction }

    // Round a crowded node, the odds can be mostly in cuts with many chosen nodes on each side, and
    // those go to the first few cases. So a quarter of the orders go by how early each case comes.
    0.75 * fraction + 0.25 * earliness(start, end, F64(plan.lineup.size))
  })
}

fn mixed(first: [F64], second: [F64], part_of_second: F64) -> List<F64> {
  proved require first.size == second.size
  claim result.size == first.size

  List.filled_by(first.size, at => first[at] + part_of_second * (second[at] - first[at]))
}

// Splits `count` by fractions that add up to one. Each part is rounded up or down at random, so
// that it's right on average, even if it's less than one.
pub fn share_out(count: Int, fractions: [F64], edit rng: random.Rng) -> List<Int> {
  require count >= 0, not fractions.is_empty()
  claim result.size == fractions.size and result.sum() == count
  claim every part in result { part >= 0 }

  if fractions.size == 1 { return [count] }
  var parts = List<Int>(), given = 0, due = rng.float()
  for at, fraction in fractions {
    invariant parts.size == at and parts.sum() == given and 0 <= given <= count

    due += fraction * F64(count)
    end = if at == fractions.size - 1 { count } else { due.floor().to_int_clamped(given, count) }
    parts.push(end - given)
    given = end
  }

  parts
}
