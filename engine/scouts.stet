// Decides what fraction of the orders each case gets.
//
// A case's weakest cut is only a guess at its odds. With very many cuts, it can have a billion
// times as much, and among thousands of cases it would then get no order at all. So a few orders
// scout the cases first, half of them going to those that could have the most. They only decide the
// fractions, and any fractions give the right odds on average.
import random
import ./graph { Graph }
import ./head_start { HeadStart }
import ./logs { log_average, log_total }
import ./orders

// A case is underrated if it has this many times the share that its weakest cut suggests. Any less
// may be the scouts' own scatter, which would only spoil an even share.
const least_surprise = 8.0

// Scatter hardly ever gives this many times.
const least_alarm = 1000.0

pub fn fractions(
  core: Graph,
  start: HeadStart,
  order_count: Int,
  edit rng: random.Rng,
) -> List<F64> {
  proved require core.is_valid(), start.fits(core), start.cases.size > 0, order_count > 0
  claim result.size == start.cases.size

  guesses = start.weakest_shares()
  usual = start.fractions(guesses)
  if guesses.all(guess => least_surprise * guess >= 1.0) { return usual }

  suspicions = start.suspicions()
  visits = mixed(usual, suspicions, 0.5)
  scout_count = min(24 + 8 * start.cases.size, 8 + 2 * order_count.isqrt())
  counts = head_start.share_out(scout_count, visits, edit rng)
  log_chances =
    List.filled_by(counts.size, turn => scout(core, start, turn, counts[turn], edit rng))

  // A case that was lucky to be visited stands for others like it.
  log_parts = List.filled_by(
    counts.size,
    turn => log_chances[turn] + (F64(counts[turn]) / (F64(scout_count) * visits[turn])).ln(),
  )

  log_odds = max(log_total(log_parts), -start.weakest_rate())
  shares = log_chances.map(log_chance => (log_chance - log_odds).exp())
  excesses =
    List.filled_by(counts.size, turn => max(shares[turn] - least_surprise * guesses[turn], 0.0))
  total = excesses.sum()
  if not total > 0.0 { return usual }
  likely = mixed(guesses, excesses.map(excess => excess / total), min(total, 1.0))

  // Where a guess was wildly wrong, so may the guesses be for suspects that weren't visited. The
  // scouts err on the low side, so a small find counts for more than its part.
  var hidden = 0.0
  for turn, share in shares {
    if share > least_alarm * guesses[turn] { hidden += (log_parts[turn] - log_odds).exp() }
  }

  start.fractions(mixed(likely, suspicions, 0.5 * hidden.sqrt()))
}

// The logarithm of a rough estimate of a case's odds. Every other order has no head start, since
// that has outages that it hardly ever meets.
fn scout(core: Graph, start: HeadStart, turn: Size, count: Int, edit rng: random.Rng) -> F64 {
  proved require core.is_valid(), start.fits(core), turn < start.cases.size

  if count == 0 { return -F64.infinity() }
  case = start.cases[turn]
  roles = start.roles(core, case)
  choices = [case.splits(core), head_start.plain_splits(core)]
  var log_chances = List<F64>()
  for done in 0..count {
    order = orders.draw(core, roles, choices[done % 2], edit rng)
    log_chances.push(order?.log_chance(edit rng) else -F64.infinity())
  }

  log_average(log_chances)
}

fn mixed(first: [F64], second: [F64], part_of_second: F64) -> List<F64> {
  proved require first.size == second.size
  claim result.size == first.size

  List.filled_by(first.size, at => first[at] + part_of_second * (second[at] - first[at]))
}
