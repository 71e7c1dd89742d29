// Estimates the chance that the core's chosen nodes are apart, from many orders.
import random
import ./cuts { Ranking }
import ./head_start { HeadStart }
import ./orders
import ./simplify { Simplified }
import ./tally { Summary, Tally }

// Also offers `ranking` the weakest cut, and the cut from each order.
pub fn sample_core(
  simple: Simplified,
  order_count: Int,
  seed: Int,
  edit ranking: Ranking,
) -> Summary {
  require order_count >= 2
  proved require simple.is_valid(), ranking.is_valid(), ranking.part_count() == simple.parts.size
  claim ranking.is_valid()

  var rng = random.new(seed)
  start = HeadStart.of(simple.core, edit rng)
  ranking.offer(simple, start.weakest_cut(simple.core))
  log_floor = -start.weakest_rate()
  main_run = Run { start, order_count, least_spare_rate: -F64.infinity() }
  drawn = main_run.draw(simple, start, edit rng, edit ranking)
  found = drawn.tally.summary(log_floor)
  if not start.has_wide_flow { return found }

  // A shorter run looks for wide cuts that the head start hid. It only counts those with clearly
  // more to spare than any that was met, since the others have been counted.
  extra_run = Run {
    start: start.favoring_wide_cuts(simple.core),
    order_count: max(order_count / 10, 2),
    least_spare_rate: drawn.most_spare_rate + 1.0,
  }

  hidden = extra_run.draw(simple, start, edit rng, edit ranking).tally.summary(F64.min_value())

  // No way to put the nodes on two sides is likelier to be cut than the weakest.
  log_ceiling = log_floor + F64(simple.core.node_count() - 1) * 2.0.ln()
  found.plus(hidden).with_tail_up_to(min(log_ceiling, 0.0))
}

// An order counts as nothing if its cut has less than `least_spare_rate` to spare.
data Run { start: HeadStart, order_count: Int, least_spare_rate: F64 }

// The numbers in the tally are weighted, so that their mean estimates the total of all the cases.
data Drawn { tally: Tally, most_spare_rate: F64 }

// What a cut has to spare is always measured by `main_start`.
fn Run.draw(
  self,
  simple: Simplified,
  main_start: HeadStart,
  edit rng: random.Rng,
  edit ranking: Ranking,
) -> Drawn {
  proved require simple.is_valid(), @start.fits(simple.core), @order_count >= 0
  proved require @start.cases.size > 0, main_start.cases.size == @start.cases.size
  proved require ranking.is_valid(), ranking.part_count() == simple.parts.size
  claim ranking.is_valid() and result.tally.count == @order_count

  var tally = Tally.new(), most_spare_rate = 0.0
  fractions = @start.fractions()
  counts = head_start.share_out(@order_count, fractions, edit rng)
  for turn, count in counts {
    invariant ranking.is_valid() and tally.count == counts[..turn].sum()

    if count == 0 { continue }
    case = @start.cases[turn]
    (roles, splits) = (@start.roles(simple.core, case), case.splits(simple.core))
    for done in 0..count {
      invariant ranking.is_valid() and tally.count == counts[..turn].sum() + done

      order = orders.draw(simple.core, roles, splits, edit rng) else {
        tally.add(-F64.infinity())
        continue
      }

      ranking.offer(simple, order.cut)
      spare_rate = main_start.cases[turn].spare_rate(simple.core, order.cut)
      most_spare_rate = max(most_spare_rate, spare_rate)
      is_counted = spare_rate >= @least_spare_rate
      tally.add(
        if is_counted { order.log_chance(edit rng) - fractions[turn].ln() } else { -F64.infinity() }
      )
    }
  }

  Drawn { tally, most_spare_rate }
}
