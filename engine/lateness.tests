import random

// The slow, safe way (uniformization): a clock ticks at the highest rate, and each tick ends the
// current wait with the right chance. Nothing is subtracted, but the rates can't pass about 700.
fn plain_chance_late(rates: [F64]) -> F64 {
  clock = (rates.max() else 0.0) + 1.0
  var in_wait = List.filled(rates.size, 0.0), chance_of_ticks = (-clock).exp(), total = 0.0
  in_wait[0] = 1.0
  for ticks in 1..2 * (clock.to_int() else 0) + 60 {
    total += chance_of_ticks * in_wait.sum()
    chance_of_ticks *= clock / F64(ticks)
    for at in reverse 0..rates.size {
      in_wait[at] *= (clock - rates[at]) / clock
      if at > 0 { in_wait[at] += in_wait[at - 1] * rates[at - 1] / clock }
    }
  }

  total
}

// Rates that are spread out, close or equal.
fn any_rates(seed: u32) -> List<F64> {
  var rng = random.new(seed)
  lowest = [1e-9, 0.5, 1.0, 5.0, 30.0, 60.0, 200.0][rng.below(7)] * (0.5 + rng.float())
  spread = [0.0, 1e-9, 1.0, 30.0, 300.0][rng.below(5)]
  count = rng.between(1, [2, 6, 60][rng.below(3)])
  List.filled_by(count, _ => lowest + spread * rng.float().powi(3))
}

test "it agrees with the slow way, for rates that are spread out, close or equal" (seed: u32) {
  rates = any_rates(seed)
  expect log_chance_late(rates).is_near(plain_chance_late(rates).ln(), 1e-10)
}

test "the rough chance is within a factor of three" (seed: u32) {
  rates = any_rates(seed)
  expect rough_log_chance_late(rates).is_near(log_chance_late(rates), 3.0.ln())
}

test "waits that are drawn to be late are at each wait at time 1 as often as they should be" (
  seed: u32,
) {
  var rng = random.new(seed)
  rates = any_rates(seed)
  draws = List.filled_by(400, _ => draw_late(rates, edit rng))
  expect draws.all(ends => ends.is_sorted() and ends.all(end => 0.0 <= end < 1.0))
  for count in 1..rates.size {
    share = (log_chance_late(rates[..count]) - log_chance_late(rates)).exp()
    expect (F64(draws.count(ends => ends.size < count)) / 400.0).is_near(share, 0.13)
  }
}

test "waits that never end can be drawn to be late" {
  var rng = random.new(0)
  never_ends = each(0.0, 5e-324)
  expect draw_late([never_ends, 5.0], edit rng).is_empty()
  expect draw_late([1e9, never_ends], edit rng).size == 1
}

test "one slow wait before many quick ones, on either side of being usually late" {
  rates = [each(0.01, 1.0, 1.9, 2.1, 20.0)] + List.filled(each(100, 300, 590), 600.0)
  expect log_chance_late(rates).is_near(plain_chance_late(rates).ln(), 1e-10)
}

test "a single wait is late with probability exp(-rate)" {
  rate = each(0.0, 1e-300, 1e-3, 1.0, 1.001, 40.0, 1e4, 1e9)
  expect log_chance_late([rate]).is_near(-rate, 1e-11 * max(rate, 1.0))
}

test "waiting for the last of many like links is late if any one of them is" {
  count = each(2, 1000, 100_000)
  q = each(0.5, 1e-3, 1e-5, 1e-12, 1e-200)
  rates = List.filled_by(count, done => F64(count - done) * -q.ln())
  expect log_chance_late(rates).is_near((-(F64(count) * (-q).log1p()).expm1()).ln(), 1e-9)
}
