// The mean and standard error of numbers that are given by their logarithms, since they may be too
// small for a float.
import ./logs { log_difference, log_sum }

// The sums are Welford's, in units of the largest number so far.
pub type Tally {
  pub readonly count: Int = 0,
  log_unit: F64 = F64.min_value(),
  mean: F64 = 0.0,
  squared_deviations: F64 = 0.0,
  // The numbers since `start_batch`, whose deviations are from their own mean.
  batch_count: F64 = 0.0,
  batch_mean: F64 = 0.0,
  // The total of each number times its twin.
  log_products: F64 = -F64.infinity(),
}

pub fn Tally.new() -> Tally { Tally {} }

// Starts a batch whose size was fixed beforehand, give or take one. So only its first number counts
// as an error for being unlike the earlier ones (stratified sampling).
pub fn Tally.start_batch(edit self) { @batch_count = 0.0 }

// A twin is what another order might have given for the same outage. A number times its twin has
// the same mean as its square, but shows a long tail long before any number from the tail is met.
pub fn Tally.add(edit self, log_value: F64, log_twin: F64 = -F64.infinity()) {
  proved require @count < Int.max_value()
  claim @count == old @count + 1

  if log_value > @log_unit {
    shrink = (@log_unit - log_value).exp()
    @mean *= shrink
    @batch_mean *= shrink
    @squared_deviations *= shrink * shrink
    @log_unit = log_value
  }

  value = (log_value - @log_unit).exp()
  deviation = value - @mean
  @count += 1
  @mean += deviation / F64(@count)
  batch_deviation = value - @batch_mean
  @batch_count += 1.0
  @batch_mean += batch_deviation / @batch_count
  @squared_deviations += if @batch_count == 1.0 {
    deviation * (value - @mean)
  } else {
    batch_deviation * (value - @batch_mean)
  }

  @log_products = log_sum(@log_products, log_value + log_twin)
}

pub fn Tally.log_mean(self) -> F64 { @log_unit + @mean.ln() }

// `largest_excess` is the fraction of the mean that comes from the largest number being above it.
pub data Summary { log_mean: F64, log_relative_error: F64, largest_excess: F64 }

// Sums up estimates of a probability that's known to be at least exp(log_floor).
pub fn Tally.summary(self, log_floor: F64) -> Summary {
  require @count >= 2

  // A mean that noise has taken out of the possible range is nearer the truth at its edge.
  log_found = @log_mean()
  log_mean = log_found.clamp(log_floor, 0.0)

  // Numbers that all agree don't show that the mean is exact, only that the others are rare. So the
  // error also allows for one number that was missed, as large as the largest.
  count = F64(@count)
  variance = @squared_deviations / (count * (count - 1.0)) + 1.0 / (count * count)
  largest = (@log_unit - log_mean).exp()
  spread = variance.sqrt() * largest

  // A mean that's out of range was wrong by at least that much, whatever its spread says.
  by_numbers = max(spread, (log_found - log_mean).expm1().abs()).ln()
  by_twins = (log_difference(@log_products - count.ln() - 2.0 * log_mean, 0.0) - count.ln()) / 2.0
  Summary {
    log_mean,
    log_relative_error: max(by_numbers, by_twins),
    largest_excess: (1.0 - @mean) * largest / count,
  }
}

// With an error above this, a mean rests on fewer than about twenty of its numbers. It only decides
// when an error is widened, so it needn't equal connected.stet's `largest_usable_error`.
const largest_trusted_error = 0.25

// In a long tail, the part that was missed is often several times the largest number that was met.
// This much keeps all but about one in two hundred lognormal means within four errors.
const tail_factor = 5.0

// For numbers that may have a long tail. If only a few of them make up the mean, far larger ones
// may have been missed, and their spread means nothing. The error then reaches to a known ceiling.
pub fn Summary.with_tail_up_to(self, log_ceiling: F64) -> Summary {
  if @log_relative_error <= largest_trusted_error.ln() {
    log_missed = (tail_factor * @largest_excess).ln()
    return Summary { ..self, log_relative_error: max(@log_relative_error, log_missed) }
  }

  log_gap = log_difference(log_ceiling, @log_mean) - @log_mean
  Summary { ..self, log_relative_error: max(@log_relative_error, log_gap) }
}
