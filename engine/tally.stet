// The mean and standard error of numbers that are given by their logarithms, since they may be too
// small for a float.

// The sums are Welford's, in units of the largest number so far.
pub type Tally {
  count: Size = 0,
  log_unit: F64 = F64.min_value(),
  mean: F64 = 0.0,
  squared_deviations: F64 = 0.0,
}

pub fn Tally.new() -> Tally { Tally {} }

pub fn Tally.add(edit self, log_value: F64) {
  if log_value > @log_unit {
    shrink = (@log_unit - log_value).exp()
    @mean *= shrink
    @squared_deviations *= shrink * shrink
    @log_unit = log_value
  }

  value = (log_value - @log_unit).exp()
  deviation = value - @mean
  @count += 1
  @mean += deviation / F64(@count)
  @squared_deviations += deviation * (value - @mean)
}

pub fn Tally.log_mean(self) -> F64 { @log_unit + @mean.ln() }

// Numbers that all agree don't show that the mean is exact, only that the others are rare. So the
// error also allows for one number that was missed, as large as the largest.
pub fn Tally.log_error(self) -> F64 {
  require @count >= 2

  count = F64(@count)
  variance = @squared_deviations / (count * (count - 1.0)) + 1.0 / (count * count)
  @log_unit + variance.ln() / 2.0
}
