// Picture every link as down at time 0, and repaired after a random, exponentially distributed
// wait. With a rate of -ln(q), it's still down at time 1 with probability q.
//
// The package works with rates, since they stay ordinary numbers where probabilities would
// underflow. A link that never fails has an infinite rate, and one that's always down has rate 0.

pub fn of(failure_probability: F64) -> F64 { -failure_probability.ln() }

pub fn chance_down(rate: F64) -> F64 { (-rate).exp() }

pub fn log10_chance_down(rate: F64) -> F64 { (0.0 - rate) / 10.0.ln() }

pub fn chance_up(rate: F64) -> F64 { -(-rate).expm1() }

// The rate of a pair that's down only if both links are.
pub fn parallel(a: F64, b: F64) -> F64 { a + b }

// The rate of a pair that's down if either link is.
pub fn series(a: F64, b: F64) -> F64 {
  (weak, strong) = (min(a, b), max(a, b))
  if weak == F64.infinity() { return weak }

  // Each form would lose digits on the other side of this test.
  if weak < 1.0 { return -(-chance_up(a) * chance_up(b)).log1p() }
  weak - (chance_down(strong - weak) * chance_up(weak)).log1p()
}
