// An answer that's this many of its errors above a truth of 0.5.
fn off_by(errors: F64, method: Method = :sampled) -> Estimate {
  probability = 0.5 + 0.01 * errors
  Estimate {
    method,
    probability,
    standard_error: 0.01,
    log10_probability: probability.log10(),
    relative_error: 0.01 / probability,
    cuts: [],
  }
}

test "each tolerance allows just what it says" {
  expect is_accurate(off_by(each(-3.9, 3.9)), 0.5)
  expect not is_accurate(off_by(each(-4.1, 4.1, F64.nan())), 0.5)
  expect not is_accurate(off_by(0.0), 0.5, Tolerance { error_below: 0.02 })
  expect is_accurate(off_by(4.9), 0.5, for_any_network)
  expect not is_accurate(off_by(5.1), 0.5, for_any_network)
  expect not is_accurate(off_by(4.1), 0.5, right_or_warned)
}

test "an unresolved answer only passes where that's allowed" {
  expect not is_accurate(off_by(0.0, :unresolved), 0.5)
  expect is_accurate(off_by(3.9, :unresolved), 0.5, even_if_unresolved)
  expect not is_accurate(off_by(4.1, :unresolved), 0.5, even_if_unresolved)
  expect is_accurate(off_by(40.0, :unresolved), 0.5, right_or_warned)
}
