import random

fn tally_of(values: [F64], log_scale: F64 = 0.0) -> Tally {
  var tally = Tally.new()
  for value in values { tally.add(value.ln() + log_scale) }
  tally
}

test "the mean and error are the textbook's, plus one missed number, at any scale" {
  log_scale = each(-3.0, -5000.0)
  summary = tally_of([0.0, 2.0, 1.0, 8.0, 4.0], log_scale).summary(log_floor: -1e9)
  expect (summary.log_mean - log_scale).exp().is_near(3.0, 1e-9)
  expect (summary.log_relative_error.exp() * 3.0).is_near((10.0 / 5.0 + 1.6 * 1.6).sqrt(), 1e-9)
}

test "batches that are unlike each other only count once each toward the error" {
  var tally = Tally.new()
  for values in [[1.0, 3.0], [0.0, 0.0]] {
    tally.start_batch()
    for at in 0..50 { tally.add(values[at % 2].ln() - 10.0) }
  }

  // The first batch's own deviations are all 1, and the second starts 2 below it.
  variance = (50.0 + 4.0 * 50.0 / 51.0) / (100.0 * 99.0) + 0.03 * 0.03
  summary = tally.summary(log_floor: -1e9)
  expect summary.log_mean.is_near(-10.0, 1e-9)
  expect summary.log_relative_error.exp().is_near(variance.sqrt(), 1e-9)
}

test "a mean far below what's known is raised to it, and its error says so" {
  summary = tally_of(List.filled(100, each(0.0, 1e-9))).summary(log_floor: 1e-3.ln())
  expect summary.log_mean == 1e-3.ln() and summary.log_relative_error.exp().is_near(1.0, 1e-5)
}

test "a mean is never more than 1" {
  summary = tally_of(List.filled(100, 1.25)).summary(log_floor: -1.0)
  expect summary.log_mean == 0.0 and summary.log_relative_error.exp().is_near(0.25, 1e-9)
}

test "a mean that rests on a few numbers gets an error that reaches the ceiling" {
  even = tally_of(List.filled(100, 1e-9)).summary(log_floor: -1e9)
  expect even.with_tail_up_to(1e-3.ln()) == even

  lopsided = tally_of(List.filled(99, 0.0) + [1e-7]).summary(log_floor: -1e9)
  expect lopsided.with_tail_up_to(1e-3.ln()).log_relative_error.exp().is_near(999_999.0, 1e-3)
  expect lopsided.with_tail_up_to(each(1e-9, 1.5e-9).ln()) == lopsided
}

test "twins that are larger than their numbers widen the error, and smaller ones don't narrow it" {
  (twin, error) = each((101.0, 1.0), (1.0, 0.01), (1e-9, 0.01))
  var tally = Tally.new()
  for _ in 0..100 { tally.add(-5000.0, twin.ln() - 5000.0) }
  expect tally.summary(log_floor: -1e9).log_relative_error.exp().is_near(error, 1e-9)
}

// Where cuts are wide, an order's number is a product of many factors, so it's about lognormal.
test "numbers with a long tail seldom give a mean that's four errors from the truth" {
  spread = each(1.0, 2.0, 2.5)
  var rng = random.new(0), misses = 0
  for _ in 0..400 {
    var tally = Tally.new()
    for _ in 0..1000 {
      tally.add(-50.0 + spread * rng.normal() - spread * spread / 2.0)
    }

    summary = tally.summary(log_floor: -1e9).with_tail_up_to(0.0)
    truth = (-50.0 - summary.log_mean).exp()
    if not truth.is_near(1.0, 4.0 * summary.log_relative_error.exp()) { misses += 1 }
  }

  expect misses <= 4
}
