test "the mean and error are the textbook's, plus one missed number, at any scale" {
  log_scale = each(0.0, -5000.0)
  var tally = Tally.new()
  for value in [0.0, 2.0, 1.0, 8.0, 4.0] { tally.add(value.ln() + log_scale) }
  expect (tally.log_mean() - log_scale).exp().is_near(3.0, 1e-9)
  expect (tally.log_error() - log_scale).exp().is_near((10.0 / 5.0 + 1.6 * 1.6).sqrt(), 1e-9)
}
