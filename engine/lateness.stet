// The chance that a run of exponential waits, one after another, is still going at time 1.
//
// The textbook formula alternates in sign, and loses every digit when there are many waits or two
// rates are close. This inverts the Laplace transform instead, by integrating
//
//     f(s) = exp(-s) / s * product of rate / (rate - s)
//
// along a hyperbola through the saddle point of f, where almost nothing cancels. That keeps about
// ten digits however small the chance is, in time proportional to the number of waits.
import math { pi }
import random
import ./checks { broken }

// The hyperbola's arms lean 22.5 degrees from the vertical, midway between the directions in which
// f stops decaying. With this step, the trapezoid rule's error is then about exp(-30).
const lean = (pi / 8.0).tan()
const step = 0.08
const negligible_term = 1e-14

// A product of this many factors can't overflow or underflow.
const factors_per_chunk = 48

// Bisection runs out of floats, and the hyperbola overflows, in fewer steps than this.
const most_steps = 10_000

// Of n waits, at worst about one draw in sqrt(n) is kept.
const most_tries = 1_000_000

data Complex { re: F64, im: F64 }

fn Complex.times(self, other: Complex) -> Complex {
  Complex { re: @re * other.re - @im * other.im, im: @re * other.im + @im * other.re }
}

// Returns the chance's natural logarithm. The rates have to be finite, and not negative.
pub fn log_chance_late(rates: [F64]) -> F64 {
  require not rates.is_empty()

  // Left of the pole at 0, the integral is the chance of being on time, negated. Taking the side
  // with the less likely outcome is what keeps f from growing along the arms.
  is_usually_late = are_usually_late(rates)
  saddle = if is_usually_late {
    find_saddle(rates, low: -F64(rates.size + 2), high: 0.0)
  } else {
    find_saddle(rates, low: 0.0, high: rates.min() else never)
  }

  log_integral = log_height(rates, saddle) + relative_integral(rates, saddle).ln()
  if is_usually_late { (-log_integral.exp()).log1p() } else { log_integral }
}

// The same chance to within a factor of three, several times as fast. It takes f for a bell curve.
pub fn rough_log_chance_late(rates: [F64]) -> F64 {
  require not rates.is_empty()

  if are_usually_late(rates) { return 0.0 }
  saddle = find_saddle(rates, low: 0.0, high: rates.min() else never)
  curvature = saddle.powi(-2) + rates.sum(rate => 1.0 / ((rate - saddle) * (rate - saddle)))
  log_height(rates, saddle) - (2.0 * pi * curvature).ln() / 2.0
}

// ln |f(saddle)|.
fn log_height(rates: [F64], saddle: F64) -> F64 {
  -saddle - saddle.abs().ln() + rates.sum(rate => (rate / (rate - saddle)).ln())
}

fn are_usually_late(rates: [F64]) -> Bool { rates.sum(rate => 1.0 / rate) > 1.0 }

pub fn draw_wait(rate: F64, edit rng: random.Rng) -> F64 {
  if rate == 0.0 { F64.infinity() } else { (1.0 - rng.float()).ln().abs() / rate }
}

// Draws the waits, given that they're late. Returns the times before 1 at which one of them ended.
pub fn draw_late(rates: [F64], edit rng: random.Rng) -> List<F64> {
  require not rates.is_empty()
  claim result.size < rates.size

  // With the saddle point taken off each rate, the waits end near time 1. Keeping just some of
  // those draws undoes that. The last wait isn't drawn, since its chance of being late is known.
  slowing = if are_usually_late(rates) {
    0.0
  } else {
    find_saddle(rates, low: 0.0, high: rates.min() else never)
  }

  last = rates.size - 1
  for _ in 0..most_tries {
    var now = 0.0, ends = List<F64>()
    for rate in rates[..last] {
      now += draw_wait(rate - slowing, edit rng)
      if now < 1.0 { ends.push(now) }
    }

    // It's kept with a chance of exp(-decay * |now - 1|).
    decay = if now < 1.0 { rates[last] - slowing } else { slowing }
    if draw_wait(decay, edit rng) >= (now - 1.0).abs() { return ends }
  }

  broken(:late_draw_kept)
}

// Finds where the slope of ln |f| is zero, by Newton's method with bisection to fall back on. There
// is a pole at `high`. Any point would give the same integral, so a near miss does no harm.
fn find_saddle(rates: [F64], low: F64, high: F64) -> F64 {
  var below = low, above = high, at = high - min(1.0, (high - low) / 2.0)
  for _ in 0..most_steps {
    var slope = -1.0 - 1.0 / at, curvature = 1.0 / (at * at)
    for rate in rates {
      nearness = 1.0 / (rate - at)
      slope += nearness
      curvature += nearness * nearness
    }

    if slope * slope < 0.01 * curvature { return at }
    if slope > 0.0 { above = at } else { below = at }
    next = at - slope / curvature
    at = if below < next < above { next } else { (below + above) / 2.0 }
  }

  broken(:saddle_found)
}

// The integral of f(s) / f(saddle) along the hyperbola, over 2 pi i. The lower arm mirrors the
// upper one, so only that is followed.
fn relative_integral(rates: [F64], saddle: F64) -> F64 {
  // The reciprocal of the distance from the saddle to each pole.
  var nearness = rates.map(rate => 1.0 / (rate - saddle))
  nearness.push(-1.0 / saddle)
  width = 1.0 / nearness.sum(each => each * each).sqrt()

  var total = 0.5, along = step
  for _ in 0..most_steps {
    (sinh, cosh) = (along.sinh(), along.cosh())
    offset = Complex { re: width * lean * (cosh - 1.0), im: width * sinh }
    term = relative_height(nearness, offset).times(Complex { re: lean * sinh, im: cosh })
    total += term.im
    if not term.re.abs() + term.im.abs() > negligible_term { return total * width * step / pi }
    along += step
  }

  broken(:integral_fades)
}

// f(saddle + offset) / f(saddle), which is exp(-offset) / product of (1 - offset * nearness).
fn relative_height(nearness: [F64], offset: Complex) -> Complex {
  var log_size = -offset.re, direction = Complex { re: offset.im.cos(), im: offset.im.sin() }
  for chunk in nearness.chunks(factors_per_chunk) {
    var product = direction
    for each in chunk {
      product = product.times(Complex { re: 1.0 - offset.re * each, im: -offset.im * each })
    }

    size = (product.re * product.re + product.im * product.im).sqrt()
    log_size -= size.ln()
    direction = Complex { re: product.re / size, im: product.im / size }
  }

  size = log_size.exp()
  Complex { re: size * direction.re, im: -size * direction.im }
}
