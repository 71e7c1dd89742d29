// Arithmetic on numbers that are given by their natural logarithms.

pub fn log_sum(a: F64, b: F64) -> F64 {
  if a == -F64.infinity() { b } else { max(a, b) + (-(a - b).abs()).exp().log1p() }
}

// The difference is nothing if `b` is the larger.
pub fn log_difference(a: F64, b: F64) -> F64 {
  if b >= a { -F64.infinity() } else { a + (-(b - a).expm1()).ln() }
}

pub fn log_total<T: Plain>(items: [T], log_of: fn(T) -> F64 = itself) -> F64 {
  var total = -F64.infinity()
  for item in items { total = log_sum(total, log_of(item)) }
  total
}

pub fn log_average(logs: [F64]) -> F64 { log_total(logs) - F64(logs.size).ln() }
