// The one meaning of "within a few errors of the truth", for tests and scripts alike.
import connected { Estimate, Method }

// By default an answer has to be `sampled`, and within four of its standard errors. `error_below`
// asks for more than that, and each of the other fields allows more.
pub data Tolerance {
  // A limit on its relative error.
  error_below: F64? = none,
  errors: F64 = 4.0,
  // A further fraction of the truth, where that's only known to a few digits.
  slack: F64 = 0.0,
  methods: List<Method> = [:sampled],
  // Whether an `unresolved` answer passes, however wrong it is.
  may_warn: Bool = false,
}

// The error has to cover the truth, however large it is.
pub const even_if_unresolved = Tolerance { methods: [:sampled, :unresolved] }

// The answer may be wrong, if it says so.
pub const right_or_warned = Tolerance { may_warn: true }

// For hundreds of drawn networks, of which one would now and then be four errors out by chance.
pub const for_any_network = Tolerance { errors: 5.0, methods: Method.all }

// How near an answer that drew no orders has to be, as a fraction of the truth.
const rounding = 1e-11

pub fn is_accurate(odds: Estimate, truth: F64, tolerance: Tolerance = Tolerance {}) -> Bool {
  Tolerance { error_below, errors, slack, methods, may_warn } = tolerance
  if may_warn and odds.method == :unresolved { return true }
  if error_below is some(limit) and not odds.relative_error < limit { return false }
  allowed = max(errors * odds.standard_error + slack * truth, rounding * truth)
  methods.has(odds.method) and odds.probability.is_near(truth, allowed)
}

pub data WrongAnswer { name: Text }

// A script can't use `expect`, so this prints how near an answer is, and fails if it isn't
// accurate.
pub fn check(name: Str, odds: Estimate, truth: F64, tolerance: Tolerance = Tolerance {}) {
  nearness = "{(odds.probability / truth).to_fixed(4)} of the truth"
  Console.print("{name}: {odds.method}, {nearness}, give or take {odds.relative_error.to_fixed(4)}")
  if not is_accurate(odds, truth, tolerance) { fail WrongAnswer { name } }
}

// For two numbers that should differ only by rounding.
pub fn is_close(a: F64, b: F64, relative_tolerance: F64 = rounding) -> Bool {
  a.is_near(b, relative_tolerance * b.abs())
}
