// How near an answer has to be to the truth.

pub fn is_close(a: F64, b: F64, relative_tolerance: F64 = 1e-11) -> Bool {
  a.is_near(b, relative_tolerance * b.abs())
}
