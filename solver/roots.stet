// Works out `1.0 / x.sqrt()`, to the bit, with little use of the processor's divider.
//
// That one slow unit would otherwise set the pace of the near field. So it only makes a guess in
// single precision, and multiplications do the rest.

// Between these, a number is a normal F32, so its guess is good enough for `finish` to be exact.
pub const least = 1.2e-38
pub const most = 3.4e38

pub spec fn is_in_range(x: F64) -> Bool { least <= x <= most }

// Returns 1 / √x to 22 bits.
pub inline fn guess(x: F64) -> F32 {
  claim if is_in_range(x) { (F64(result) * x.sqrt() - 1.0).abs() <= 2.3e-7 }

  1.0 / F32(x).sqrt()
}

// Takes a guess to within about half a unit of the last place, by Halley's method.
pub inline fn improve(x: F64, guessed: F32) -> F64 {
  y = F64(guessed)
  error = (-x).mul_add(y * y, 1.0)
  error.mul_add(0.375, 0.5).mul_add(y * error, y)
}

// Given an improved guess, returns `1.0 / x.sqrt()` with both of its roundings. x has to be in
// range.
//
// The root and then its reciprocal each take one Newton step, which is good to over 100 bits before
// it's rounded. So it could only round the wrong way if the true value were as close as that to the
// middle of two floats. Few numbers are, and the tests try them all.
pub inline fn finish(x: F64, y: F64) -> F64 {
  rough = x * y
  root = (-rough).mul_add(rough, x).mul_add(y * 0.5, rough)
  ((-root).mul_add(y, 1.0) + tie_breaker).mul_add(y, y)
}

// For the float just below a power of four, the last step would land on a tie and round down. This
// is a little over 2^-106, which tips that one case and no other.
const tie_breaker = 1.5e-32
