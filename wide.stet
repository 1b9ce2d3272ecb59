// Numbers that can leave F64's range for a while, and two kinds of arithmetic on them.
//
// - A gradient's sweep uses `plus_product`. The slope of 1 / (1 + exp(400)) is -4e-348 after the
//   division, and the exponential brings it back to -2e-174. A slope gets an exponent of its own
//   only from an extreme partial, so that on any other tape a sweep is F64's arithmetic, to the
//   last bit, overflow and all. Forward mode does without this, since it would slow each operation
//   by about a third.
// - Second derivatives use `plus`, `times` and `over`. These give a result an exponent of its own
//   wherever an F64 would lose it. They round as F64's do, and treat infinities and NaNs in the
//   same way.
//
// In both, a number drops its exponent as soon as it's in range again.

must only panic explicitly

// The number `fraction` times 2 to the `exponent`. With the exponent 0, it's a plain F64.
pub data Wide { fraction: F64, exponent: i32 = 0 }

pub const zero = Wide { fraction: 0.0 }
pub const one = Wide { fraction: 1.0 }

pub fn of(x: F64) -> Wide { Wide { fraction: x } }

// The nearest F64, which may be 0 or infinite.
pub fn Wide.narrowed(self) -> F64 {
  if @exponent == 0 { @fraction } else { @fraction.ldexp(@exponent) }
}

// The range that REFERENCE.md's promises are about. It stops some 18 digits short of F64's at each
// end.
fn is_in_range(x: F64) -> Bool { 1e-290 <= x.abs() <= 1e290 }

// Whether a partial makes a sweep use exponents. It may still fit in an F64 with room to spare.
// split_partials.stet has a higher limit, for those that may not.
pub fn is_extreme(partial: F64) -> Bool {
  not is_in_range(partial) and partial != 0.0 and partial.is_finite()
}

// A sweep's arithmetic.

// Returns this slope plus one more term of the chain rule.
pub fn Wide.plus_product(self, partial: F64, factor: Wide) -> Wide {
  if (@exponent | factor.exponent) != 0 or is_extreme(partial) {
    return @plus_wide_product(partial, factor)
  }

  Wide { fraction: @fraction + partial * factor.fraction }
}

// This isn't `times` and then `plus`, which differ from it in two ways that matter. They keep a sum
// as a plain F64 for as long as it's finite, and here one that's out of range needs an exponent, or
// the next `plus_product` could overflow. They also keep an infinity, perhaps with an exponent, and
// the proof that a missing slope is never hidden needs it to be a plain NaN.
fn Wide.plus_wide_product(self, partial: F64, factor: Wide) -> Wide {
  if not (@fraction.is_finite() and partial.is_finite() and factor.fraction.is_finite()) {
    return Wide { fraction: F64.nan() }
  }

  (left, left_exponent) = partial.frexp()
  (right, right_exponent) = factor.frexp()
  (term, exponent) = (left * right, left_exponent + right_exponent)
  if term == 0.0 { return self }
  if @fraction == 0.0 { return ldexp(term, exponent) }
  lined_up_sum(@frexp(), (term, exponent))
}

// The arithmetic of second derivatives.

pub fn Wide.plus(self, other: Wide) -> Wide {
  // A sum of F64s loses nothing to underflow.
  plain = @fraction + other.fraction
  if (@exponent | other.exponent) == 0 and plain.is_finite() { return of(plain) }

  if @fraction == 0.0 { return other }
  if other.fraction == 0.0 { return self }
  lined_up_sum(@frexp(), other.frexp())
}

pub fn Wide.times(self, other: Wide) -> Wide {
  plain = @fraction * other.fraction
  if (@exponent | other.exponent) == 0 and is_in_range(plain) { return of(plain) }

  ((left, left_exponent), (right, right_exponent)) = (@frexp(), other.frexp())
  ldexp(left * right, left_exponent + right_exponent)
}

pub fn Wide.over(self, other: Wide) -> Wide {
  plain = @fraction / other.fraction
  if (@exponent | other.exponent) == 0 and is_in_range(plain) { return of(plain) }

  ((left, left_exponent), (right, right_exponent)) = (@frexp(), other.frexp())
  ldexp(left / right, left_exponent - right_exponent)
}

// What both kinds share.

// Adds two numbers that are each a fraction and an exponent. Neither may be 0, whose exponent means
// nothing, and could shift all the other's digits away. Without `inline`, products are slower.
inline fn lined_up_sum(left: (F64, Int), right: (F64, Int)) -> Wide {
  exponent = max(left.1, right.1)
  ldexp(left.0.ldexp(left.1 - exponent) + right.0.ldexp(right.1 - exponent), exponent)
}

fn Wide.frexp(self) -> (F64, Int) {
  (fraction, exponent) = @fraction.frexp()
  (fraction, exponent + @exponent)
}

// Past an i32's exponents, this overflows or underflows as an F64 does.
fn ldexp(fraction: F64, exponent: Int) -> Wide {
  plain = fraction.ldexp(exponent)
  if fraction != 0.0 and not is_in_range(plain) and i32.of(exponent) is some(own) {
    return Wide { fraction, exponent: own }
  }

  Wide { fraction: plain }
}
