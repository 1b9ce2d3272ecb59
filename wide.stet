// A sweep's slopes, which can leave F64's range for a while. That of 1 / (1 + exp(400)) is -4e-348
// after the division, and the exponential brings it back to -2e-174.
//
// A slope gets an exponent of its own only from an extreme partial, and drops it as soon as it's in
// range again. All other arithmetic is F64's, to the last bit. Forward mode does without this,
// since it would slow each operation by about a third.

must only panic explicitly

// The number `fraction` times 2 to the `exponent`. With the exponent 0, it's a plain F64.
pub data Wide { fraction: F64, exponent: i32 = 0 }

pub const zero = Wide { fraction: 0.0 }
pub const one = Wide { fraction: 1.0 }

// The nearest F64, which may be 0 or infinite.
pub fn Wide.narrowed(self) -> F64 {
  if @exponent == 0 { @fraction } else { @fraction.ldexp(@exponent) }
}

// Returns this slope plus one more term of the chain rule.
pub fn Wide.plus_product(self, partial: F64, factor: Wide) -> Wide {
  if (@exponent | factor.exponent) != 0 or is_extreme(partial) {
    return @plus_wide_product(partial, factor)
  }

  Wide { fraction: @fraction + partial * factor.fraction }
}

fn Wide.plus_wide_product(self, partial: F64, factor: Wide) -> Wide {
  if not (@fraction.is_finite() and partial.is_finite() and factor.fraction.is_finite()) {
    return Wide { fraction: F64.nan() }
  }

  (sum, sum_exponent) = @frexp()
  (left, left_exponent) = partial.frexp()
  (right, right_exponent) = factor.frexp()
  (term, term_exponent) = (left * right, left_exponent + right_exponent)

  // A 0 has no exponent to line the other number up with.
  if term == 0.0 { return self }
  exponent = if sum == 0.0 { term_exponent } else { max(sum_exponent, term_exponent) }
  ldexp(sum.ldexp(sum_exponent - exponent) + term.ldexp(term_exponent - exponent), exponent)
}

// Second derivatives use the rest of this arithmetic, where any result that's out of range gets an
// exponent of its own. It rounds as F64's does, and treats infinities and NaNs in the same way.

pub fn of(x: F64) -> Wide { Wide { fraction: x } }

pub fn Wide.plus(self, other: Wide) -> Wide {
  // A sum of F64s loses nothing to underflow.
  plain = @fraction + other.fraction
  if (@exponent | other.exponent) == 0 and plain.is_finite() { return of(plain) }

  if @fraction == 0.0 { return other }
  if other.fraction == 0.0 { return self }
  ((left, left_exponent), (right, right_exponent)) = (@frexp(), other.frexp())
  exponent = max(left_exponent, right_exponent)
  ldexp(left.ldexp(left_exponent - exponent) + right.ldexp(right_exponent - exponent), exponent)
}

pub fn Wide.times(self, other: Wide) -> Wide {
  plain = @fraction * other.fraction
  if (@exponent | other.exponent) == 0 and is_in_range(plain) { return of(plain) }

  ((left, left_exponent), (right, right_exponent)) = (@frexp(), other.frexp())
  ldexp(left * right, left_exponent + right_exponent)
}

pub fn Wide.over(self, other: Wide) -> Wide {
  plain = @fraction / other.fraction
  if (@exponent | other.exponent) == 0 and is_in_range(plain) { return of(plain) }

  ((left, left_exponent), (right, right_exponent)) = (@frexp(), other.frexp())
  ldexp(left / right, left_exponent - right_exponent)
}

fn Wide.frexp(self) -> (F64, Int) {
  (fraction, exponent) = @fraction.frexp()
  (fraction, exponent + @exponent)
}

// Past an i32's exponents, this overflows or underflows as an F64 does.
fn ldexp(fraction: F64, exponent: Int) -> Wide {
  plain = fraction.ldexp(exponent)
  if fraction != 0.0 and not is_in_range(plain) and i32.of(exponent) is some(own) {
    return Wide { fraction, exponent: own }
  }

  Wide { fraction: plain }
}

fn is_in_range(x: F64) -> Bool { 1e-290 <= x.abs() <= 1e290 }

pub fn is_extreme(partial: F64) -> Bool {
  not is_in_range(partial) and partial != 0.0 and partial.is_finite()
}
