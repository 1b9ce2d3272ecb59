// The partials of quotients, powers, square roots and logarithms, for second derivatives. They're
// often too large or too small for an F64 where the answer isn't, as ln's second partial of -4e-348
// is at exp(400). So they're worked out from the operands, in wide.stet's arithmetic.

must only panic explicitly

import ./wide { Wide, of }

// An operation, with its operands' values.
pub type Rule =
  | quotient(dividend: F64, divisor: F64)
  | power(base: F64, exponent: F64, value: F64)
  | square(F64)
  | square_root(F64)
  | logarithm(F64)
  | first_factor  // The step that split_partials.stet puts before a quotient or a power.

// With respect to the first operand, a, and the second, b. A pair that has no term is none.
pub data Partials {
  by_a: Wide,
  by_b: Wide = wide.zero,
  by_aa: Wide? = none,
  by_ab: Wide? = none,
  by_bb: Wide? = none,
}

pub fn Rule.partials(self) -> Partials {
  match self {
    :quotient(a, b) => {
      (by_a, by_b) = (wide.one.over(of(b)), of(-a).over(of(b)).over(of(b)))
      Partials { by_a, by_b, by_ab: by_a.over(of(-b)), by_bb: of(2.0).times(by_b).over(of(-b)) }
    }
    :power(base, exponent, value) => of_power(base, exponent, value)
    :square(x) => Partials { by_a: of(2.0).times(of(x)), by_aa: of(2.0) }
    :square_root(x) => Partials {
      by_a: of(0.5 / x.sqrt()),
      by_aa: of(-0.25 / x.sqrt()).over(of(x)),
    }
    :logarithm(x) => {
      by_a = wide.one.over(of(x))
      Partials { by_a, by_aa: by_a.over(of(-x)) }
    }

    // The next step's rule has its whole partial, and not just the second factor. So this step has
    // to hand its operand on unchanged.
    :first_factor => Partials { by_a: wide.one }
  }
}

fn of_power(x: F64, y: F64, value: F64) -> Partials {
  // Dividing is better than rounding y - 1, but it would lose the partials at 0.
  (power, one_less, two_less) = if x == 0.0 or not x.is_finite() {
    (of(value), of(x.pow(y - 1.0)), of(x.pow(y - 2.0)))
  } else {
    whole = wide_power(x, y, value)
    (whole, whole.over(of(x)), whole.over(of(x).times(of(x))))
  }

  by_b = times_log(power, x)
  Partials {
    by_a: if y == 0.0 { wide.zero } else { of(y).times(one_less) },
    by_b,
    by_aa: if y == 0.0 or y == 1.0 { wide.zero } else { of(y).times(of(y - 1.0)).times(two_less) },
    by_ab: one_less.plus(of(y).times(times_log(one_less, x))),
    by_bb: times_log(by_b, x),
  }
}

// At 0, a positive power of x outweighs its logarithm.
fn times_log(power: Wide, x: F64) -> Wide {
  if x == 0.0 and power.fraction == 0.0 { wide.zero } else { power.times(of(x.ln())) }
}

// xʸ, even if its value has underflowed, as a cube's has at 1e-200.
fn wide_power(x: F64, y: F64, value: F64) -> Wide {
  if value.is_finite() and value.abs() >= F64.smallest_normal() { return of(value) }

  // Take a root that's within 2^512 of 1, and square it. No Wide survives more squarings than 32.
  squarings = (y * x.abs().log2() / 512.0).frexp().1.clamp(0, 32)
  var size = of(x.abs().pow(y.ldexp(-squarings)))
  for _ in 0..squarings { size = size.times(size) }
  size.times(of(F64(1).copysign(value)))
}
