// What the tests of extreme partials share, to work with slopes that are outside F64's range.

import autodiff { Mode, Scalar }

// A number whose exponent is kept in an Int, so nothing can overflow or underflow.
pub data Scaled { fraction: F64, exponent: Int }

pub fn ratio(factors: [F64], divisors: [F64]) -> Scaled {
  var fraction = 1.0, exponent = 0
  for factor in factors {
    fraction *= factor.frexp().0
    exponent += factor.frexp().1
  }

  for divisor in divisors {
    fraction /= divisor.frexp().0
    exponent -= divisor.frexp().1
  }

  Scaled { fraction, exponent }
}

pub fn Scaled.narrowed(self) -> F64 { @fraction.ldexp(@exponent) }

// Multiplies a number's slopes, and leaves its value alone.
pub fn steepened<M: Mode>(edit m: M, x: M.Number, factor: F64) -> M.Number {
  m.curved_primitive(x.value(), [(x, factor)], [])
}
