// The built-in functions' slopes, from the least F64 to the greatest.

import ./helpers { differentiate, is_close }
import ../proofs/operations { Operation }

// Multiplying the operands by 4 multiplies the slopes by 2 to this power.
const scaling_laws: [(Operation, Int)] = [
  (:add, 0),
  (:sub, 0),
  (:mul, 2),
  (:div, -2),
  (:square, 2),
  (:sqrt, -1),
  (:cube, 4),
  (:inverse_square, -6),
  (:ln, -2),
  (:atan2, -2),
  (:hypot, 0),
  (:abs, 0),
]

// A slope that overflows has to be NaN, and one that's below the normal floats may underflow.
fn is_slope(found: F64, expected: F64, relative_error: F64) -> Bool {
  if not expected.is_finite() { return found.is_nan() }
  is_normal = expected.abs() >= F64.smallest_normal()
  found.is_near(
    expected,
    if is_normal { relative_error * expected.abs() } else { F64.smallest_normal() },
  )
}

// Its product with a power of 2 is exact, even among the subnormal floats.
type Whole = Int where -15 <= it <= 15

test "a slope keeps to its scaling law at every magnitude" (a: Whole, b: Whole) {
  for (operation, power) in scaling_laws {
    moderate = differentiate(operation, F64(a), F64(b)).slopes
    for times in -537..=511 {
      (x, y) = (F64(a).ldexp(2 * times), F64(b).ldexp(2 * times))
      if not (x.is_finite() and y.is_finite()) { break }
      found = differentiate(operation, x, y)
      for i, slope in found.slopes {
        is_missing = i < operation.operands() and not found.value.is_finite()
        expected = if is_missing { F64.nan() } else { moderate[i].ldexp(power * times) }
        expect is_slope(slope, expected, 8.0 * F64.epsilon())
      }
    }
  }
}

// Works out y xʸ⁻¹ by its logarithm, which can't overflow.
fn expect_power_rule(x: F64, y: F64) {
  size = (y.abs().ln() + (y - 1.0) * x.abs().ln()).exp()
  sign = if x < 0.0 and y.floor_mod(2.0) == 0.0 { -y.sign() } else { y.sign() }
  found = differentiate(:pow, x, y).slopes[0]
  if not x.pow(y).is_finite() {
    expect found.is_nan()
    return
  }

  // A power that's subnormal is rounded to a multiple of the least float, and y multiplies that
  // error.
  expect is_slope(found, sign * size, 1e-12) or found.is_near(sign * size, 2.0 * y.abs() * 5e-324)
}

test "pow has its slope for a base and an exponent of any magnitude" (a: Whole, b: Whole) {
  if a == 0 or b == 0 { return }
  for i in -1074..1020 by 13 {
    for j in -70..70 by 3 {
      expect_power_rule(F64(a.abs()).ldexp(i), F64(b).ldexp(j) / 17.0)
    }
  }
}

// Only a base near 1 or -1 has a huge power that's in range.
test "pow has its slope for a huge exponent" (steps: Whole) {
  if steps == 0 { return }
  for i in -52..-4 {
    base = 1.0 + F64(steps).ldexp(i)
    for logarithm in -755..755 by 10 {
      exponent = (F64(logarithm) / base.ln()).round()
      for x in [base, -base] { expect_power_rule(x, exponent) }
    }
  }
}

// These were worked out in quadruple precision, and then rounded.
test "the functions that have no scaling law keep their slopes at extreme operands" {
  (operation, x, slope) = each(
    (Operation.exp, 700.0, 1.0142320547350045e304),
    (:exp, -700.0, 9.85967654375977e-305),
    (:expm1, 700.0, 1.0142320547350045e304),
    (:expm1, 1e-200, 1.0),
    (:log1p, 1e300, 1e-300),
    (:log1p, -0.999999999999, 1000022122209.5028),
    (:sin, 1e15, -0.5131937377869703),
    (:sin, 1.5707963267948966, 6.123233995736766e-17),
    (:cos, 1e15, -0.8582727931702359),
    (:cos, 1e-200, -1e-200),
    (:tan, 1e300, 3.0205167588948374),
    (:tan, 1.5707963267948966, 2.667093788113571e32),
    (:asin, -0.999999999999, 707114.6025256454),
    (:acos, 0.999999999999, -707114.6025256454),
    (:atan, -1e150, 1e-300),
    (:sinh, -710.0, 1.1169973830808555e308),
    (:cosh, -710.0, -1.1169973830808555e308),
    (:cosh, 1e-200, 1e-200),
    (:tanh, -350.0, 3.943870617503908e-304),
  )

  expect is_close(differentiate(operation, x).slopes[0], slope)
}
