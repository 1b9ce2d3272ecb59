// Each built-in function's own derivatives, at operands from the least F64 to the greatest, and
// wherever else the textbook's formula would lose them.

import autodiff { Mode, derivative }
import ./helpers { differentiate, expect_hessian, is_close }
import ../proofs/operations { Operation }

// Multiplying the operands by 4 multiplies the slopes by 2 to this power.
const scaling_laws: [(Operation, Int)] = [
  (:add, 0),
  (:sub, 0),
  (:mul, 2),
  (:div, -2),
  (:square, 2),
  (:sqrt, -1),
  (:cube, 4),
  (:inverse_square, -6),
  (:ln, -2),
  (:atan2, -2),
  (:hypot, 0),
  (:abs, 0),
]

// A slope that overflows has to be NaN, and one that's below the normal floats may underflow.
fn is_slope(found: F64, expected: F64, relative_error: F64) -> Bool {
  if not expected.is_finite() { return found.is_nan() }
  is_normal = expected.abs() >= F64.smallest_normal()
  found.is_near(
    expected,
    if is_normal { relative_error * expected.abs() } else { F64.smallest_normal() },
  )
}

// Its product with a power of 2 is exact, even among the subnormal floats.
type Whole = Int where -15 <= it <= 15

test "a slope keeps to its scaling law at every magnitude" (a: Whole, b: Whole) {
  for (operation, power) in scaling_laws {
    moderate = differentiate(operation, F64(a), F64(b)).slopes
    for times in -537..=511 {
      (x, y) = (F64(a).ldexp(2 * times), F64(b).ldexp(2 * times))
      if not (x.is_finite() and y.is_finite()) { break }
      found = differentiate(operation, x, y)
      for i, slope in found.slopes {
        is_missing = i < operation.operands() and not found.value.is_finite()
        expected = if is_missing { F64.nan() } else { moderate[i].ldexp(power * times) }
        expect is_slope(slope, expected, 8.0 * F64.epsilon())
      }
    }
  }
}

// Works out y xʸ⁻¹ by its logarithm, which can't overflow.
fn expect_power_rule(x: F64, y: F64) {
  size = (y.abs().ln() + (y - 1.0) * x.abs().ln()).exp()
  sign = if x < 0.0 and y.floor_mod(2.0) == 0.0 { -y.sign() } else { y.sign() }
  found = differentiate(:pow, x, y).slopes[0]
  if not x.pow(y).is_finite() {
    expect found.is_nan()
    return
  }

  // A power that's subnormal is rounded to a multiple of the least float, and y multiplies that
  // error.
  expect is_slope(found, sign * size, 1e-12) or found.is_near(sign * size, 2.0 * y.abs() * 5e-324)
}

test "pow has its slope for a base and an exponent of any magnitude" (a: Whole, b: Whole) {
  if a == 0 or b == 0 { return }
  for i in -1074..1020 by 13 {
    for j in -70..70 by 3 {
      expect_power_rule(F64(a.abs()).ldexp(i), F64(b).ldexp(j) / 17.0)
    }
  }
}

// Only a base near 1 or -1 has a huge power that's in range.
test "pow has its slope for a huge exponent" (steps: Whole) {
  if steps == 0 { return }
  for i in -52..-4 {
    base = 1.0 + F64(steps).ldexp(i)
    for logarithm in -755..755 by 10 {
      exponent = (F64(logarithm) / base.ln()).round()
      for x in [base, -base] { expect_power_rule(x, exponent) }
    }
  }
}

// These were worked out in quadruple precision, and then rounded.
test "the functions that have no scaling law keep their slopes at extreme operands" {
  (operation, x, slope) = each(
    (Operation.exp, 700.0, 1.0142320547350045e304),
    (:exp, -700.0, 9.85967654375977e-305),
    (:expm1, 700.0, 1.0142320547350045e304),
    (:expm1, 1e-200, 1.0),
    (:log1p, 1e300, 1e-300),
    (:log1p, -0.999999999999, 1000022122209.5028),
    (:sin, 1e15, -0.5131937377869703),
    (:sin, 1.5707963267948966, 6.123233995736766e-17),
    (:cos, 1e15, -0.8582727931702359),
    (:cos, 1e-200, -1e-200),
    (:tan, 1e300, 3.0205167588948374),
    (:tan, 1.5707963267948966, 2.667093788113571e32),
    (:asin, -0.999999999999, 707114.6025256454),
    (:acos, 0.999999999999, -707114.6025256454),
    (:atan, -1e150, 1e-300),
    (:sinh, -710.0, 1.1169973830808555e308),
    (:cosh, -710.0, -1.1169973830808555e308),
    (:cosh, 1e-200, 1e-200),
    (:tanh, -350.0, 3.943870617503908e-304),
  )

  expect is_close(differentiate(operation, x).slopes[0], slope)
}

// The long numbers were worked out to 60 digits, and then rounded.
test "slopes stay accurate where the textbook's formula doesn't" {
  expect is_close(differentiate(:div, 1e200, 1e200).slopes[1], -1e-200)
  expect is_close(differentiate(:div, 1e-200, 1e-200).slopes[1], -1e200)
  expect is_close(differentiate(:atan2, 3e200, 4e200).slopes[0], 1.6e-201)
  expect is_close(differentiate(:atan2, 3e-200, 4e-200).slopes[1], -1.2e199)
  expect is_close(differentiate(:hypot, 3e200, 4e200).slopes[0], 0.6)
  expect is_close(differentiate(:tanh, 30.0).slopes[0], 3.502604305078608e-26)
  expect is_close(differentiate(:expm1, -50.0).slopes[0], 1.9287498479639178e-22)
  expect is_close(differentiate(:asin, 0.999999999).slopes[0], 22360.68009678968)
  expect is_close(differentiate(:pow, 1e300, 0.1).slopes[0], 1.0000000000000039e-271)
}

test "a power's slope survives when the power itself underflows, but not when it overflows" {
  expect is_close(differentiate(:pow, 1e-200, 2.0).slopes[0], 2e-200)
  expect differentiate(:pow, 1e200, 2.0).slopes[0].is_nan()
  expect derivative((edit m, x) => m.powi(x, 2), 1e-200).slope == 2e-200
}

test "a small power of a tiny base has a slope" {
  expect is_close(
    differentiate(:pow, 2.3e-308, -0.0037148571793083891).slopes[0],
    -2.2441223423713744e306,
  )
}

test "a huge even power falls where its base is negative" {
  expect differentiate(:pow, F64.epsilon() - 1.0, 3.2e18).slopes[0] < 0.0
}

test "hypot has no slopes when the distance overflows, but atan2 keeps its own" {
  found = differentiate(:hypot, 1.2e308, 1.6e308)
  expect found.value == F64.infinity() and found.slopes.all(slope => slope.is_nan())
  expect differentiate(:atan2, 1.2e308, 1.6e308).slopes[0].is_near(4e-309, 1e-322)
}

test "hypot keeps its slopes when the distance is too small to have all its digits" {
  found = differentiate(:hypot, 5e-324, 5e-324)
  expect found.slopes.all(slope => is_close(slope, F64(0.5).sqrt()))
}

test "atan2 keeps its slope at such a distance too" {
  found = differentiate(:atan2, F64(-4).ldexp(-1028), F64(1).ldexp(-1028))
  expect is_close(found.slopes[0].ldexp(-1028), 1.0 / 17.0)
}

// The long numbers were worked out to 60 digits, and then rounded.
test "second derivatives stay accurate where the textbook's formula doesn't" {
  (operation, at, entries) = each(
    (Operation.tanh, [30.0, 0.0], [-7.005208610157216e-26, 0.0, 0.0, 0.0]),
    (:expm1, [-50.0, 0.0], [1.9287498479639178e-22, 0.0, 0.0, 0.0]),
    (:asin, [0.999999999, 0.0], [11180340359006.29, 0.0, 0.0, 0.0]),
    (:atan, [1e100, 0.0], [-2e-300, 0.0, 0.0, 0.0]),
    (:atan2, [3e100, 4e100], [-3.84e-202, -1.12e-202, -1.12e-202, 3.84e-202]),
    (
      :atan2,
      [1.000000001, 1.0],
      [-0.49999999949999996, 5.000000406201854e-10, 5.000000406201854e-10, 0.49999999949999996],
    ),
    (:hypot, [3e200, 4e200], [1.28e-201, -9.6e-202, -9.6e-202, 7.2e-202]),
    (:hypot, [3e-200, 4e-200], [1.28e199, -9.6e198, -9.6e198, 7.2e198]),
    (:hypot, [1.0, 1e-10], [1e-20, -1e-10, -1e-10, 1.0]),
  )

  expect_hessian(operation, at, entries)
}
