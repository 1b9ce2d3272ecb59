// The built-in functions' slopes, from the least F64 to the greatest.

import ./helpers { differentiate }
import ./operations { Operation }

// Multiplying the operands by 4 multiplies the slopes by 2 to this power.
const scaling_laws: [(Operation, Int)] = [
  (:add, 0),
  (:sub, 0),
  (:mul, 2),
  (:div, -2),
  (:square, 2),
  (:sqrt, -1),
  (:cube, 4),
  (:inverse_square, -6),
  (:ln, -2),
  (:atan2, -2),
  (:hypot, 0),
  (:abs, 0),
]

// A slope that overflows has to be NaN, and one that's below the normal floats may underflow.
fn is_slope(found: F64, expected: F64, relative_error: F64) -> Bool {
  if not expected.is_finite() { return found.is_nan() }
  is_normal = expected.abs() >= F64.smallest_normal()
  found.is_near(
    expected,
    if is_normal { relative_error * expected.abs() } else { F64.smallest_normal() },
  )
}

// Its product with a power of 2 is exact, even among the subnormal floats.
type Whole = Int where -15 <= it <= 15

test "a slope keeps to its scaling law at every magnitude" (a: Whole, b: Whole) {
  for (operation, power) in scaling_laws {
    moderate = differentiate(operation, F64(a), F64(b)).slopes
    for times in -537..=511 {
      (x, y) = (F64(a).ldexp(2 * times), F64(b).ldexp(2 * times))
      if not (x.is_finite() and y.is_finite()) { break }
      for i, slope in differentiate(operation, x, y).slopes {
        expect is_slope(slope, moderate[i].ldexp(power * times), 8.0 * F64.epsilon())
      }
    }
  }
}
