// Both kinds of wide arithmetic: a sweep's, and then that of second derivatives.

import ./autodiff { Mode, gradient }
import ./tests/helpers { is_same }

// Multiplies a number's slope by 2^1000 this many times, or divides it if that's negative.
fn shifted<M: Mode>(edit m: M, x: M.Number, times: Int) -> M.Number {
  var y = x
  for _ in 0..times.abs() {
    y = m.primitive(1.0, [(y, F64(1).ldexp(1000 * times.sign()))])
  }

  y
}

type Shift = Int where -3 <= it <= 3

// A whole number times a power of 2, so that a sum of them is exact.
type Digit = Int where -3 <= it <= 3
type Place = Int where 0 <= it <= 40
type Terms = List<(Digit, Place)> where 1 <= it.size <= 8

test "a sweep multiplies and adds slopes that are far out of range" (terms: Terms, shift: Shift) {
  partials = terms.map(((digit, place)) => F64(digit).ldexp(place))
  found = gradient(
    (edit m, xs) => {
      x = shifted(edit m, xs[0], -shift)
      sum = m.primitive(1.0, partials.map(partial => (x, partial)))
      shifted(edit m, sum, shift)
    },
    [1.0],
  )

  expect found.slopes == [partials.sum()]
}

test "the larger of two far apart slopes is their sum, in either order" (a: Shift, b: Shift) {
  found = gradient(
    (edit m, xs) => {
      x = shifted(edit m, xs[0], -max(a, b))
      m.add(shifted(edit m, x, a), shifted(edit m, x, b))
    },
    [1.0],
  )

  expect found.slopes == [if a == b { 2.0 } else { 1.0 }]
}

fn slope_of_shifted(times: Int, partial: F64) -> F64 {
  gradient((edit m, xs) => shifted(edit m, m.scale(xs[0], partial), times), [1.0]).slopes[0]
}

test "a final slope still has to fit in an F64" {
  expect slope_of_shifted(2, 1.0).is_nan() and slope_of_shifted(-2, 1.0) == 0.0
  expect slope_of_shifted(1, F64(1).ldexp(23)) == F64(1).ldexp(1023)
  expect slope_of_shifted(-1, F64(1).ldexp(-74)) == 5e-324
}

test "a partial of 0 or with no finite value counts as it does in range" (shift: Shift) {
  expect slope_of_shifted(shift, 0.0) == 0.0
  expect slope_of_shifted(shift, F64.infinity()).is_nan()
}

test "a slope is a plain F64 again once it's in range" {
  expect zero.plus_product(F64(1).ldexp(1000), Wide { fraction: 3.0, exponent: -1000 })
    == Wide { fraction: 3.0 }
}

test "a slope that outgrows its exponent overflows or underflows" {
  (greatest, least) = (i32.max_value(), i32.min_value())
  expect zero.plus_product(1e300, Wide { fraction: 1.0, exponent: greatest }).narrowed()
    == F64.infinity()
  expect zero.plus_product(1e-300, Wide { fraction: 1.0, exponent: least }) == zero
}

// x times 2 to this many thousands.
fn far(x: F64, thousands: Int) -> Wide {
  var number = of(x)
  for _ in 0..thousands.abs() {
    number = number.times(of(F64(1).ldexp(1000 * thousands.sign())))
  }

  number
}

fn brought_back(x: Wide, thousands: Int) -> F64 { x.over(far(1.0, thousands)).narrowed() }

test "wide arithmetic rounds as F64's does, at every size" (a: i32, b: i32, i: Shift, j: Shift) {
  (x, y) = (F64(a) / 7.0, F64(b) / 3.0)
  expect is_same(brought_back(far(x, i).times(far(y, j)), i + j), x * y)
  expect is_same(brought_back(far(x, i).over(far(y, j)), i - j), x / y)
  expect is_same(brought_back(far(x, i).plus(far(y, i)), i), x + y)
  if i > j {
    (size, expected) = if x == 0.0 { (j, y) } else { (i, x + y.ldexp(1000 * (j - i))) }
    expect brought_back(far(x, i).plus(far(y, j)), size) == expected
    expect brought_back(far(y, j).plus(far(x, i)), size) == expected
  }
}

test "a sum of the greatest F64s doesn't overflow" {
  greatest = of(F64.max_value())
  expect greatest.plus(greatest).over(of(2.0)).narrowed() == F64.max_value()
}

test "a number that isn't finite spoils a wide sum or product" {
  (bad, other) = (of(each(F64.nan(), F64.infinity())), far(each(0.0, 1.0), each(-3, 0, 3)))
  for found in [bad.plus(other), other.plus(bad), bad.times(other), other.times(bad)] {
    expect not found.times(far(1.0, -9)).narrowed().is_finite()
  }
}
