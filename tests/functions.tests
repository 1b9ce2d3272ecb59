// The built-in functions' formulas, at ordinary operands.

import autodiff { Mode, derivative, forward_jacobian, gradient, hessian }
import ./helpers { differentiate }
import ../proofs/operations { Operation, apply, plain_value }

// Estimates a slope from values alone, so it shares no formula with the package.
fn measured_slope(f: fn(F64) -> F64, x: F64) -> F64 {
  step = 1e-4
  (8.0 * (f(x + step) - f(x - step)) - (f(x + 2.0 * step) - f(x - 2.0 * step))) / (12.0 * step)
}

test "each built-in function has F64's value, and the slopes that its values show" {
  operation = each(Operation.all)
  var points_in_domain = 0
  for a in [-2.3, -0.6, 0.2, 0.7, 1.9] {
    for b in [-1.7, 0.4, 3.1] {
      value = plain_value(operation, a, b)
      if value.is_nan() { continue }
      points_in_domain += 1

      found = differentiate(operation, a, b)
      by_a = measured_slope(x => plain_value(operation, x, b), a)
      by_b = measured_slope(x => plain_value(operation, a, x), b)
      expect found.value == value
      expect found.slopes[0].is_near(by_a, 1e-10 * (1.0 + by_a.abs()))
      expect found.slopes[1].is_near(by_b, 1e-10 * (1.0 + by_b.abs()))
    }
  }

  expect points_in_domain >= 9
}

test "each built-in function has the second derivatives that its slopes show" {
  operation = each(Operation.all)
  for a in [-2.3, -0.6, 0.2, 0.7, 1.9] {
    for b in [-1.7, 0.4, 3.1] {
      if plain_value(operation, a, b).is_nan() { continue }
      for i, row in hessian((edit m, xs) => apply(edit m, operation, xs[0], xs[1]), [a, b]).rows {
        by_a = measured_slope(x => differentiate(operation, x, b).slopes[i], a)
        by_b = measured_slope(x => differentiate(operation, a, x).slopes[i], b)
        expect row[0].is_near(by_a, 1e-10 * (1.0 + by_a.abs()))
        expect row[1].is_near(by_b, 1e-10 * (1.0 + by_b.abs()))
      }
    }
  }
}

test "a whole power has the slope that its values show, for each exponent" {
  for exponent in -130..=130 {
    for x in [-1.1, -0.9, 0.95, 1.0, 1.05] {
      measured = measured_slope(base => base.powi(exponent), x)
      tolerance = 1e-8 * measured.abs()
      expect derivative((edit m, base) => m.powi(base, exponent), x).slope
        .is_near(measured, tolerance)
      expect gradient((edit m, xs) => m.powi(xs[0], exponent), [x]).slopes[0]
        .is_near(measured, tolerance)
    }
  }
}

test "scale's slope is its factor, and offset's is 1" {
  plain = each(0.0, -0.0, 1.0, -1.0, 0.1, -7.0, 1e-300, 1e300)
  x = each(0.0, 1.0, -2.5)
  expect derivative((edit m, y) => m.scale(y, plain), x).slope == plain
  expect gradient((edit m, xs) => m.scale(xs[0], plain), [x]).slopes == [plain]
  expect derivative((edit m, y) => m.offset(y, plain), x).slope == 1.0
  expect gradient((edit m, xs) => m.offset(xs[0], plain), [x]).slopes == [1.0]
}

// Input i is a term i times, and a constant comes before each input's terms.
fn repeated_terms<M: Mode>(edit m: M, xs: [M.Number]) -> M.Number {
  var terms = List<M.Number>()
  for i, x in xs {
    terms.push(m.constant(0.5))
    for _ in 0..i { terms.push(x) }
  }

  m.sum(terms)
}

test "a sum's slope is 1 for each time that a number is a term" {
  at = List.filled_by(each(0, 1, 2, 3, 4, 40), i => F64(i % 5) - 2.0)
  expected = List.filled_by(at.size, i => F64(i))
  expect gradient(repeated_terms, at).slopes == expected
  expect forward_jacobian((edit m, xs) => [repeated_terms(edit m, xs)], at).rows == [expected]
}

test "a whole power has a slope at 0, and at a negative base" {
  (x, exponent, slope) = each(
    (0.0, 0, 0.0),
    (0.0, 1, 1.0),
    (0.0, 2, 0.0),
    (-2.0, 0, 0.0),
    (-2.0, 3, 12.0),
    (-2.0, -1, -0.25),
    (-1.0, Int.min_value(), -F64(Int.min_value())),
  )

  expect derivative((edit m, base) => m.powi(base, exponent), x).slope == slope
  expect derivative((edit m, base) => m.pow(base, m.constant(F64(exponent))), x).slope == slope
}

expect differentiate(:pow, 0.0, 2.5).slopes == [0.0, 0.0]
