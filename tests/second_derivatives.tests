// The built-in functions' second derivatives, and where they have none.

import autodiff { Mode, hessian }
import ./helpers { are_right, expect_hessian, is_right }

const nan = F64.nan()

// The negative log-likelihood of 3 failures in 2,000,000 hours.
fn surprise<M: Mode>(edit m: M, xs: [M.Number]) -> M.Number {
  m.sub(m.scale(xs[0], 2e6), m.scale(m.ln(xs[0]), 3.0))
}

test "a small failure rate has its standard error" {
  expect_hessian(surprise, [1.5e-6], [1.3333333333333333e12])
  expect is_right(1.0 / hessian(surprise, [1.5e-6]).rows[0][0].sqrt(), 8.660254037844386e-7)
}

test "a power has second derivatives for its base and its exponent" {
  (at, entries) = each(
    ([2.0, 3.0], [12.0, 12.317766166719343, 12.317766166719343, 3.8436241113456115]),
    ([2.0, 0.0], [0.0, 0.5, 0.5, F64(2).ln().powi(2)]),
    ([0.0, 3.0], [0.0, 0.0, 0.0, 0.0]),
    ([0.0, 2.0], [2.0, 0.0, 0.0, 0.0]),
    ([0.0, 1.5], [nan, 0.0, 0.0, 0.0]),
    ([0.0, 1.0], [0.0, nan, nan, 0.0]),
    ([0.0, 0.5], [nan, nan, nan, 0.0]),
    ([0.0, 0.0], [0.0, nan, nan, nan]),
    ([-2.0, 3.0], [-12.0, nan, nan, nan]),
    ([-2.0, 0.5], [nan, nan, nan, nan]),
  )

  expect_hessian((edit m, xs) => m.pow(xs[0], xs[1]), at, entries)
}

test "a constant power has one at 0 and at a negative base, wherever it's finite" {
  (x, y, entry) = each(
    (0.0, -1.0, nan),
    (0.0, 0.0, 0.0),
    (0.0, 1.0, 0.0),
    (0.0, 1.5, nan),
    (0.0, 2.0, 2.0),
    (-0.0, 2.0, 2.0),
    (0.0, 2.5, 0.0),
    (0.0, 3.0, 0.0),
    (0.0, 1e200, 0.0),
    (-2.0, 3.0, -12.0),
    (-2.0, -1.0, -0.25),
    (-1.0, -F64(1).ldexp(63), F64(1).ldexp(126)),
  )

  expect_hessian((edit m, xs) => m.pow(xs[0], m.constant(y)), [x], [entry])
  if y == y.trunc() and y.to_int() is some(n) {
    expect_hessian((edit m, xs) => m.powi(xs[0], n), [x], [entry])
  }
}

test "0 to a positive power is flat" {
  expect_hessian((edit m, xs) => m.pow(m.constant(0.0), xs[0]), [1.5], [0.0])
}

fn root_and_square<M: Mode>(edit m: M, xs: [M.Number]) -> M.Number {
  m.add(m.sqrt(xs[0]), m.square(xs[1]))
}

test "a missing slope spoils only the entries that use it" {
  expect are_right(hessian(root_and_square, [0.0, 3.0]).slopes, [nan, 6.0])
  expect_hessian(root_and_square, [0.0, 3.0], [nan, 0.0, 0.0, 2.0])
}

test "a sum whose value is NaN has no second derivatives, and unused work spoils none" {
  at = [-1.0, 3.0]
  expect_hessian((edit m, xs) => m.add(m.ln(xs[0]), m.square(xs[1])), at, [nan, nan, nan, nan])
  expect_hessian((edit m, xs) => [m.ln(xs[0]), m.square(xs[1])][1], at, [0.0, 0.0, 0.0, 2.0])
}
