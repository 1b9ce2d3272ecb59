// The built-in functions' second derivatives, and where they have none.

import autodiff { Mode, hessian }
import ./helpers { BuiltIn, Function, expect_hessian, expect_slopes, is_right }
import ../proofs/operations { Operation, apply }

const nan = F64.nan()

type Example =
  | surprise
  | power_of_zero
  | root_plus_square
  | logarithm_plus_square
  | square_after_unused_logarithm
  | square_of_abs
  | square_with_x_first(Operation)
  | square_with_zero_first(Operation)

Example is Function {
  fn of<M: Mode>(self, edit m: M, xs: [M.Number]) -> M.Number {
    (x, zero) = (xs[0], m.constant(0.0))
    match self {
      :surprise => m.sub(m.scale(x, 2e6), m.scale(m.ln(x), 3.0))
      :power_of_zero => m.pow(zero, x)
      :root_plus_square => m.add(m.sqrt(x), m.square(xs[1]))
      :logarithm_plus_square => m.add(m.ln(x), m.square(xs[1]))
      :square_after_unused_logarithm => [m.ln(x), m.square(xs[1])][1]
      :square_of_abs => m.square(m.abs(x))
      :square_with_x_first(operation) => m.square(apply(edit m, operation, x, zero))
      :square_with_zero_first(operation) => m.square(apply(edit m, operation, zero, x))
    }
  }
}

// `surprise` is the negative log-likelihood of 3 failures in 2,000,000 hours.
test "a small failure rate has its standard error" {
  f = Example.surprise
  expect_hessian(f, [1.5e-6], [1.3333333333333333e12])
  found = hessian((edit m, xs) => f.of(edit m, xs), [1.5e-6])
  expect is_right(1.0 / found.rows[0][0].sqrt(), 8.660254037844386e-7)
}

test "a power has second derivatives for its base and its exponent" {
  (at, entries) = each(
    ([2.0, 3.0], [12.0, 12.317766166719343, 12.317766166719343, 3.8436241113456115]),
    ([2.0, 0.0], [0.0, 0.5, 0.5, F64(2).ln().powi(2)]),
    ([0.0, 3.0], [0.0, 0.0, 0.0, 0.0]),
    ([0.0, 2.0], [2.0, 0.0, 0.0, 0.0]),
    ([0.0, 1.5], [nan, 0.0, 0.0, 0.0]),
    ([0.0, 1.0], [0.0, nan, nan, 0.0]),
    ([0.0, 0.5], [nan, nan, nan, 0.0]),
    ([0.0, 0.0], [0.0, nan, nan, nan]),
    ([-2.0, 3.0], [-12.0, nan, nan, nan]),
    ([-2.0, 0.5], [nan, nan, nan, nan]),
  )

  expect_hessian(Operation.pow, at, entries)
}

test "a constant power has one at 0 and at a negative base, wherever it's finite" {
  (x, y, entry) = each(
    (0.0, -1.0, nan),
    (0.0, 0.0, 0.0),
    (0.0, 1.0, 0.0),
    (0.0, 1.5, nan),
    (0.0, 2.0, 2.0),
    (-0.0, 2.0, 2.0),
    (0.0, 2.5, 0.0),
    (0.0, 3.0, 0.0),
    (0.0, 1e200, 0.0),
    (-2.0, 3.0, -12.0),
    (-2.0, -1.0, -0.25),
    (-1.0, -F64(1).ldexp(63), F64(1).ldexp(126)),
  )

  expect_hessian(BuiltIn.constant_power(y), [x], [entry])
  if y == y.trunc() and y.to_int() is some(n) { expect_hessian(BuiltIn.powi(n), [x], [entry]) }
}

test "0 to a positive power is flat" { expect_hessian(Example.power_of_zero, [1.5], [0.0]) }

test "a missing slope spoils only the entries that use it" {
  expect_slopes(Example.root_plus_square, [0.0, 3.0], 9.0, [nan, 6.0])
  expect_hessian(Example.root_plus_square, [0.0, 3.0], [nan, 0.0, 0.0, 2.0])
}

test "a sum whose value is NaN has no second derivatives, and unused work spoils none" {
  at = [-1.0, 3.0]
  expect_hessian(Example.logarithm_plus_square, at, [nan, nan, nan, nan])
  expect_hessian(Example.square_after_unused_logarithm, at, [0.0, 0.0, 0.0, 2.0])
}

test "abs has none at 0, and hypot has none at the origin" {
  expect_hessian(Example.square_of_abs, [-3.0], [2.0])
  expect_hessian(Example.square_of_abs, [each(0.0, -0.0)], [nan])
  expect_hessian(Operation.hypot, [3.0, 4.0], [0.128, -0.096, -0.096, 0.072])
  expect_hessian(Operation.hypot, [0.0, 0.0], [nan, nan, nan, nan])
}

test "a tie follows the first operand" {
  operation = each(Operation.min, :max)
  expect_hessian(Example.square_with_x_first(operation), [0.0], [2.0])
  expect_hessian(Example.square_with_zero_first(operation), [0.0], [0.0])
}
