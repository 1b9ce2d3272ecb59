// Where a function has no value, or no slope.

import autodiff { Mode, forward_jacobian, reverse_jacobian }
import math { pi }
import ./helpers { are_same, differentiate, expect_hessian }
import ../proofs/operations { Operation }

const nan = F64.nan()

test "outside a function's domain, its value and its slope are NaN" {
  (operation, x) = each(
    (Operation.ln, -2.0),
    (:log1p, -3.0),
    (:sqrt, -1.0),
    (:asin, 1.5),
    (:acos, -1.5),
    (Operation.neg, nan),
  )

  found = differentiate(operation, x)
  expect found.value.is_nan() and are_same(found.slopes, [nan, 0.0])
}

test "where a function has no finite slope, it keeps its value and the slope is NaN" {
  (operation, x, value) = each(
    (Operation.sqrt, 0.0, 0.0),
    (Operation.ln, 0.0, -F64.infinity()),
    (:acos, 1.0, 0.0),
    (Operation.inverse_square, 0.0, F64.infinity()),
    (Operation.exp, 1000.0, F64.infinity()),
  )

  found = differentiate(operation, x)
  expect found.value == value and are_same(found.slopes, [nan, 0.0])
}

test "a function of two numbers has only the slopes that exist" {
  expect are_same(differentiate(:div, 1.0, 0.0).slopes, [nan, nan])
  expect are_same(differentiate(:atan2, 0.0, 0.0).slopes, [nan, nan])
  expect are_same(differentiate(:pow, -2.0, 0.5).slopes, [nan, nan])
  expect are_same(differentiate(:pow, -2.0, 3.0).slopes, [12.0, nan])
  expect are_same(differentiate(:pow, 0.0, 0.5).slopes, [nan, 0.0])
  expect are_same(differentiate(:pow, 0.0, 0.0).slopes, [0.0, nan])
}

test "where atan2 jumps, it has the derivatives that both sides share" {
  (y, angle) = each((0.0, pi), (-0.0, -pi))
  found = differentiate(:atan2, y, -2.0)
  expect found.value == angle and found.slopes == [-0.5, 0.0]
  expect_hessian(Operation.atan2, [y, -2.0], [0.0, -0.25, -0.25, 0.0])
}

test "sin and cos have no value and no slope beyond 2^53" {
  found = differentiate(each(Operation.sin, :cos), 1e16)
  expect found.value.is_nan() and are_same(found.slopes, [nan, 0.0])
}

fn troublesome<M: Mode>(edit m: M, inputs: [M.Number]) -> List<M.Number> {
  (zero, y) = (inputs[0], inputs[1])
  root = m.sqrt(zero)
  _ = m.ln(m.neg(y))
  [
    m.add(root, y),  // Only the slope that passes through the root is lost.
    m.square(y),  // The root and the logarithm aren't used here.
    m.mul(y, m.sqrt(m.constant(0.0))),  // A constant's root isn't differentiated.
    m.square(root),  // If 0 times infinity counted as 0, this would be 0 where the truth is 1.
    m.sqrt(m.sub(m.scale(zero, 2.0), zero)),  // The modes reach infinity and NaN.
  ]
}

test "a missing slope spoils just the derivatives that pass through it, in both modes" {
  expected = [[nan, 1.0], [0.0, 6.0], [0.0, 0.0], [nan, 0.0], [nan, 0.0]]
  forward = forward_jacobian(troublesome, [0.0, 3.0])
  backward = reverse_jacobian(troublesome, [0.0, 3.0])
  for i, row in expected {
    expect are_same(forward.rows[i], row) and are_same(backward.rows[i], row)
  }
}
