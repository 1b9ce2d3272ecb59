// Slopes that rounding or F64's range takes away, perhaps in just one mode.

import autodiff { Mode }
import ./helpers { BuiltIn, Function, are_right, expect_hessian, in_every_call }

type Example =
  | cancelled_then_added
  | steep_softplus
  | arctangent
  | twice_inverted
  | sum_of_exponentials

Example is Function {
  fn of<M: Mode>(self, edit m: M, xs: [M.Number]) -> M.Number {
    x = xs[0]
    match self {
      :cancelled_then_added => m.add(m.scale(m.sub(x, x), 1e20), x)
      :steep_softplus => m.log1p(m.exp(m.scale(x, 100.0)))
      :arctangent => m.atan(x)
      :sum_of_exponentials => m.exp(m.log_sum_exp(xs))
      :twice_inverted => m.div(m.constant(1.0), m.div(m.constant(1.0), x))
    }
  }
}

fn expect_by_mode(f: Example, at: F64, forward: F64, backward: F64) {
  found = in_every_call(f, [at])
  expect are_right(found.forward, [forward]) and are_right(found.backward, [backward])
}

test "rounding is relative to the largest term, which differs between the modes" {
  expect_by_mode(:cancelled_then_added, 1.0, forward: 1.0, backward: 0.0)
}

test "a slope can overflow on its way in just one mode" {
  expect_by_mode(:steep_softplus, 7.06, forward: F64.nan(), backward: 100.0)
}

// The slope between the two quotients is -1e-400 in forward mode, and -1e400 in reverse.
test "only reverse mode keeps a slope that leaves F64's range" {
  expect_by_mode(:twice_inverted, 1e200, forward: 0.0, backward: 1.0)
}

test "another function's partial can underflow in both modes" {
  expect_by_mode(:arctangent, 1e200, forward: 0.0, backward: 0.0)
}

test "so can a log-sum-exp's share" {
  expect in_every_call(Example.sum_of_exponentials, [700.0, -50.0]).agreed().slopes[1] == 0.0
}

test "rounding can leave a convex function's Hessian with a negative eigenvalue" {
  share = 4.248354255291589e-18
  expect_hessian(BuiltIn.log_sum_exp, [40.0, 0.0], [0.0, -share, -share, share])
}
