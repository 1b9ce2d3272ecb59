// Branches, loops, and the functions that have a kink.

import autodiff { Derivative, Gradient, Mode, derivative, gradient }
import ./helpers { are_same, differentiate, is_close }
import ../proofs/operations { Operation }

// Works out both branches, although the root is NaN below 0, and has no slope at 0.
fn root_or_triple<M: Mode>(edit m: M, x: M.Number) -> M.Number {
  (root, triple) = (m.sqrt(x), m.scale(x, 3.0))
  if x.value() > 0.0 { root } else { triple }
}

test "only the branch that's taken is differentiated" {
  (x, value, slope) = each((4.0, 2.0, 0.25), (0.0, 0.0, 3.0), (-4.0, -12.0, 3.0))
  expect derivative(root_or_triple, x) == Derivative { value, slope }
  found = gradient((edit m, xs) => root_or_triple(edit m, xs[0]), [x])
  expect found == Gradient { value, slopes: [slope] }
}

fn newton_root<M: Mode>(edit m: M, x: M.Number) -> M.Number {
  var guess = x
  while not guess.value().is_near(x.value() / guess.value(), 1e-15) {
    guess = m.scale(m.add(guess, m.div(x, guess)), 0.5)
  }

  guess
}

test "a loop is differentiated for as long as it runs" {
  expect is_close(derivative(newton_root, 4.0).slope, 0.25)
  expect is_close(gradient((edit m, xs) => newton_root(edit m, xs[0]), [4.0]).slopes[0], 0.25)
}

test "abs and hypot are flat at their kinks" {
  expect differentiate(:abs, each(0.0, -0.0)) == Gradient { value: 0.0, slopes: [0.0, 0.0] }
  expect differentiate(:hypot, 0.0, 0.0) == Gradient { value: 0.0, slopes: [0.0, 0.0] }
}

test "a tie in min or max goes to the first operand" {
  operation = each(Operation.min, Operation.max)
  expect differentiate(operation, 2.0, 2.0) == Gradient { value: 2.0, slopes: [1.0, 0.0] }
}

test "min and max don't hide a NaN" {
  nan = F64.nan()
  (a, b) = each((nan, 1.0), (1.0, nan))
  found = differentiate(each(Operation.min, Operation.max), a, b)
  expect found.value.is_nan() and are_same(found.slopes, [nan, nan])
}

fn root_at_least_one<M: Mode>(edit m: M, x: M.Number) -> M.Number {
  m.max(m.sqrt(x), m.constant(1.0))
}

test "the operand that max passes over can't spoil a derivative" {
  expect derivative(root_at_least_one, 0.0) == Derivative { value: 1.0, slope: 0.0 }
  expect gradient((edit m, xs) => root_at_least_one(edit m, xs[0]), [0.0]).slopes == [0.0]
}
