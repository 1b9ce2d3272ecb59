# Reference
This page has more examples, and the fine print. Start with [README.md](README.md). The examples here assume its
import line and its function `height`. [NOTES.md](NOTES.md) has a few rules for rarer cases.

## A primitive of your own
Give its value, and pair each operand with its partial derivative. It then works in every mode.

```stet
fn cube_root<M: Mode>(edit m: M, x: M.Number) -> M.Number {
  root = x.value().cbrt()
  m.primitive(root, [(x, 1.0 / (3.0 * root * root))])
}

expect autodiff.derivative(cube_root, 8.0).slope == 1.0 / 12.0
```

Such a primitive's second partials are unknown, so a second derivative that needs one is NaN. To give them,
use `curved_primitive`, and list each as the positions of two operands and the partial for that pair.

```stet
// u v²
fn drag<M: Mode>(edit m: M, inputs: [M.Number]) -> M.Number {
  (u, v) = (inputs[0].value(), inputs[1].value())
  partials = [(inputs[0], v * v), (inputs[1], 2.0 * u * v)]
  m.curved_primitive(u * v * v, partials, [(0, 1, 2.0 * v), (1, 1, 2.0 * u)])
}

expect autodiff.hessian(drag, [3.0, 5.0]).rows == [[0.0, 10.0], [10.0, 6.0]]
expect autodiff.gradient(drag, [3.0, 5.0]).slopes == [25.0, 30.0]
```

- Give a pair at most once, in either order. One that's left out has no term, so `[]` says that a primitive
  is linear. One number can be several of the operands.
- `hessian` and `hessian_product` panic on a pair that's there twice, or a position that has no operand. The
  other calls ignore the list.
- A primitive of your own keeps the partials that you give it, even if its value overflows. A later step can
  turn those into a plausible 0, so give NaN for them there.

## Second derivatives
`hessian` gives the whole matrix, which is exactly symmetric. `hessian_product` gives the matrix times a
direction, for a constant multiple of one evaluation, however many inputs there are. Both run your function
once, and return a gradient's value and slopes, to the last bit.

This fits a line to readings whose noise is 0.5. The error is the negative log-likelihood, so the inverse of
its Hessian is the fit's covariance. A Newton step subtracts that inverse times the slopes, and a standard
error is the square root of an entry on the inverse's diagonal.

```stet
const readings: [(F64, F64)] = [(0.0, 1.0), (1.0, 3.5), (2.0, 4.5), (3.0, 7.0)]

fn error<M: Mode>(edit m: M, line: [M.Number]) -> M.Number {
  m.sum(readings.map(((t, y)) => {
    miss = m.offset(m.add(line[0], m.scale(line[1], t)), -y)
    m.scale(m.square(miss), 0.5 / (0.5 * 0.5))
  }))
}

// With more parameters, solve by Cholesky's method instead.
fn inverse(h: [List<F64>]) -> [[F64; 2]; 2] {
  d = h[0][0] * h[1][1] - h[0][1] * h[1][0]
  [[h[1][1] / d, -h[0][1] / d], [-h[1][0] / d, h[0][0] / d]]
}

test "a Newton step, and a standard error" {
  guess = [0.0, 1.0]
  found = autodiff.hessian(error, guess)
  expect found.rows == [[16.0, 24.0], [24.0, 56.0]]

  // This error is quadratic, so one step reaches its minimum. Repeat the step for any other.
  steps = inverse(found.rows).map(row => row[0] * found.slopes[0] + row[1] * found.slopes[1])
  fit = [guess[0] - steps[0], guess[1] - steps[1]]
  expect fit[0].is_near(1.15, 1e-12) and fit[1].is_near(1.9, 1e-12)

  // The line rises by 1.9, give or take 0.22.
  covariance = inverse(autodiff.hessian(error, fit).rows)
  expect covariance[1][1].sqrt().is_near(0.2236, 1e-4)
}

expect autodiff.hessian_product(error, [0.0, 1.0], [1.0, -1.0]).product == [-8.0, -32.0]
```

A direction needs a rate for each input, or the call panics. An input whose rate is 0 is held still, so a NaN
in its column can't spoil the product.

## Log-sum-exp
`log_sum_exp(terms)` is ln(exp(x1) + … + exp(xn)), as a single step. Finite terms of any size give a finite
value. For ln(1 + exp(x)), write `m.log_sum_exp([m.constant(0.0), x])`.

```stet
// Cross-entropy: minus the logarithm of the probability that the scores give the right class.
fn loss<M: Mode>(edit m: M, scores: [M.Number], label: Size) -> M.Number {
  m.sub(m.log_sum_exp(scores), scores[label])
}

test "a classifier's loss" {
  // The first two classes are equally likely, and the third is masked out.
  scores = [1000.0, 1000.0, -F64.infinity()]
  found = autodiff.hessian((edit m, xs) => loss(edit m, xs, 0), scores)
  expect found.value.is_near(F64(2).ln(), 1e-12)
  expect found.slopes == [-0.5, 0.5, 0.0]
  expect found.rows == [[0.25, -0.25, 0.0], [-0.25, 0.25, 0.0], [0.0, 0.0, 0.0]]
}
```

- A term's partial is its *share*: its exponential over the sum of them all. The shares add up to 1, up to
  rounding. A tie is no kink, and one number can be several of the terms.
- A second partial is minus the product of two terms' shares, plus the share itself if they're the same term.
  Rounding is relative to the larger part, so ln(1 + exp(x)) has the second derivative 0 at 40, and not 4e-18.
- The value is the largest term plus a logarithm, and its rounding is relative to the larger of those. A share
  is an F64, so it loses digits if its term is more than 708 below the value, and is 0 from about 745.
- Minus infinity masks a term, which then has a share of 0, and second partials of 0. If all terms are masked,
  as for an unreachable state of a hidden Markov model, the value is minus infinity and every share is 0.
- A mask doesn't hide a slope that the term is missing, so mask with a constant or an input, and not with the
  logarithm of an input that's 0. **Mask last:** dividing a masked score by a temperature gives NaN for the
  temperature's slope, so divide first, and then add minus infinity.
- The value is NaN if any term is, and otherwise infinity if any term is. In both cases, derivatives of both
  orders through it are NaN.
- An empty list gives the constant minus infinity.

## Using a tape or dual numbers yourself
```stet
test "a tape can be asked about any number on it" {
  var tape = autodiff.Tape()
  (x, y) = (tape.input(0.0), tape.input(3.0))
  output = height(edit tape, [x, y])
  expect tape.slopes(output, [x, y]) == [1.0, 0.0]
}

test "dual numbers give the slope in any direction" {
  var forward = autodiff.Forward {}
  output = height(edit forward, [autodiff.Dual(0.0, rate: 2.0), autodiff.Dual(3.0, rate: -1.0)])
  expect output.slope() == 2.0
}
```

A built-in function's result has a slope of its own, even if it's a minimum or a maximum. But a tape refuses a
slope with respect to a constant, and a result is one if all its operands are, if `min` or `max` chooses a
constant, or if a constant 0 cancels a number. So it refuses `max(x, 0)` where x is negative.

## A mode of your own
A Mode of your own only needs `constant` and `primitive`.
- If it wraps another, also define `primitive_with_curvature` to hand that call on, or else every step's second
  partials are unknown.
- **Hand on a step's partials unchanged,** since its curvature refers to them by position. If you drop or reorder
  them, the slopes may stay right, but the Hessian is wrong, with no warning.
- If its numbers are a type of your own, define `is_known_constant` beside their `value`, or else only a plain 0
  cancels a number.

## Kinks and domains
- `abs` has slope 0 at 0, and so has `hypot` at the origin. A tie in `min` or `max` goes to the first operand.
- Outside a function's domain, its value is what F64 gives, such as NaN, and nothing fails.
- A derivative is finite or NaN. It's NaN if it passes through a step whose value is NaN, such as
  `ln(-1)`, or whose slope isn't finite, such as `sqrt(0)`. Work that the output doesn't use has no effect.
- A constant 0 times a number, divided by it or raised to its power is a constant, if the number is finite and
  the result is 0. So is a finite number that's scaled by a plain 0. The number is unused work there, so a
  reading at t = 0 adds nothing to the derivatives of `exp(-(t / a)^b)`. An input isn't a constant 0, and nor is
  a number that depends on one, so `sqrt(xy)` at (0, 2) has NaN for both slopes.
- A built-in step *overflows* if its value is infinite though all its operands are finite, as for `square(1e160)`
  or `ln(0)`. It then has no partials of either order, even where 0 would have been right, so `exp(-x²)` at 1e160
  has the slope NaN. A plain number counts as an operand, so adding an infinity, as a mask does, isn't an overflow.
- A second derivative is finite or NaN too. It's NaN if the chain rule for it uses a partial, first or second,
  that's unknown or isn't finite, and other entries are unharmed. So `sqrt(x) + y²` at (0, 3) has
  `[[NaN, 0], [0, 2]]`, since a sum has no second partials. A product has only its mixed one.
- A step whose value is NaN, even a sum, is missing all of its partials. So `ln(x) + y²` at (-1, 3) has NaN in
  every entry. An input whose slope is NaN has NaN on the diagonal, and in a product that moves it.
- `abs` is missing its second partial at 0, and `hypot` its own at the origin. A power has them wherever
  they're finite, including at a base of 0, and at a negative base if the exponent is a whole constant.

## Rounding and range
Slopes are worked out in F64s, and the modes add and multiply in opposite orders. Call a number *in range*
if its size is from 1e-290 to 1e290.
- Rounding is relative to the largest term. `(x - x) * 1e20 + x` has the slope 1 in forward mode, and 0 in
  reverse.
- `div`, `powi` and `pow` don't lose a slope just because their own partial won't fit in an F64. If a step's
  operands and value are in range, and so are the slopes that a mode carries into it and out of it, the slope
  is right up to rounding. So `ln(1 / (1 + exp(-x)))` has the slope 1 at -600.
- Where a partial that's out of range takes a slope out of range, reverse mode holds that slope with a wider
  exponent until it comes back. Forward mode doesn't.
- Beyond that, F64's range is the limit, even while the values are fine, and perhaps in just one mode. An
  overflow gives NaN. **An underflow silently loses digits, or the whole slope.** In forward mode,
  `log1p(exp(100x))` at 7.06 gets NaN for 100, and `1 / (1 / x)` at 1e200 gets 0 for 1. In both modes, another
  function's partial can underflow, as `atan`'s does at 1e200. Rewrite such a function, or make it a
  primitive, whose partials are plain F64s.
- Second derivatives are worked out with a wider exponent throughout, and so are both orders of partials of
  `div`, `square`, `powi`, `pow`, `sqrt`, `ln` and `log1p`. So `x² + log1p(exp(x))` has 2 at 400. F64's range
  still limits each step's value, the other functions' partials and the answer, which is NaN if it's too large.
  It also limits the slopes, which are a gradient's, and a NaN there is on the diagonal too. Rounding is
  relative to the largest term here as well.

## How many steps a built-in function takes
A step is a primitive. A Mode of your own gets a call for each, and `Tape.size()` counts the inputs and each step
that isn't a constant. A built-in function is one step, with these exceptions and details:
- `sum` is one for each term. If it overflows, it has one more, which has NaN for every term.
- A log-sum-exp is one, even of a single term, but that of no terms is a constant.
- A step in which a constant 0 cancels a finite number is a constant instead.
- `min` and `max` are a step of just the operand that they choose, with a partial of 1, unless either is NaN.
- A quotient or a power is two if the partial for its divisor or base is beyond 2^1000 or 2^-1000, and that
  operand, the value and any exponent are normal floats.

## Where a number can be used
Use a number only with its own tape, or in the run of your function that made it. To use its value
anywhere else, write `m.constant(x.value())`. Most mistakes cause a panic, and the next section says which.
- Start each run with an empty cache, if you keep one. `forward_jacobian` makes a run for each input.
- You can make one call inside another, up to 100 deep, but the inner call can't compute with the outer
  one's numbers. It returns plain F64s, so for second derivatives use `hessian`, and not nested calls.

## What is refused
Each of these is checked as the program runs, and causes a panic.
- A call refuses a result that depends on a number from a call that it's inside, from one that was inside
  it, from another column of the same `forward_jacobian`, or from a Tape or a Dual that you made. None of
  that depends on a hash. It also refuses one from a call at another point, which it knows by a 56-bit hash.
  A constant can be used anywhere. `hessian` and `hessian_product` don't share numbers with the other calls,
  even at the same point.
- `Dual.slope()` is for Duals that you made, and refuses a number that depends on a call's input.
- A Tape that you made refuses any call's number. Other numbers that a tape didn't record are refused by a
  64-bit hash of how they were made. The exception is a twin of its own: one at the same position, made by
  the same steps from equal inputs. It takes that for its own.
- Likewise, a Dual from an earlier call at the same point counts as this call's. Nothing tells apart the
  Duals that you make yourself, so they all move together.
- A call refuses to start if it's inside more than 100 others.
- `hessian` and `hessian_product` refuse a primitive's repeated pair or missing operand, and a product refuses a
  direction of the wrong length.
- A tape refuses to give a slope with respect to a constant.
- `forward_jacobian` refuses a function whose number of outputs changes between runs, or any of whose values
  does. There's no tolerance, but any two NaNs count as the same, and so do 0 and -0. It doesn't notice a
  change that leaves every value the same.
