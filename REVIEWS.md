# Reviews

## 2027-01-06, at 7023186
**No bug found.**

### What I tried
- About 63,000 random programs, over every built-in function, against the chain rule in 300-bit arithmetic.
  Operands went from 1e-289 to 1e289. Wherever README.md promises an answer, both modes' slopes, Hessians and
  products were right to 1e-11 of their terms' total size.
- 150,000 programs with zeros, ties, infinities and NaNs. Values were the same in each call, and NaNs fell in the
  same places in both modes, and in a product and its Hessian.
- The functions at the edges of their domains, `powi` at Int's limits, and no inputs or outputs.
- From a project that added the package: gradients and products of 100,000 and a million inputs, through wide,
  tied and chained log-sum-exps, wide primitives and extreme quotients. Each took under a second.

### Gaps for the owner to decide
I saw each of these. The first four kinds give a wrong number with no warning.
1. **A value that overflows can give slopes of 0, and not NaN.** `exp(x) / (exp(x) + exp(y))` at (709.5, 709.5)
   has the value 0 and the gradient [0, 0], for 0.5 and [0.25, -0.25]. `sqrt(x²)` at 1e160 is infinite, with the
   slope 0 for 1, in both modes. I didn't count it as a bug, since rule 2 stops at F64's range, and I take
   README.md's "An overflow gives NaN" to be about slopes. A user could read it as covering values. Should a step
   whose value overflows lose its slopes?
2. **A number kept from a call at the same point isn't refused.** Take x² + y at (1, 1), with x² cached. Call
   `derivative` for x, and then for y: the second gives 3, for 1. Two Tapes' inputs of equal value are also
   taken for each other: the slope of one's square with respect to the other is 6, at 3.
3. **`forward_jacobian` misses a changing function whose values stay the same,** as with a fresh batch and
   weights that start at 0. With b = 1 and then 2, b(x + y) at (0, 0) gets [[1, 2]], which is neither run's.
4. **Underflow or rounding can lose a whole derivative.**
   - `1 / (1 / x)` at 1e200 gets 0 for 1 in forward mode, and `(x - x) * 1e20 + x` does in reverse.
   - `exp(log_sum_exp([x, y]))` at (700, -50) gets 0 for y, where 1.9e-22 is right.
   - The Hessian of `log_sum_exp([x, y])` at (40, 0) is [[0, -4e-18], [-4e-18, 4e-18]]. The ticket allows that 0,
     but it gives a convex function a matrix with a negative eigenvalue.
5. **A masked term can still make a gradient NaN.** Both cases follow the ticket and rule 6.
   - L(L(x - infinity), x), where L is log-sum-exp, is just x, but its slope is NaN. That's the shape of an
     unreachable state in a hidden Markov model or a CTC loss.
   - L(1 / t, 2 / t, -infinity / t) at 1 has the slope NaN, for -1.73. So a user has to mask after dividing by a
     learned temperature.

### What README.md calls proved
Its rules have their claims. I reworded them more plainly, and made these limits clear:
- The rules on slopes are proved of `derivative`, `gradient` and the Jacobians, and not of a Hessian or its slopes.
- The modes are proved to agree only before rounding, and an infinite value isn't a missing slope.
- The checks on marks are proved, but not that each call marks its inputs and checks its result with its own mark.
- The claims on the cost of `hessian` and `hessian_product` don't count the two sweeps that come before any direction.

## 2027-01-07, at 6fd8454
**No bug found.** I looked where the review above didn't: other builds, threads, long models, and speed.

### What I tried
- The tests as optimized code, JavaScript and Wasm, and a release. All pass, though the optimized and Wasm runs
  leave out the tests that use tasks. README.md's examples pass in a project that added the package, and both
  demos run.
- An inner call that captures an outer number at the same point, in an optimized program, in 15 ways, such as on
  another thread, core or task. Each was refused.
- Six long models at two points each, against differences in 400-bit arithmetic: a pendulum, a mixture, a hidden
  Markov model, a Cholesky factor, a recurrent network and a Kalman filter. Slopes were right to 1e-14 of the
  largest, and Hessians and products to about 1e-11. They were the same on several threads, and the one that I
  tried in a constant was too.
- Putting back a copy of a tape in the middle of `hessian`, modes that wrap another, and slopes with respect to
  numbers that aren't inputs.
- The time of most built-in functions, and the memory of a million residuals.

### Gaps for the owner to decide
I saw each of these. The first two give a wrong number with no warning.
1. **A slope with respect to the result of `max` or `min` is really its operand's.** On a Tape, take h = max(x, 0)
   and y = 3h + x, and ask for `tape.slopes(y, [h, x])`. At 2 it gives [4, 4], where h's own slope is 3. At -2 it
   panics, since h is then a constant. README.md says that `max` returns an operand as it is, and only promises
   slopes for inputs. But the tests ask for other numbers' slopes, as would a user who inspects a network's layers.
2. **A wrapping mode that edits a step's partials gets a wrong Hessian.** `pow(x, y)` at (1, 3) has
   [[6, 1], [1, 0]]. If `primitive_with_curvature` drops the partials that are 0 before it hands the call on, that
   becomes [[6, 0], [0, 0]], and if it reverses the list, [[0, 1], [1, 6]]. The slopes stay right. README.md
   says to hand the call on, but not that the list has to be unchanged.
3. **One reading at time 0 can make a whole fit's gradient NaN.** The Weibull curve exp(-(t / a)^b) is always 1
   at t = 0, so its derivatives there are 0. With a = 2, the slope for a is NaN at b = 0.5, and the Hessian has a
   NaN at b = 1 and 1.5. `sqrt(a t)` has a NaN slope at t = 0 too. That follows the rule on zero times an
   infinite slope in NOTES.md, but a curve fitter's data often starts at 0.
4. **`reverse_jacobian` takes two minutes for 100,000 residuals of 3 parameters,** each a + b exp(-t / c) - 1.
   `forward_jacobian` takes 0.02 s. Each output's sweep covers the whole tape, as README.md's costs say, but
   README.md also sends users there if their function draws a fresh batch.
5. **Three of README.md's figures on speed were too low on this machine.** The times are a release build's.

   | Cost | README.md says | Measured |
   |-|-|-|
   | Plain `log_sum_exp`, against a loop that finds the peak and adds the exponentials | Up to twice | 4.7 times for 2 terms, 3.8 for 10 and 3 for 1,000 |
   | Plain `pow`, against F64's | As fast | 1.6 times |
   | A product's memory, against a gradient's, for the sum of a million of those residuals | Twice | 2.9 times |
