# Reviews

## 2027-01-06, at 7023186
**No bug found.**

### What I tried
- About 63,000 random programs, over every built-in function, against the chain rule in 300-bit arithmetic.
  Operands went from 1e-289 to 1e289. Wherever README.md promises an answer, both modes' slopes, Hessians and
  products were right to 1e-11 of their terms' total size.
- 150,000 programs with zeros, ties, infinities and NaNs. Values were the same in each call, and NaNs fell in the
  same places in both modes, and in a product and its Hessian.
- The functions at the edges of their domains, `powi` at Int's limits, and no inputs or outputs.
- From a project that added the package: gradients and products of 100,000 and a million inputs, through wide,
  tied and chained log-sum-exps, wide primitives and extreme quotients. Each took under a second.

### Gaps for the owner to decide
I saw each of these. The first four kinds give a wrong number with no warning.
1. **A value that overflows can give slopes of 0, and not NaN.** `exp(x) / (exp(x) + exp(y))` at (709.5, 709.5)
   has the value 0 and the gradient [0, 0], for 0.5 and [0.25, -0.25]. `sqrt(x²)` at 1e160 is infinite, with the
   slope 0 for 1, in both modes. I didn't count it as a bug, since rule 2 stops at F64's range, and I take
   README.md's "An overflow gives NaN" to be about slopes. A user could read it as covering values. Should a step
   whose value overflows lose its slopes?
2. **A number kept from a call at the same point isn't refused.** Take x² + y at (1, 1), with x² cached. Call
   `derivative` for x, and then for y: the second gives 3, for 1. Two Tapes' inputs of equal value are also
   taken for each other: the slope of one's square with respect to the other is 6, at 3.
3. **`forward_jacobian` misses a changing function whose values stay the same,** as with a fresh batch and
   weights that start at 0. With b = 1 and then 2, b(x + y) at (0, 0) gets [[1, 2]], which is neither run's.
4. **Underflow or rounding can lose a whole derivative.**
   - `1 / (1 / x)` at 1e200 gets 0 for 1 in forward mode, and `(x - x) * 1e20 + x` does in reverse.
   - `exp(log_sum_exp([x, y]))` at (700, -50) gets 0 for y, where 1.9e-22 is right.
   - The Hessian of `log_sum_exp([x, y])` at (40, 0) is [[0, -4e-18], [-4e-18, 4e-18]]. The ticket allows that 0,
     but it gives a convex function a matrix with a negative eigenvalue.
5. **A masked term can still make a gradient NaN.** Both cases follow the ticket and rule 6.
   - L(L(x - infinity), x), where L is log-sum-exp, is just x, but its slope is NaN. That's the shape of an
     unreachable state in a hidden Markov model or a CTC loss.
   - L(1 / t, 2 / t, -infinity / t) at 1 has the slope NaN, for -1.73. So a user has to mask after dividing by a
     learned temperature.

### What README.md calls proved
Its rules have their claims. I reworded them more plainly, and made these limits clear:
- The rules on slopes are proved of `derivative`, `gradient` and the Jacobians, and not of a Hessian or its slopes.
- The modes are proved to agree only before rounding, and an infinite value isn't a missing slope.
- The checks on marks are proved, but not that each call marks its inputs and checks its result with its own mark.
- The claims on the cost of `hessian` and `hessian_product` don't count the two sweeps that come before any direction.
