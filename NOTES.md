# Notes

## Open questions about the spec
There are none.

## Rules that must always hold
1. Differentiating my function never changes its value. Every call returns what plain evaluation gives.
2. A derivative, first or second, is what I'd get from the chain rule by hand, up to rounding and within F64's
   range, even through a primitive of my own.
3. The calls agree with each other. Forward and reverse modes give me the same derivatives and the same Jacobian,
   to that same extent, and agree on where there's no derivative. A Hessian and its product with a direction have
   a gradient's slopes, to the last bit. A Hessian is exactly symmetric, and a product agrees with it, up to
   rounding.
4. A gradient or a product costs me a constant multiple of one evaluation, however many inputs I have, and its
   memory is proportional to the operations recorded. A Hessian takes a product's time for each input, and a
   product's memory besides the matrix. Each of the three runs my function once.
5. Work that my result doesn't use can't change or spoil a derivative. That covers a branch that isn't taken, a
   finite number that a constant 0 cancels and, in a product, an input whose rate is 0.
6. A derivative that's missing is NaN, and never a plausible number or an infinity. It's missing if it comes
   through a step that's outside its domain or has no finite slope, or through a built-in step that overflowed.
   A second derivative is also missing if it needs a partial that's unknown or isn't finite, and a NaN slope
   always puts NaN on the diagonal, whatever caused it. The other derivatives are unharmed.
7. A number that my closure captured from an enclosing call, or kept from another point or another
   column of a Jacobian, never gives me a wrong slope. It's refused.
8. A step doesn't spoil a derivative just because its own partial is too large or too small to store. For a
   slope from 1e-290 to 1e290 in size, that holds in either mode of a quotient or a power whose operands and value
   are in that range too. For a second derivative, it holds of both orders of partials of any quotient, power,
   square root or logarithm.
9. A forward Jacobian is never put together from runs that gave different values.
10. Finite terms, however large or small, give a finite log-sum-exp, with shares that add up to 1, up to
    rounding.

## Other rules
These are the ones that SPEC.md, README.md and its page REFERENCE.md don't give.
- `sum` overflows as a whole. So the sum of (1e308, 1e308, 1) has NaN for all three slopes, where two calls of
  `add` give the last term the slope 1. A sum with an infinite term isn't an overflow, wherever that term comes.
- Zero times an infinite slope is NaN, unless a constant 0 cancels the number. So `sqrt(x * x)` has no slope
  at 0, where `abs` and `hypot` do.
- A number that a constant 0 cancels isn't refused for coming from another run, just as one that `max` passes
  over isn't. Only its value is used.
- A constant isn't differentiated or recorded, and nor is an operation on constants alone. A `Dual` whose
  rate is 0 is a constant, so if its value is 0 too, it cancels like any constant 0.
- `pow` has a slope for a negative base if the exponent is whole, but none with respect to that exponent.
  At a base of 0, its slope with respect to a positive exponent is 0. To the power 0, its slope with
  respect to any base is 0.
- `min` and `max` give NaN if either operand is NaN.
- `atan2` has no slope at the origin. On the negative x axis, where it jumps, it has the slope that both
  sides share.
- `sin` and `cos` are NaN beyond 2^53, as F64's are.
- A second partial of 0 is still a term, so it's NaN next to a missing slope. A power always has such a term,
  even to the power 0 or 1, and so has a log-sum-exp's share of 0. `abs` away from 0 has none, and nor has a
  quotient for its dividend alone.
- A negative base has no second partial that involves the exponent. A base of 0 has a mixed one only if the
  exponent is above 1.
- A rate that isn't finite gives NaN wherever its input's column has a term, and leaves the rest alone.
- A primitive's pairs are checked even if its operands are constants, or its result isn't used.
