# Notes

## Open questions about the spec
- Is `sum` one step when it overflows? I took it to be, since that never gives a plausible number. So the sum of
  (1e308, 1e308, 1) has NaN for all three slopes, where two calls of `add` give the last term the slope 1. A sum
  with an infinite term isn't an overflow, wherever that term comes.

## Rules that must always hold
1. Differentiating my function never changes its value. Both modes return what plain evaluation gives.
2. A derivative is what I'd get from the chain rule by hand, up to rounding and within F64's range,
   even through a primitive of my own.
3. Forward and reverse modes give me the same derivatives and the same Jacobian, to that same extent. They
   also agree on where there's no derivative.
4. A reverse gradient costs me a constant multiple of one evaluation, however many inputs I have, and
   its memory is proportional to the operations recorded.
5. Only the branch that my function takes counts. Work whose result it doesn't use can't change or
   spoil a derivative.
6. If my result comes through a step that's outside its domain or has no finite slope, I get NaN for
   the derivatives through that step, and never a plausible number.
7. A number that my closure captured from an enclosing call, or kept from another point or another
   column of a Jacobian, never gives me a wrong slope. It's refused.
8. A quotient or a power whose operands and value are in range, from 1e-290 to 1e290 in size, never spoils a
   slope that's in range, in either mode.
9. A forward Jacobian is never put together from runs that gave different values.
10. A Hessian or its product with a direction runs my function once, and has a gradient's value and slopes,
    to the last bit.
11. A second derivative is what the chain rule gives by hand, up to rounding and within range. Where that
    needs a partial that's unknown or isn't finite, it's NaN, and never a plausible number. Other entries are
    unharmed, and none is infinite.
12. A Hessian is exactly symmetric, and a product agrees with it, up to rounding. An input whose rate is 0
    can't spoil a product.
13. A product costs a constant multiple of one evaluation, with memory proportional to the operations
    recorded. A Hessian takes a product's time for each input, and a product's memory besides the matrix.
14. No quotient, power, square root or logarithm spoils a second derivative just because its own partial,
    first or second, is too large or too small to store. But a NaN slope always puts NaN on the diagonal,
    whatever caused it.
15. Finite terms, however large or small, give a finite log-sum-exp, with shares that add up to 1, up to
    rounding.
16. A finite number that a constant 0 cancels can't spoil a derivative.
17. A derivative through a built-in step that overflowed is NaN, and never a plausible number.

## Other rules
- Zero times an infinite slope is NaN, unless a constant 0 cancels the number. So `sqrt(x * x)` has no slope
  at 0, where `abs` and `hypot` do.
- A number that a constant 0 cancels isn't refused for coming from another run, just as one that `max` passes
  over isn't. Only its value is used.
- A constant isn't differentiated or recorded, and nor is an operation on constants alone. A `Dual` whose
  rate is 0 is a constant, so if its value is 0 too, it cancels like any constant 0.
- An output that wasn't made from an input has a slope of exactly 0 with respect to it.
- `pow` has a slope for a negative base if the exponent is whole, but none with respect to that exponent.
  At a base of 0, its slope with respect to a positive exponent is 0. To the power 0, its slope with
  respect to any base is 0.
- `min` and `max` give NaN if either operand is NaN. Otherwise each is a step of just the operand that it
  chooses, so it counts in `Tape.size()`, and a Mode of your own gets a call.
- `atan2` has no slope at the origin. On the negative x axis, where it jumps, it has the slope that both
  sides share.
- `sin` and `cos` are NaN beyond 2^53, as F64's are.
- A quotient or a power that's two primitives (README.md says when) counts twice in `Tape.size()`, and a Mode
  of your own gets two calls. A sum that overflows likewise has one more primitive than it has terms.
- A second partial of 0 is still a term, so it's NaN next to a missing slope. A power always has such a term,
  even to the power 0 or 1. `abs` away from 0 has none, and nor has a quotient for its dividend alone.
- A negative base has no second partial that involves the exponent. A base of 0 has a mixed one only if the
  exponent is above 1.
- A rate that isn't finite gives NaN wherever its input's column has a term, and leaves the rest alone.
- A primitive's pairs are checked even if its operands are constants, or its result isn't used.
- A log-sum-exp's share of 0 is still a partial, and has second partials of 0. So masking a term, or all of
  them, doesn't hide a slope that it's missing, as `ln(x)` is at 0.
- A log-sum-exp of one term is a step like any other. That of none isn't, so a Mode of your own sees no primitive.
