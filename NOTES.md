# Notes

## Open questions about the spec
- **Should derivatives nest?** The spec asks for first derivatives, and has a primitive supply its
  partial derivatives as data. So those are plain numbers, and there are no second derivatives.

## Rules that must always hold
1. Differentiating my function never changes its value. Both modes return what plain evaluation gives.
2. A derivative is what I'd get from the chain rule by hand, up to rounding, even through a primitive
   of my own.
3. Forward and reverse modes give me the same derivatives and the same Jacobian, up to rounding.
4. A reverse gradient costs me a constant multiple of one evaluation, however many inputs I have, and
   its memory is proportional to the operations recorded.
5. Only the branch that my function takes counts. Work whose result it doesn't use can't change or
   spoil a derivative.
6. If my result comes through a step that's outside its domain or has no finite slope, I get NaN for
   the derivatives through that step, and never a plausible number.
