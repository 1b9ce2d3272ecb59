# autodiff
This Stet package works out the derivatives of your own numerical functions. A curve fitter can use it for the
gradient of its error, and a robot arm's controller for how its joints move its hand. It also gives Jacobians
and Hessians. The answers are exact up to rounding, within F64's range, and there's no step size to choose.

## Getting a gradient
Add the package to your project with `stet add PATH/TO/THIS/FOLDER local/autodiff`. Then put this in
src/main.stet, and run it with `stet run src/main.stet`.

```stet
import local/autodiff { Mode, Scalar }

// x²y + sin x
fn height<M: Mode>(edit m: M, inputs: [M.Number]) -> M.Number {
  (x, y) = (inputs[0], inputs[1])
  m.add(m.mul(m.square(x), y), m.sin(x))
}

fn main() {
  found = autodiff.gradient(height, [0.0, 3.0])
  Console.print("The value is {found.value}, and the slopes are {found.slopes}.")
}
```

It prints `The value is 0, and the slopes are [1, 0].`

You write your function once, for any `Mode`, and do its arithmetic through that mode. The package can then run it
on plain numbers, on *dual numbers* that carry a slope forward, or on a *tape* that records each step and is then
swept in reverse. A mode has these functions:
- Its arithmetic is `constant`, `add`, `sub`, `mul`, `div`, `neg`, `square` and `sum`. `offset` and `scale` add and
  multiply by a plain F64.
- Its powers and logarithms are `sqrt`, `pow`, `powi`, `exp`, `expm1`, `ln`, `log1p` and `log_sum_exp`.
- Its trigonometry is `sin`, `cos`, `tan`, `asin`, `acos`, `atan`, `atan2`, `sinh`, `cosh` and `tanh`.
- It also has `abs`, `hypot`, `min` and `max`, and you can add a
  [primitive of your own](REFERENCE.md#a-primitive-of-your-own).

You can branch and loop on `x.value()`, and only the path that's taken is differentiated. If your function fails,
its failure reaches you. To give it data, wrap it in a closure, as the last line here does.

```stet
fn miss<M: Mode>(edit m: M, xs: [M.Number], target: F64) -> M.Number {
  m.square(m.offset(height(edit m, xs), -target))
}

expect autodiff.evaluate(height, [0.0, 3.0]) == 0.0
expect autodiff.derivative((edit m, x) => m.powi(x, 3), 2.0).slope == 12.0
expect autodiff.gradient((edit m, xs) => miss(edit m, xs, 5.0), [0.0, 3.0]).slopes == [-10.0, 0.0]
```

| Call | Your function | Returns | Cost |
|-|-|-|-|
| `evaluate(f, at)` | list to anything | What f returns | One call, on plain F64s |
| `derivative(f, at)` | number to number | `value`, `slope` | One call, on dual numbers |
| `gradient(f, at)` | list to number | `value`, `slopes` | One call on a tape, and one sweep |
| `forward_jacobian(f, at)` | list to list | `values`, `rows[output][input]` | A call for each input |
| `reverse_jacobian(f, at)` | list to list | The same | One call, and a sweep for each output |
| `hessian(f, at)` | list to number | `value`, `slopes`, `rows[input][input]` | One call, and two sweeps for each input |
| `hessian_product(f, at, direction)` | list to number | `value`, `slopes`, `product` | One call, and four sweeps |

There are two longer programs to start from, in demo/curve_fit and demo/robot_arm. You can build one with
`stet build demo/robot_arm/main.stet -o tmp/arm`. [REFERENCE.md](REFERENCE.md) has more examples, and the rules for
kinks, domains, rounding and range.

## What is proved, and what is only tested
The compiler proves these things of every call that returns. The last section says where the proofs stop.
- Differentiating a function never changes its value, which is exactly what F64's own arithmetic gives.
- Each slope from `derivative`, `gradient` or a Jacobian is the chain rule's sum of the steps' partial derivatives.
  The two modes' sums are equal before rounding.
- In those calls, work that an output doesn't use can't change its slopes. A slope that comes through a step with no
  finite slope is NaN, and never a plausible number.
- A gradient runs your function once, and sweeps its tape once, however many inputs there are.
- A Hessian is exactly symmetric, and has no infinite entry.
- No index or integer in the package goes out of range.

These things are only tested.
- Each built-in function's formula is the right derivative, and follows the rules for kinks and domains.
- Second derivatives are the chain rule's, and are NaN just where it has no answer. A product agrees with the
  Hessian, and the slopes beside them are a gradient's.
- A valid call returns, its rounding stays small, and a slope is NaN only where it should be.
- A quotient or a power never spoils a slope that's in range. Finite terms give a finite log-sum-exp, whose shares
  add up to 1.
- A gradient's time is a constant multiple of an evaluation's, and so is a product's.
- The mistakes that [REFERENCE.md lists](REFERENCE.md#what-is-refused) cause a panic.

## What to watch for
- **Draw a random batch before the call.** `forward_jacobian` runs your function once for each input, and panics if
  its values change, as they do with a fresh batch, or a solver that starts from its last answer. It misses a
  change that leaves the values the same, as when all the weights start at 0, and then mixes different runs' slopes.
- **`reverse_jacobian` is for few outputs.** It runs your function once, but sweeps the whole tape for each output.
  For 3 inputs and 20,000 outputs it takes 5 seconds, where `forward_jacobian` takes 0.004.
- **Don't keep a number from one call for the next.** That's usually refused, but one from the same point may be
  taken for the new call's own, and give a wrong slope. Two tapes' equal inputs can be mixed up in the same way.
- **Rounding or an underflow can silently lose a whole slope.** `(x - x) * 1e20 + x` gets 0 for 1 in reverse mode,
  and `1 / (1 / x)` at 1e200 does in forward mode. `exp(log_sum_exp([x, y]))` at (700, -50) gets 0 for y's 1.9e-22.
- **Rounding can leave a convex function's Hessian with a negative eigenvalue.** That of `log_sum_exp([x, y])` at
  (40, 0) is `[[0, -4e-18], [-4e-18, 4e-18]]`.
- **Mask a score last.** If you divide a score of minus infinity by a temperature, the temperature's slope is NaN.
- **A tape panics if you ask for a slope with respect to a constant,** and `max(x, 0)` is one where x is negative.
- **A mode that wraps another must hand on each step's partials unchanged.** Dropping or reordering them gives a
  wrong Hessian, with no warning.

## Speed
These are the times that bench/ gives on one machine, in plain evaluations of the same function. Forward mode's is
for one direction, so a forward Jacobian takes that for each input.

| Function | Inputs | Forward mode | Gradient | Hessian's product |
|-|-|-|-|-|
| All cheap arithmetic | 100 | 14 | 70 | 400 |
| | 10,000 | 14 | 80 | 600 |
| | 1,000,000 | 14 | 150 | 700 |
| Mostly `exp` and `sin` | 100 | 5 | 10 | 45 |
| | 10,000 | 5 | 11 | 60 |
| | 1,000,000 | 5 | 20 | 80 |

Plain evaluation of those functions is as fast as the same F64 code by hand. A plain `pow` takes about 1.4 times as
long as F64's. `log_sum_exp` makes a list of its terms' shares in every mode, so a plain one takes from 3 times as
long as a loop by hand, for 1,000 terms, to 5 times, for 2. Its time and memory are in proportion to its terms, even
in a product.

A gradient takes about 50 to 70 bytes for each operation and each input. An arithmetic operation takes about 10 ns
while the tape is small, and twice that on a tape of hundreds of megabytes, mostly to get fresh memory from the
system. A product takes four to seven times a gradient's time, and up to three times its memory. A Hessian takes less
than a product's time for each input, and a product's memory besides the matrix.

## Finding your way around
| Where | What it has |
|-|-|
| autodiff.stet | The traits `Mode` and `Scalar`, and plain evaluation |
| functions.stet, sums.stet | The built-in functions, and how to add one |
| steps.stet, split_partials.stet | Their rules on overflow and on zeros, and partials that won't fit in an F64 |
| forward.stet, reverse.stet, jacobian.stet | First derivatives |
| curved_tape.stet, hessian.stet, wide_partials.stet | Second derivatives |
| marks.stet, wide.stet | How a run knows its own numbers, and numbers with a wider exponent |
| proofs/ | What's only there for the proofs, and is never built into your program |
| tests/ and the other .tests files | The tests, by subject |
| test/, bench/ | Scripts that check large inputs and costs, and the benchmark |

## The fine print on proofs and tests
### What is proved
- *Values.* The claim covers all seven calls, for any sequence of built-in functions, constants and branches, except
  that `min` and `max` count 0 and -0 as a tie. A primitive of your own has the value that you give it. A log-sum-exp's
  is the formula in proofs/log_sum_exp_formula.stet, with REFERENCE.md's answers for a NaN, an infinity, and no terms
  or only masked ones (proofs/proved.stet).
- *The chain rule.* For any sequence of constants and primitives, each slope is the chain rule's sum in F64s, to the
  last bit. That also holds for each step of your own Dual, and each sweep of your own Tape (proofs/proved.stet). But if
  a partial is finite, not 0 and out of range, reverse mode uses wider arithmetic, which is only tested (wide.stet).
- *Unused work and missing slopes.* A step that's on no path from an input to an output can't change a bit of that
  slope, and with no path at all the slope is exactly 0. A slope is finite or NaN. It's NaN if it comes through a step
  whose value is NaN, or whose partial isn't finite (proofs/laws.stet).
- *Built-in functions.* For all operands, each takes
  [the steps that REFERENCE.md lists](REFERENCE.md#how-many-steps-a-built-in-function-takes), and its first partials
  are the formulas in proofs/partials.stet, or NaN if it overflows. In both modes, a primitive is a constant just if
  all its operands are. It's only tested that no input is one, and that a log-sum-exp never overflows.
- *A gradient's cost.* A primitive records at most one number, and one partial for each operand. A sweep takes one step
  for each recorded partial, and a reverse Jacobian sweeps once for each output.
- *Hessians.* A Hessian is square, and an input whose slope is NaN has NaN on the diagonal. A product has no infinite
  entry either. Both calls run your function once. Besides what it would in a gradient, a step records at most three
  partials for each operand, and two for each pair that it lists. A product then follows one direction, and a Hessian
  one for each input. A direction adds up at most two terms for each of those partials (hessian.stet, curved_tape.stet).
- *Numbers from another run.* A number carries a *mark* that says which run made it. A primitive never loses an
  operand's mark, a tape, even a Hessian's, only records or sweeps numbers that have its own, and `Dual.slope()` never
  reads a number that has a call's. It's only tested that each run gets a mark of its own, puts it on its inputs and
  checks its result for it.

### Where the proofs stop
- For `hessian` and `hessian_product`, each step is proved to record what it would in a gradient, but the slopes and
  entries that they return are only tested.
- Nothing bounds the rounding or an underflow, or says that a slope isn't NaN, so the modes' answers can differ.
- The formulas in proofs/ are the code's own. The proofs show that the code follows them, and not that they're right.
- The claims are about sequences of steps, since they can't speak of every closure, and those on the built-in functions
  are about one mode, which just lists its calls. They carry over to your function and to the other modes because
  generic code can do nothing else with a mode, so long as it doesn't branch on `is_known_constant`.
  `forward_jacobian` also needs your function to do the same thing at each call.
- The claims on cost count only what's listed above. They wouldn't see other work or memory, such as the two sweeps
  that a Hessian or a product makes before it follows a direction.

### How the rest is tested
- Each function's slopes are compared with changes measured from its values, or for `sum` with exact ones, and its
  second derivatives with changes measured from its slopes. At extreme operands, slopes are compared with scaling laws,
  logarithms or a few known answers.
- Both modes, Hessians and products are compared with the textbook's chain rule on random programs, which include
  kinks, branches, NaNs and log-sum-exps. Random hidden Markov models are compared with the same models with their
  masked terms left out.
- Quotients, powers, roots and logarithms are tried at operands of every size, against products whose exponents can't
  overflow. Log-sum-exp is tried at terms of every size, since the prover can't bound `exp` or `log1p`. Each kind of
  step is tried at the edges of F64's range, to see that an overflow has no second partials.
- test/cost.stet times gradients and products of up to 5,000 inputs, and test/large.stet runs them with a million.
