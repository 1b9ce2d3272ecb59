# autodiff
A Stet package for the derivatives, gradients and Jacobians of your own numerical functions. They're
exact up to rounding, within F64's range, with no step size to choose.

Add it with `stet add PATH/TO/THIS/FOLDER local/autodiff`. Then write a function once, for any `Mode`,
and do its arithmetic through that mode:

```stet
import local/autodiff { Mode, Scalar }

// x²y + sin x
fn height<M: Mode>(edit m: M, inputs: [M.Number]) -> M.Number {
  (x, y) = (inputs[0], inputs[1])
  m.add(m.mul(m.square(x), y), m.sin(x))
}

expect autodiff.evaluate(height, [0.0, 3.0]) == 0.0
expect autodiff.gradient(height, [0.0, 3.0]).slopes == [1.0, 0.0]
expect autodiff.derivative((edit m, x) => m.powi(x, 3), 2.0).slope == 12.0
```

| Call | Your function | Returns | Cost |
|-|-|-|-|
| `evaluate(f, at)` | list to anything | What f returns | One call, on plain F64s |
| `derivative(f, at)` | number to number | `value`, `slope` | One call, on dual numbers |
| `gradient(f, at)` | list to number | `value`, `slopes` | One call on a tape, and one sweep |
| `forward_jacobian(f, at)` | list to list | `values`, `rows[output][input]` | A call for each input |
| `reverse_jacobian(f, at)` | list to list | The same | One call, and a sweep for each output |

`forward_jacobian` panics if your function's values change between its runs, as they do with a fresh random
batch, or a solver that starts from its last answer. Use `reverse_jacobian` for those, which runs it once.

If your function fails, its failure reaches you. To give it data, wrap it in a closure, as in
`gradient((edit m, xs) => error(edit m, xs, readings), at)`. There are two programs to start from, in
demo/curve_fit and demo/robot_arm. Build one with `stet build demo/robot_arm/main.stet -o tmp/arm`.

## Built-in functions
- `constant`, `add`, `sub`, `mul`, `div`, `neg`, `square`, `sum`, and with a plain F64, `offset` and `scale`
- `sqrt`, `pow`, `powi`, `exp`, `expm1`, `ln`, `log1p`
- `sin`, `cos`, `tan`, `asin`, `acos`, `atan`, `atan2`, `sinh`, `cosh`, `tanh`
- `abs`, `hypot`, `min`, `max`

Branch and loop on `x.value()`, and only the path that's taken is differentiated.

## A primitive of your own
Give its value, and pair each operand with its partial derivative. It then works in every mode.

```stet
fn cube_root<M: Mode>(edit m: M, x: M.Number) -> M.Number {
  root = x.value().cbrt()
  m.primitive(root, [(x, 1.0 / (3.0 * root * root))])
}

expect autodiff.derivative(cube_root, 8.0).slope == 1.0 / 12.0
```

## Using a tape or dual numbers yourself
```stet
test "a tape can be asked about any number on it" {
  var tape = autodiff.Tape()
  (x, y) = (tape.input(0.0), tape.input(3.0))
  output = height(edit tape, [x, y])
  expect tape.slopes(output, [x, y]) == [1.0, 0.0]
}

test "dual numbers give the slope in any direction" {
  var forward = autodiff.Forward {}
  output = height(edit forward, [autodiff.Dual(0.0, rate: 2.0), autodiff.Dual(3.0, rate: -1.0)])
  expect output.slope() == 2.0
}
```

## Where a number can be used
Use a number only with its own tape, or in the run of your function that made it. To use its value
anywhere else, write `m.constant(x.value())`. Most mistakes cause a panic, and the last section says which.
- Start each run with an empty cache, if you keep one. `forward_jacobian` makes a run for each input.
- You can make one call inside another, up to 100 deep, but the inner call can't compute with the outer
  one's numbers. It returns plain F64s, so there are no second derivatives.

## Kinks and domains
- `abs` has slope 0 at 0, and so has `hypot` at the origin. A tie in `min` or `max` goes to the first operand.
- Outside a function's domain, its value is what F64 gives, such as NaN, and nothing fails.
- A derivative is finite or NaN. It's NaN if it passes through a step whose value is NaN, such as
  `ln(-1)`, or whose slope isn't finite, such as `sqrt(0)`. Work that the output doesn't use has no effect.

## Rounding and range
Slopes are worked out in F64s, and the modes add and multiply in opposite orders. Call a number *in range*
if its size is from 1e-290 to 1e290.
- Rounding is relative to the largest term. `(x - x) * 1e20 + x` has the slope 1 in forward mode, and 0 in
  reverse.
- `div`, `powi` and `pow` don't lose a slope just because their own partial won't fit in an F64. If a step's
  operands and value are in range, and so are the slopes that a mode carries into it and out of it, the slope
  is right up to rounding. So `ln(1 / (1 + exp(-x)))` has the slope 1 at -600.
- Where a partial that's out of range takes a slope out of range, reverse mode holds that slope with a wider
  exponent until it comes back. Forward mode doesn't.
- Beyond that, F64's range is the limit, even while the values are fine, and perhaps in just one mode. An
  overflow gives NaN. **An underflow silently loses digits, or the whole slope.** In forward mode,
  `log1p(exp(100x))` at 7.06 gets NaN for 100, and `1 / (1 / x)` at 1e200 gets 0 for 1. In both modes, another
  function's partial can underflow, as `atan`'s does at 1e200. Rewrite such a function, or make it a
  primitive, whose partials are plain F64s.

## Speed
Plain evaluation runs as fast as the same F64 code by hand. A gradient takes about 50 to 70 bytes for each
arithmetic operation, and 5 to 10 ns while its tape is small. A tape of hundreds of megabytes takes two or
three times as long for each, mostly to get fresh memory from the system. These are a gradient's costs in
bench/, in evaluations, over several runs on one machine.

| Inputs | All cheap arithmetic | A function of `exp` and `sin` |
|-|-|-|
| 100 | 70 to 80 | 9 to 11 |
| 10,000 | 70 to 80 | 11 to 13 |
| 1,000,000 | 115 to 155 | 16 to 18 |

## What's checked
**Proved,** of the calls that return
- *Values.* All five calls return exactly the values that F64's own arithmetic gives, for any sequence of
  built-in functions, constants, branches and a sample primitive. Any primitive has the value that you give
  it, in every mode (proved.stet). But `min` and `max` count 0 and -0 as a tie.
- *The chain rule.* For any sequence of constants and primitives, with any operands and partials, each slope
  from the four calls that give slopes is the chain rule's sum, worked out in F64s, to the last bit
  (proved.stet, chain_rule.stet). So is each step of a Dual that you made, and each sweep of your own Tape.
  But if a partial is finite, not 0 and out of range, reverse mode works out that sum by wide.stet's
  arithmetic, which is only tested.
- *The modes agree.* Their two sums are equal when they're worked out exactly (laws.stet).
- *Unused work.* Take away a partial that's on no path from an input to an output, and that slope stays the
  same to the last bit. With no path at all, the slope is exactly 0 (laws.stet).
- *Missing slopes.* A slope is finite or NaN. In both modes, it's NaN if any of its paths goes through a
  step whose value is NaN, or whose partial isn't finite (laws.stet).
- *Built-in functions.* For all operands, each is one primitive whose partials are the formulas listed in
  partials.stet. But `sum` is one for each term, and `min` and `max` return an operand as it is, unless
  either is NaN. A quotient or a power is two, with the factors that are listed there, if the partial for its
  divisor or base is beyond 2^1000 or 2^-1000, and that operand, the value and any exponent are normal floats.
- *Cost.* A gradient runs your function once, and sweeps once, with one step for each link on the tape. A
  reverse Jacobian sweeps once for each output. Recording a primitive adds at most one entry to the tape,
  and one link for each of its operands.
- *Foreign numbers.* An operation passes on the mark that says which run each operand came from. A slope is
  only read from a Dual with the right mark (forward.stet), and a tape only records or sweeps numbers that
  have its own (reverse.stet). That two runs' marks differ is only tested.
- No index or integer in the package goes out of range.

**Where the proofs stop**
- A claim can't speak of every closure. The step from sequences of primitives to your function, and from
  the mode in partials.stet to the others, rests on the types: generic code can do nothing else with a mode.
  `forward_jacobian` also needs your function to do the same thing at each call.
- The formulas in partials.stet are the code's own, so that proof only shows that no operand is an
  exception to them.
- Nothing bounds the rounding or an underflow, or says that a slope isn't NaN.
- The claims on cost count sweeps, steps and the tape's entries, and wouldn't see other work or memory.

**Only tested**
- That the built-in formulas are the right derivatives, and the rules for kinks and domains. Each function
  is compared with slopes measured from its values, and `sum` with exact ones. At extreme operands, they're
  compared with scaling laws, logarithms or a few known answers.
- That a quotient or a power never spoils a slope that's in range. Operands and slopes of every size are
  compared with products whose exponents can't overflow.
- That valid calls return, that rounding stays small, and that a slope is NaN only where it should be. Both
  modes are compared with the chain rule on random programs, which include kinks, branches and NaNs.
- A gradient's time. test/cost.stet compares it with an evaluation's, for up to 5,000 inputs, with and
  without extreme quotients, and test/large.stet takes one of a million.
- The refusals below.

**Checked as it runs,** by a panic
- A call refuses a result that depends on a number from a call that it's inside, from one that was inside
  it, from another column of the same `forward_jacobian`, or from a Tape or a Dual that you made. None of
  that depends on a hash. It also refuses one from a call at another point, which it knows by a 56-bit hash.
  A constant can be used anywhere.
- `Dual.slope()` is for Duals that you made, and refuses a number that depends on a call's input.
- A Tape that you made refuses any call's number. Other numbers that a tape didn't record are refused by a
  64-bit hash of how they were made. The exception is a twin of its own: one at the same position, made by
  the same steps from equal inputs. It takes that for its own.
- Likewise, a Dual from an earlier call at the same point counts as this call's. Nothing tells apart the
  Duals that you make yourself, so they all move together.
- A call refuses to start if it's inside more than 100 others.
- A tape refuses to give a slope with respect to a constant.
- `forward_jacobian` refuses a function whose number of outputs changes between runs, or any of whose values
  does. There's no tolerance, but any two NaNs count as the same, and so do 0 and -0. It doesn't notice a
  change that leaves every value the same.
