# autodiff
A Stet package for the derivatives, gradients and Jacobians of your own numerical functions. They're
exact up to rounding, with no step size to choose.

Add it with `stet add PATH/TO/THIS/FOLDER local/autodiff`. Then write a function once, for any `Mode`,
and do its arithmetic through that mode:

```stet
import local/autodiff { Mode, Scalar }

// x²y + sin x
fn height<M: Mode>(edit m: M, inputs: [M.Number]) -> M.Number {
  (x, y) = (inputs[0], inputs[1])
  m.add(m.mul(m.square(x), y), m.sin(x))
}

expect autodiff.evaluate(height, [0.0, 3.0]) == 0.0
expect autodiff.gradient(height, [0.0, 3.0]).slopes == [1.0, 0.0]
expect autodiff.derivative((edit m, x) => m.powi(x, 3), 2.0).slope == 12.0
```

| Call | Your function | Returns | Cost |
|-|-|-|-|
| `evaluate(f, at)` | list to anything | What f returns | One call, on plain F64s |
| `derivative(f, at)` | number to number | `value`, `slope` | One call, on dual numbers |
| `gradient(f, at)` | list to number | `value`, `slopes` | One call on a tape, and one sweep |
| `forward_jacobian(f, at)` | list to list | `values`, `rows[output][input]` | A call for each input |
| `reverse_jacobian(f, at)` | list to list | The same | One call, and a sweep for each output |

If your function fails, its failure reaches you. To give it data, wrap it in a closure, as in
`gradient((edit m, xs) => error(edit m, xs, readings), at)`. There are two programs to start from, in
demo/curve_fit and demo/robot_arm. Build one with `stet build demo/robot_arm/main.stet -o tmp/arm`.

## Built-in functions
- `constant`, `add`, `sub`, `mul`, `div`, `neg`, `square`, `sum`, and with a plain F64, `offset` and `scale`
- `sqrt`, `pow`, `powi`, `exp`, `expm1`, `ln`, `log1p`
- `sin`, `cos`, `tan`, `asin`, `acos`, `atan`, `atan2`, `sinh`, `cosh`, `tanh`
- `abs`, `hypot`, `min`, `max`

Branch and loop on `x.value()`, and only the path that's taken is differentiated.

## A primitive of your own
Give its value, and pair each operand with its partial derivative. It then works in every mode.

```stet
fn cube_root<M: Mode>(edit m: M, x: M.Number) -> M.Number {
  root = x.value().cbrt()
  m.primitive(root, [(x, 1.0 / (3.0 * root * root))])
}

expect autodiff.derivative(cube_root, 8.0).slope == 1.0 / 12.0
```

## Using a tape or dual numbers yourself
```stet
test "a tape can be asked about any number on it" {
  var tape = autodiff.Tape()
  (x, y) = (tape.input(0.0), tape.input(3.0))
  output = height(edit tape, [x, y])
  expect tape.slopes(output, [x, y]) == [1.0, 0.0]
}

test "dual numbers give the slope in any direction" {
  var forward = autodiff.Forward {}
  output = height(edit forward, [autodiff.Dual(0.0, rate: 2.0), autodiff.Dual(3.0, rate: -1.0)])
  expect output.slope() == 2.0
}
```

Use a number only with the tape or the call that it came from. You can make one call inside another, up
to 100 deep, but the inner call panics if it's given the outer one's `x`. Give it `m.constant(x.value())`.
What it returns is plain F64s, so there are no second derivatives.

## Kinks and domains
- `abs` has slope 0 at 0, and so has `hypot` at the origin. A tie in `min` or `max` goes to the first operand.
- Outside a function's domain, its value is what F64 gives, such as NaN, and nothing fails.
- A derivative is finite or NaN. It's NaN if it passes through a step whose value is NaN, such as
  `ln(-1)`, or whose slope isn't finite, such as `sqrt(0)`. Work that the output doesn't use has no effect.

## Speed
Plain evaluation runs as fast as the same F64 code by hand. A gradient takes 5 to 10 ns for each
arithmetic operation, and about 50 to 70 bytes. In bench/, from a hundred inputs to a million, that's 7
to 11 evaluations of a function of `exp` and `sin`, and 40 to 70 of one that's all cheap arithmetic.

## What's checked
**Proved**
- All five calls return exactly the values that F64's own arithmetic gives, for any sequence of built-in
  functions, constants, branches and a sample primitive (proved.stet). Any primitive has the value that
  you give it, in every mode.
- Recording a primitive adds at most one value to the tape, and one link for each of its operands.
- No index or integer in the package goes out of range.

**Only tested**
- The derivatives themselves. Each built-in function is compared with slopes measured from its values.
  Both modes are compared with the chain rule on random programs, which include kinks, branches and NaNs.
- The rules for kinks and domains, and that each built-in function but `sum` records at most one operation.
- That a gradient's time grows in proportion to the tape. A script takes one of a million inputs, and
  bench/ times it against plain evaluation.

**Checked as it runs,** by a panic
- A call refuses a number from a call that it's inside, or that was inside it, and one from a Tape or a
  Dual that you made. That covers operands and outputs. A constant can be used anywhere.
- Two tapes that you made, or two calls in a row, are only partly told apart. A tape refuses the other's
  number unless its own at that position has the same value, and a Dual that you kept isn't noticed.
- A tape refuses to give a slope with respect to a constant.
- `forward_jacobian` refuses a function whose number of outputs changes between calls.
