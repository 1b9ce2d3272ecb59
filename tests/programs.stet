// Numerical functions as data, so that a check can cover all functions that the built-ins can make.
// A program's numbers are its inputs, followed by the result of each step, and all are outputs.

import autodiff { Mode, Scalar }
import ./operations { Operation, apply, plain_value }

// Each Size is the position of an earlier number. `branch` gives its second if its first is
// positive, and otherwise its third. `custom` is a user's primitive, a * b + c.
pub type Step =
  | constant(F64)
  | built_in(Operation, Size, Size)
  | branch(Size, Size, Size)
  | custom(Size, Size, Size)

pub fn run<M: Mode>(edit m: M, program: [Step], inputs: [M.Number]) -> List<M.Number> {
  var numbers = copy inputs
  for step in program { numbers.push(run_step(edit m, step, numbers)) }
  numbers
}

fn run_step<M: Mode>(edit m: M, step: Step, numbers: [M.Number]) -> M.Number {
  match step {
    :constant(value) => m.constant(value)
    :built_in(operation, a, b) => apply(edit m, operation, numbers[a], numbers[b])
    :branch(test, a, b) => if numbers[test].value() > 0.0 { numbers[a] } else { numbers[b] }
    :custom(a, b, c) => {
      (x, y, z) = (numbers[a].value(), numbers[b].value(), numbers[c].value())
      m.primitive(x * y + z, [(numbers[a], y), (numbers[b], x), (numbers[c], 1.0)])
    }
  }
}

// What a step should give, by F64's own arithmetic.
pub fn plain_step(step: Step, values: [F64]) -> F64 {
  match step {
    :constant(value) => value
    :built_in(operation, a, b) => plain_value(operation, values[a], values[b])
    :branch(test, a, b) => if values[test] > 0.0 { values[a] } else { values[b] }
    :custom(a, b, c) => values[a] * values[b] + values[c]
  }
}
