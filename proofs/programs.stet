// Numerical functions as data, so that a check can cover all functions that the built-ins can make.
// A program's numbers are its inputs, followed by the result of each step, and all are outputs.

import ../autodiff { Mode, Scalar }
import ./log_sum_exp_formula { plain_log_sum_exp }
import ./operations { Operation, apply, plain_value }

// Each Size is the position of an earlier number. `branch` gives its second if its first is
// positive, and otherwise its third. `custom` is a user's primitive, a * b + c, and `curved` is the
// same with its second partials.
pub type Step =
  | constant(F64)
  | built_in(Operation, Size, Size)
  | log_sum_exp(List<Size>)
  | branch(Size, Size, Size)
  | custom(Size, Size, Size)
  | curved(Size, Size, Size)

pub fn run<M: Mode>(edit m: M, program: [Step], inputs: [M.Number]) -> List<M.Number> {
  claim identical(values_of(result), plain_run(program, values_of(inputs)))

  var numbers = copy inputs
  for step in program { numbers.push(run_step(edit m, step, numbers)) }

  numbers
}

fn run_step<M: Mode>(edit m: M, step: Step, numbers: [M.Number]) -> M.Number {
  claim identical(result.value(), step_value(step, values_of(numbers)))

  match step {
    :constant(value) => m.constant(value)
    :built_in(operation, a, b) => apply(edit m, operation, numbers[a], numbers[b])
    :log_sum_exp(terms) => m.log_sum_exp(terms.map(term => numbers[term]))
    :branch(test, a, b) => if numbers[test].value() > 0.0 { numbers[a] } else { numbers[b] }
    :custom(a, b, c) => {
      (x, y, z) = (numbers[a].value(), numbers[b].value(), numbers[c].value())
      m.primitive(x * y + z, [(numbers[a], y), (numbers[b], x), (numbers[c], 1.0)])
    }
    :curved(a, b, c) => {
      (x, y, z) = (numbers[a].value(), numbers[b].value(), numbers[c].value())
      partials = [(numbers[a], y), (numbers[b], x), (numbers[c], 1.0)]
      m.curved_primitive(x * y + z, partials, [(0, 1, 1.0)])
    }
  }
}

// What a step should give, by F64's own arithmetic.
spec fn step_value(step: Step, values: [F64]) -> F64 {
  match step {
    :constant(value) => value
    :built_in(operation, a, b) => plain_value(operation, at(values, a), at(values, b))
    :log_sum_exp(terms) => plain_log_sum_exp(terms.map(term => at(values, term)))
    :branch(test, a, b) => if at(values, test) > 0.0 { at(values, a) } else { at(values, b) }
    :custom(a, b, c) | :curved(a, b, c) => at(values, a) * at(values, b) + at(values, c)
  }
}

// A spec needs a value for every input. `run` panics on such a position, so no claim sees this NaN.
spec fn at(values: [F64], position: Size) -> F64 { values.get(position) else F64.nan() }

pub spec fn plain_run(program: [Step], inputs: [F64]) -> [F64] {
  claim result.size == inputs.size + program.size

  last = program.last() else return inputs
  earlier = plain_run(program[..program.size - 1], inputs)
  earlier + [step_value(last, earlier)]
}

spec fn values_of<N: Scalar>(numbers: [N]) -> [F64] { numbers.map(number => number.value()) }
