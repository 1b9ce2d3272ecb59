// This file is only here for its proofs, and the package's users can't import it.
//
// Differentiating a function never changes its value. A claim can't speak of every closure, so
// these are about every program: any list of built-in functions, user's primitives, constants and
// branches.

import ./autodiff {
  Mode, Scalar, derivative, evaluate, forward_jacobian, gradient, reverse_jacobian,
}
import ./tests/programs { Step, plain_run, run }

pub fn evaluated_values(program: [Step], at: [F64]) -> List<F64> {
  claim identical(result, plain_run(program, at))

  evaluate((edit m, inputs) => run(edit m, program, inputs), at)
}

pub fn derivative_value(program: [Step], at: F64, output: Size) -> F64 {
  require output <= program.size
  claim identical(result, plain_run(program, [at])[output])

  derivative((edit m, input) => run(edit m, program, [input])[output], at).value
}

pub fn gradient_value(program: [Step], at: [F64], output: Size) -> F64 {
  require output < at.size + program.size
  claim identical(result, plain_run(program, at)[output])

  gradient((edit m, inputs) => run(edit m, program, inputs)[output], at).value
}

pub fn forward_jacobian_values(program: [Step], at: [F64]) -> List<F64> {
  claim identical(result, plain_run(program, at))

  forward_jacobian((edit m, inputs) => run(edit m, program, inputs), at).values
}

pub fn reverse_jacobian_values(program: [Step], at: [F64]) -> List<F64> {
  claim identical(result, plain_run(program, at))

  reverse_jacobian((edit m, inputs) => run(edit m, program, inputs), at).values
}

// A program fixes the plain numbers that these functions take, so they're proved here for all
// others.
pub fn with_plain_operand<M: Mode>(edit m: M, x: M.Number, y: F64, n: Int) -> (F64, F64, F64) {
  claim identical(result, (x.value() + y, x.value() * y, x.value().powi(n)))

  (m.offset(x, y).value(), m.scale(x, y).value(), m.powi(x, n).value())
}

pub fn sum_value<M: Mode>(edit m: M, terms: [M.Number]) -> F64 {
  claim identical(result, terms.sum(term => term.value()))

  m.sum(terms).value()
}
