// The claims about whole calls: their values, their slopes and their cost.
//
// Nothing in this folder is built into a user's program, and users can't import it.
// - chain_rule.stet and log_sum_exp_formula.stet say what the answers should be. The package
//   imports them for its own claims. They look like its code, and are kept apart so that one slip
//   can't change both.
// - This file, laws.stet and partials.stet have the claims that README.md rests on, along with
//   those in the package's own functions.
// - operations.stet, programs.stet, traces.stet and spy.stet turn functions into data, since a
//   claim can't speak of every closure. The tests use them too.

import ../autodiff {
  Mode, Scalar, Tape, derivative, evaluate, forward_jacobian, gradient, hessian, hessian_product,
  reverse_jacobian,
}
import ./chain_rule { reported }
import ./programs { Step, plain_run, run }
import ./traces { Call, graph_of, replay_forward, replay_on_tape }

// Differentiating a function never changes its value. A claim can't speak of every closure, so
// these are about every program: any list of built-in functions, user's primitives, constants and
// branches.

pub fn evaluated_values(program: [Step], at: [F64]) -> List<F64> {
  claim identical(result, plain_run(program, at))

  evaluate((edit m, inputs) => run(edit m, program, inputs), at)
}

pub fn derivative_value(program: [Step], at: F64, output: Size) -> F64 {
  require output <= program.size
  claim identical(result, plain_run(program, [at])[output])

  derivative((edit m, input) => run(edit m, program, [input])[output], at).value
}

pub fn gradient_value(program: [Step], at: [F64], output: Size) -> F64 {
  require output < at.size + program.size
  claim identical(result, plain_run(program, at)[output])

  gradient((edit m, inputs) => run(edit m, program, inputs)[output], at).value
}

pub fn forward_jacobian_values(program: [Step], at: [F64]) -> List<F64> {
  claim identical(result, plain_run(program, at))

  forward_jacobian((edit m, inputs) => run(edit m, program, inputs), at).values
}

pub fn reverse_jacobian_values(program: [Step], at: [F64]) -> List<F64> {
  claim identical(result, plain_run(program, at))

  reverse_jacobian((edit m, inputs) => run(edit m, program, inputs), at).values
}

pub fn hessian_value(program: [Step], at: [F64], output: Size) -> F64 {
  require output < at.size + program.size
  claim identical(result, plain_run(program, at)[output])
  claim run.calls.size == 1

  hessian((edit m, inputs) => run(edit m, program, inputs)[output], at).value
}

pub fn hessian_product_value(program: [Step], at: [F64], direction: [F64], output: Size) -> F64 {
  require output < at.size + program.size
  claim identical(result, plain_run(program, at)[output])
  claim run.calls.size == 1

  hessian_product((edit m, inputs) => run(edit m, program, inputs)[output], at, direction).value
}

// A program fixes the plain numbers that these functions take, so they're proved here for all
// others.
pub fn with_plain_operand<M: Mode>(edit m: M, x: M.Number, y: F64, n: Int) -> (F64, F64, F64) {
  claim identical(result, (x.value() + y, x.value() * y, x.value().powi(n)))

  (m.offset(x, y).value(), m.scale(x, y).value(), m.powi(x, n).value())
}

pub fn sum_value<M: Mode>(edit m: M, terms: [M.Number]) -> F64 {
  claim identical(result, terms.sum(term => term.value()))

  m.sum(terms).value()
}

// A program's claim has log-sum-exp's formula. These say what comes of it.
pub fn log_sum_exp_value<M: Mode>(edit m: M, terms: [M.Number]) -> F64 {
  spec has_nan = terms.any(term => term.value().is_nan())
  spec has_infinity = terms.any(term => term.value() == F64.infinity())
  claim if has_nan { result.is_nan() }
  claim if has_infinity and not has_nan { result == F64.infinity() }
  claim if terms.all(term => term.value() == -F64.infinity()) { result == -F64.infinity() }

  m.log_sum_exp(terms).value()
}

// Each slope is the chain rule's, to the last bit, for any trace and so for any function.

pub fn derivative_slope(trace: [Call], at: F64, output: Size) -> F64 {
  require output <= trace.size

  claim identical(result, reported(graph_of(trace, 1).forward_slope(0, output)))

  derivative((edit m, input) => replay_forward(edit m, trace, [input])[output], at).slope
}

pub fn forward_jacobian_rows(trace: [Call], at: [F64]) -> List<List<F64>> {
  claim result.size == at.size + trace.size and every row in result { row.size == at.size }
  claim every output, row in result {
    every input, slope in row {
      identical(slope, reported(graph_of(trace, at.size).forward_slope(input, output)))
    }
  }

  forward_jacobian((edit m, inputs) => replay_forward(edit m, trace, inputs), at).rows
}

pub fn gradient_slopes(trace: [Call], at: [F64], output: Size) -> List<F64> {
  require output < at.size + trace.size

  claim result.size == at.size
  claim every input, slope in result {
    identical(slope, reported(graph_of(trace, at.size).backward_slope(input, output)))
  }

  gradient((edit m, inputs) => replay_on_tape(edit m, trace, inputs)[output], at).slopes
}

pub fn reverse_jacobian_rows(trace: [Call], at: [F64]) -> List<List<F64>> {
  claim result.size == at.size + trace.size and every row in result { row.size == at.size }
  claim every output, row in result {
    every input, slope in row {
      identical(slope, reported(graph_of(trace, at.size).backward_slope(input, output)))
    }
  }

  reverse_jacobian((edit m, inputs) => replay_on_tape(edit m, trace, inputs), at).rows
}

// A gradient runs the function once, and sweeps its tape once, however many inputs there are.
pub fn gradient_cost(trace: [Call], at: [F64], output: Size) -> List<F64> {
  require output < at.size + trace.size

  claim replay_on_tape.calls.size == 1 and Tape.sweep.calls.size == 1
  claim autodiff.pass_back.calls.size + autodiff.pass_back_wide.calls.size
    == graph_of(trace, at.size).edges.size

  gradient((edit m, inputs) => replay_on_tape(edit m, trace, inputs)[output], at).slopes
}

pub fn reverse_jacobian_cost(trace: [Call], at: [F64]) -> List<List<F64>> {
  claim replay_on_tape.calls.size == 1 and Tape.sweep.calls.size == result.size

  reverse_jacobian((edit m, inputs) => replay_on_tape(edit m, trace, inputs), at).rows
}
