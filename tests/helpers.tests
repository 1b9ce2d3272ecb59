// What the tests share: ways to compare numbers, and to run one function in every call.

import autodiff {
  Gradient, Mode, derivative, evaluate, forward_jacobian, gradient, hessian, hessian_product,
  reverse_jacobian,
}
import runtime
import sim
import tasks
import ../proofs/operations { Operation, apply }

// Returns the message that f panics with.
pub fn panic_of<R: Copy + Owned>(f: concurrent fn() -> R) -> Text? {
  sim.allow_panics(1)
  _ = tasks.isolated(f) catch _ { return runtime.last_stop()?.message }
  none
}

// Like ==, except that a NaN is the same as a NaN.
pub fn is_same(a: F64, b: F64) -> Bool { a == b or (a.is_nan() and b.is_nan()) }

pub fn are_same(xs: [F64], ys: [F64]) -> Bool {
  xs.size == ys.size and every i in 0..xs.size { is_same(xs[i], ys[i]) }
}

// Whether they're the same to the last bit, so that 0 differs from -0.
pub fn are_identical(xs: [F64], ys: [F64]) -> Bool {
  xs.map(x => x.bits()) == ys.map(y => y.bits())
}

// Whether two numbers differ by no more than a few roundings.
pub fn is_close(found: F64, expected: F64) -> Bool {
  found.is_near(expected, 4.0 * F64.epsilon() * expected.abs())
}

// Whether a number is right to a relative 1e-12. So a 0 has to be exact, and so has a number that
// isn't finite.
pub fn is_right(found: F64, expected: F64) -> Bool {
  if not expected.is_finite() { return is_same(found, expected) }
  found.is_near(expected, 1e-12 * expected.abs())
}

pub fn are_right(found: [F64], expected: [F64]) -> Bool {
  found.size == expected.size and every i in 0..found.size { is_right(found[i], expected[i]) }
}

// A numerical function as a value. A closure has just one mode, so it can't be run in every call.
// The mode can be copied, so that a function can put it in a wrapper.
pub trait Function {
  of<M: Mode + Copy>(self, edit m: M, xs: [M.Number]) -> M.Number uses nothing
}

pub Operation is Function {
  fn of<M: Mode>(self, edit m: M, xs: [M.Number]) -> M.Number { apply(edit m, self, xs[0], xs[1]) }
}

// Each built-in function, with any plain number that it takes.
pub type BuiltIn =
  | operation(Operation)
  | offset(F64)
  | scale(F64)
  | powi(Int)
  | constant_power(F64)
  | sum
  | log_sum_exp

pub BuiltIn is Function {
  fn of<M: Mode>(self, edit m: M, xs: [M.Number]) -> M.Number {
    match self {
      :operation(operation) => apply(edit m, operation, xs[0], xs[1])
      :offset(amount) => m.offset(xs[0], amount)
      :scale(factor) => m.scale(xs[0], factor)
      :powi(exponent) => m.powi(xs[0], exponent)
      :constant_power(exponent) => m.pow(xs[0], m.constant(exponent))
      :sum => m.sum(xs)
      :log_sum_exp => m.log_sum_exp(xs)
    }
  }
}

// A function's value, and its slopes in each mode.
pub data Found { value: F64, forward: List<F64>, backward: List<F64> }

// Runs a function in each call, and checks that they give one value, and that those of each mode
// give the same slopes. A test that tries a million points can ask for just one call of each mode.
pub fn in_every_call(f: any Function, at: [F64], is_quick: Bool = false) -> Found {
  columns = forward_jacobian((edit m, xs) => [f.of(edit m, xs)], at)
  first = gradient((edit m, xs) => f.of(edit m, xs), at)
  expect columns.values[0].bits() == first.value.bits()
  found = Found { value: first.value, forward: columns.rows[0], backward: first.slopes }
  if is_quick { return found }

  plain = evaluate((edit m, xs) => f.of(edit m, xs), at)
  rows = reverse_jacobian((edit m, xs) => [f.of(edit m, xs)], at)
  curved = hessian((edit m, xs) => f.of(edit m, xs), at)
  along = hessian_product((edit m, xs) => f.of(edit m, xs), at, at)
  expect are_identical([plain, rows.values[0], curved.value, along.value], [found.value; 4])
  expect [rows.rows[0], curved.slopes, along.slopes].all(row => are_identical(row, found.backward))
  if at.size == 1 {
    single = derivative((edit m, x) => f.of(edit m, [x]), at[0])
    expect are_identical([single.value, single.slope], [found.value, found.forward[0]])
  }

  found
}

// Checks that the modes agree exactly, as they do on a single step.
pub fn Found.agreed(self) -> Gradient {
  expect are_same(@forward, @backward)
  Gradient { value: @value, slopes: @backward }
}

// The value and slopes of one operation. One that has a single operand has the slope 0 for b.
pub fn differentiate(operation: Operation, a: F64, b: F64 = 0.0) -> Gradient {
  in_every_call(operation, [a, b], is_quick: true).agreed()
}

pub fn expect_slopes(f: any Function, at: [F64], value: F64, slopes: [F64]) {
  found = in_every_call(f, at)
  expect is_right(found.value, value)
  expect are_right(found.forward, slopes) and are_right(found.backward, slopes)
}

// Checks a Hessian's entries, which are given row after row, and the product for each column.
pub fn expect_hessian(f: any Function, at: [F64], entries: [F64]) {
  rows = hessian((edit m, xs) => f.of(edit m, xs), at).rows
  expect rows.size == at.size and are_right(rows.flat_map(row => row), entries)
  for i, row in rows {
    direction = List.filled_by(at.size, j => if j == i { 1.0 } else { 0.0 })
    expect are_right(hessian_product((edit m, xs) => f.of(edit m, xs), at, direction).product, row)
  }
}
