import autodiff {
  CurvedTape, Gradient, Mode, Variable, evaluate, forward_jacobian, gradient, hessian,
  hessian_product,
}
import runtime
import sim
import tasks
import ../proofs/operations { Operation, apply }

// Returns the message that f panics with.
pub fn panic_of<R: Copy + Owned>(f: concurrent fn() -> R) -> Text? {
  sim.allow_panics(1)
  _ = tasks.isolated(f) catch _ { return runtime.last_stop()?.message }
  none
}

// Like ==, except that a NaN is the same as a NaN.
pub fn is_same(a: F64, b: F64) -> Bool { a == b or (a.is_nan() and b.is_nan()) }

pub fn are_same(xs: [F64], ys: [F64]) -> Bool {
  xs.size == ys.size and every i in 0..xs.size { is_same(xs[i], ys[i]) }
}

// Whether they're the same to the last bit, so that 0 differs from -0.
pub fn are_identical(xs: [F64], ys: [F64]) -> Bool {
  xs.map(x => x.bits()) == ys.map(y => y.bits())
}

// Whether two numbers differ by no more than a few roundings.
pub fn is_close(found: F64, expected: F64) -> Bool {
  found.is_near(expected, 4.0 * F64.epsilon() * expected.abs())
}

// Whether a number is right to a relative 1e-12. So a 0 has to be exact, and a NaN has to be one.
pub fn is_right(found: F64, expected: F64) -> Bool {
  is_same(found, expected) or found.is_near(expected, 1e-12 * expected.abs())
}

pub fn are_right(found: [F64], expected: [F64]) -> Bool {
  found.size == expected.size and every i in 0..found.size { is_right(found[i], expected[i]) }
}

// Differentiates one operation in both modes, which have to agree exactly.
pub fn differentiate(operation: Operation, a: F64, b: F64 = 0.0) -> Gradient {
  backward = gradient((edit m, xs) => apply(edit m, operation, xs[0], xs[1]), [a, b])
  forward = forward_jacobian((edit m, xs) => [apply(edit m, operation, xs[0], xs[1])], [a, b])
  expect is_same(forward.values[0], backward.value) and are_same(forward.rows[0], backward.slopes)
  backward
}

// Checks a Hessian's entries, which are given row after row, and the product for each column.
pub fn expect_hessian(f: fn(edit CurvedTape, [Variable]) -> Variable, at: [F64], entries: [F64]) {
  rows = hessian(f, at).rows
  expect rows.size == at.size and are_right(rows.flat_map(row => row), entries)
  for i, row in rows {
    direction = List.filled_by(at.size, j => if j == i { 1.0 } else { 0.0 })
    expect are_right(hessian_product(f, at, direction).product, row)
  }
}

// A numerical function as a value, so that one check can run it in several modes. Its mode can be
// copied, so that it can be put in a wrapper.
pub trait Function {
  of<M: Mode + Copy>(self, edit m: M, xs: [M.Number]) -> M.Number uses nothing
}

// Checks the value and the slopes that each mode gives.
pub fn expect_slopes(f: any Function, at: [F64], value: F64, slopes: [F64]) {
  plain = evaluate((edit m, xs) => f.of(edit m, xs), at)
  forward = forward_jacobian((edit m, xs) => [f.of(edit m, xs)], at)
  backward = gradient((edit m, xs) => f.of(edit m, xs), at)
  curved = hessian((edit m, xs) => f.of(edit m, xs), at)
  expect if value.is_finite() { is_right(plain, value) } else { is_same(plain, value) }
  expect are_identical([forward.values[0], backward.value, curved.value], [plain; 3])
  expect are_right(forward.rows[0], slopes) and are_right(backward.slopes, slopes)
  expect are_right(curved.slopes, slopes)
}
