// A tape's slopes with respect to numbers that aren't inputs, such as a network's layers.

import autodiff { Mode, Tape, Variable }
import ./helpers { are_same, panic_of }
import ../proofs/operations { Operation, apply }

// Returns a tape, with x, h and y = 3h + x, where h is an operation on x and a constant.
fn recorded(operation: Operation, at: F64, constant: F64) -> (Tape, [Variable; 3]) {
  var tape = Tape()
  x = tape.input(at)
  h = apply(edit tape, operation, x, tape.constant(constant))
  y = tape.add(tape.scale(h, 3.0), x)
  (tape, [x, h, y])
}

test "a maximum or a minimum has a slope of its own" {
  (operation, limit) = each((Operation.max, 0.0), (:min, 5.0))
  (tape, [x, h, y]) = recorded(operation, 2.0, limit)
  expect tape.slopes(y, [h, x]) == [3.0, 4.0]
}

test "a maximum that chooses a constant is a constant" {
  (tape, [x, h, y]) = recorded(:max, -2.0, 0.0)
  expect tape.slopes(y, [x]) == [1.0]
  expect panic_of(() => tape.slopes(y, [h]))
    == "a slope is with respect to an input, not a constant"
}

test "so is a number that's scaled by a plain 0" {
  var tape = Tape()
  x = tape.input(2.0)
  h = tape.scale(x, 0.0)
  y = tape.add(h, x)
  expect tape.slopes(y, [x]) == [1.0]
  expect panic_of(() => tape.slopes(y, [h]))
    == "a slope is with respect to an input, not a constant"
}

test "a sum records a step for each term, and one more if it overflows" {
  (at, size, slope) = each(([1.0, 2.0, 3.0], 6, 1.0), ([1e308, 1e308, 1.0], 7, F64.nan()))
  var tape = Tape()
  xs = tape.inputs(at)
  total = tape.sum(xs)
  expect tape.size() == size and are_same(tape.slopes(total, xs), [slope; 3])
}

// Ties are likely, and so are numbers that a step leaves as they are.
type Small = Int where -2 <= it <= 2

test "every built-in function's result is a number of its own" (a: Small, b: Small) {
  var tape = Tape()
  (x, y) = (tape.input(F64(a)), tape.input(F64(b)))
  results = Operation.all.map(operation => apply(edit tape, operation, x, y)) + [
    tape.offset(x, 0.0),
    tape.scale(x, 1.0),
    tape.powi(x, 1),
    tape.sum([x]),
    tape.log_sum_exp([x]),
  ]

  // No result is made from another, and no input from a result.
  for i, h in results {
    expect tape.slopes(h, results) == List.filled_by(results.size, j => F64(Int(j == i)))
    expect tape.slopes(x, [h]) == [0.0] and tape.slopes(y, [h]) == [0.0]
  }
}
