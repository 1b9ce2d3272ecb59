// A Tape that a user makes: what it records, and its slopes with respect to any number on it.

import ./proofs/operations { Operation, apply }
import ./tests/helpers { are_same, panic_of }

const not_an_input = "a slope is with respect to an input, not a constant"

test "a tape can be swept for several outputs, and go on recording" {
  var tape = Tape()
  x = tape.input(3.0)
  square = tape.square(x)
  expect tape.slopes(square, [x]) == [6.0]

  y = tape.input(5.0)
  product = tape.mul(square, y)
  expect tape.slopes(product, [y, x, square]) == [9.0, 30.0, 5.0]
  expect tape.slopes(square, [x, y]) == [6.0, 0.0]
}

test "work on constants isn't recorded" {
  var tape = Tape()
  x = tape.input(3.0)
  six = tape.mul(tape.constant(2.0), tape.constant(3.0))
  expect tape.size() == 1
  _ = tape.mul(six, x)
  expect tape.size() == 2 and tape.links.size == 1
}

test "a built-in function records at most one operation, with a link for each operand" {
  var tape = Tape()
  xs = tape.inputs([0.5, 2.0])
  _ = apply(edit tape, each(Operation.all), xs[0], xs[1])
  expect tape.size() <= 3 and tape.links.size <= 2
}

test "a sum records a step for each term, and one more if it overflows" {
  (at, size, slope) = each(([1.0, 2.0, 3.0], 6, 1.0), ([1e308, 1e308, 1.0], 7, F64.nan()))
  var tape = Tape()
  xs = tape.inputs(at)
  total = tape.sum(xs)
  expect tape.size() == size and are_same(tape.slopes(total, xs), [slope; 3])
}

// There are 2^1000 paths from the output to the input.
test "a number that's used many times is swept once" {
  found = gradient(
    (edit m, xs) => {
      var x = xs[0]
      for _ in 0..1000 { x = m.add(x, x) }
      x
    },
    [1.0],
  )

  expect found.slopes == [F64(2).powi(1000)]
}

test "an extreme link that the output doesn't use changes no slope" (a: F64, b: F64) {
  for operation in Operation.all {
    var tape = Tape()
    xs = tape.inputs([a, b])
    inner = apply(edit tape, operation, xs[0], xs[1])
    output = apply(edit tape, operation, inner, xs[1])
    before = tape.slopes(output, xs)
    _ = tape.scale(xs[0], 1e-300)
    expect tape.has_extreme_link and are_same(tape.slopes(output, xs), before)
  }
}

test "a tape has no slope with respect to a constant" {
  var tape = Tape()
  two = tape.constant(2.0)
  product = tape.mul(two, tape.input(3.0))
  expect panic_of(() => tape.slopes(product, [two])) == not_an_input
}

// Slopes with respect to numbers that aren't inputs, such as a network's layers.

// Returns a tape, with x, h and y = 3h + x, where h is an operation on x and a constant.
fn with_layer(operation: Operation, at: F64, constant: F64) -> (Tape, [Variable; 3]) {
  var tape = Tape()
  x = tape.input(at)
  h = apply(edit tape, operation, x, tape.constant(constant))
  y = tape.add(tape.scale(h, 3.0), x)
  (tape, [x, h, y])
}

test "a maximum or a minimum has a slope of its own" {
  (operation, limit) = each((Operation.max, 0.0), (:min, 5.0))
  (tape, [x, h, y]) = with_layer(operation, 2.0, limit)
  expect tape.slopes(y, [h, x]) == [3.0, 4.0]
}

test "a maximum that chooses a constant is a constant" {
  (tape, [x, h, y]) = with_layer(:max, -2.0, 0.0)
  expect tape.slopes(y, [x]) == [1.0]
  expect panic_of(() => tape.slopes(y, [h])) == not_an_input
}

test "so is a number that's scaled by a plain 0" {
  var tape = Tape()
  x = tape.input(2.0)
  h = tape.scale(x, 0.0)
  y = tape.add(h, x)
  expect tape.slopes(y, [x]) == [1.0]
  expect panic_of(() => tape.slopes(y, [h])) == not_an_input
}

// Ties are likely, and so are numbers that a step leaves as they are.
type Tied = Int where -2 <= it <= 2

test "every built-in function's result is a number of its own" (a: Tied, b: Tied) {
  var tape = Tape()
  (x, y) = (tape.input(F64(a)), tape.input(F64(b)))
  results = Operation.all.map(operation => apply(edit tape, operation, x, y)) + [
    tape.offset(x, 0.0),
    tape.scale(x, 1.0),
    tape.powi(x, 1),
    tape.sum([x]),
    tape.log_sum_exp([x]),
  ]

  // No result is made from another, and no input from a result.
  for i, h in results {
    expect tape.slopes(h, results) == List.filled_by(results.size, j => F64(Int(j == i)))
    expect tape.slopes(x, [h]) == [0.0] and tape.slopes(y, [h]) == [0.0]
  }
}
