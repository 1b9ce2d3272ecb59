// A tape's slopes with respect to numbers that aren't inputs, such as a network's layers.

import autodiff { Mode, Tape, Variable }
import ./helpers { panic_of }
import ./operations { Operation, apply }

// Returns a tape, with x, h and y = 3h + x, where h is an operation on x and a constant.
fn recorded(operation: Operation, at: F64, constant: F64) -> (Tape, [Variable; 3]) {
  var tape = Tape()
  x = tape.input(at)
  h = apply(edit tape, operation, x, tape.constant(constant))
  y = tape.add(tape.scale(h, 3.0), x)
  (tape, [x, h, y])
}

test "a maximum or a minimum has a slope of its own" {
  (operation, limit) = each((Operation.max, 0.0), (:min, 5.0))
  (tape, [x, h, y]) = recorded(operation, 2.0, limit)
  expect tape.slopes(y, [h, x]) == [3.0, 4.0]
}

test "a maximum that chooses a constant is a constant" {
  (tape, [x, h, y]) = recorded(:max, -2.0, 0.0)
  expect tape.slopes(y, [x]) == [1.0]
  expect panic_of(() => tape.slopes(y, [h]))
    == "a slope is with respect to an input, not a constant"
}
