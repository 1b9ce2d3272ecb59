// A user's primitives, with any number of operands. The partial derivatives are small whole
// numbers, so nothing is rounded.

import autodiff { Mode, forward_jacobian, reverse_jacobian }
import ./helpers { are_same }

type Input = Size where it < 4

// An operand that has no input is a constant.
data Operand { input: Input?, partial: i8 }

fn applied<M: Mode>(edit m: M, operands: [Operand], xs: [M.Number]) -> List<M.Number> {
  partials = operands.map(operand => {
    number = if operand.input is some(i) { xs[i] } else { m.constant(9.0) }
    (number, F64(operand.partial))
  })

  [m.primitive(1.0, partials)]
}

test "an input's slope is the sum of its partials, wherever it's an operand" (operands: [Operand]) {
  at = [1.0, 2.0, 3.0, 4.0]
  expected = List.filled_by(at.size, i => {
    uses_of_input = operands.filter(operand => operand.input is some(input) and input == i)
    F64(uses_of_input.sum(operand => Int(operand.partial)))
  })

  expect forward_jacobian((edit m, xs) => applied(edit m, operands, xs), at).rows == [expected]
  expect reverse_jacobian((edit m, xs) => applied(edit m, operands, xs), at).rows == [expected]
}

fn of_all<M: Mode>(edit m: M, partials: [F64], xs: [M.Number]) -> List<M.Number> {
  [m.primitive(1.0, List.filled_by(xs.size, i => (xs[i], partials[i])))]
}

test "every operand of a wide primitive counts, and an infinite partial spoils only its own" {
  at = List.filled(each(4, 5, 9, 300), 1.0)
  partials = List.filled_by(at.size, i => F64(i + 1))
  expect forward_jacobian((edit m, xs) => of_all(edit m, partials, xs), at).rows == [partials]
  expect reverse_jacobian((edit m, xs) => of_all(edit m, partials, xs), at).rows == [partials]

  steep = partials[1..] + [F64.infinity()]
  expected = partials[1..] + [F64.nan()]
  expect are_same(forward_jacobian((edit m, xs) => of_all(edit m, steep, xs), at).rows[0], expected)
  expect are_same(reverse_jacobian((edit m, xs) => of_all(edit m, steep, xs), at).rows[0], expected)
}
