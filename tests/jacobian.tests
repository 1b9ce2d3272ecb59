// What the two Jacobians return, and the changing functions that forward mode refuses.

import autodiff { Jacobian, Mode, forward_jacobian, reverse_jacobian }
import ./helpers { are_same, panic_of }

// Its outputs include a repeat, an input and a constant.
fn mixed<M: Mode>(edit m: M, inputs: [M.Number]) -> List<M.Number> {
  (x, y, z) = (inputs[0], inputs[1], inputs[2])
  product = m.mul(x, y)
  [product, m.div(product, z), product, y, m.constant(9.0)]
}

test "both modes give a row for each output and a column for each input" {
  expected = Jacobian {
    values: [6.0, 1.5, 6.0, 3.0, 9.0],
    rows: [[3.0, 2.0, 0.0], [0.75, 0.5, -0.375], [3.0, 2.0, 0.0], [0.0, 1.0, 0.0], [0.0, 0.0, 0.0]],
  }

  expect forward_jacobian(mixed, [2.0, 3.0, 4.0]) == expected
  expect reverse_jacobian(mixed, [2.0, 3.0, 4.0]) == expected
}

test "a function with no inputs still has its values" {
  expected = Jacobian { values: [9.0], rows: [[]] }
  expect forward_jacobian((edit m, _) => [m.constant(9.0)], []) == expected
  expect reverse_jacobian((edit m, _) => [m.constant(9.0)], []) == expected
}

test "a function with no outputs has no rows" {
  expected = Jacobian { values: [], rows: [] }
  expect forward_jacobian((edit _, _) => [], [1.0, 2.0]) == expected
  expect reverse_jacobian((edit _, _) => [], [1.0, 2.0]) == expected
}

fn counted<M: Mode>(edit m: M, inputs: [M.Number], edit calls: Int) -> List<M.Number> {
  calls += 1
  mixed(edit m, inputs)
}

test "forward mode calls the function once for each input, and reverse mode once in all" {
  var forward_calls = 0, reverse_calls = 0
  _ = forward_jacobian((edit m, xs) => counted(edit m, xs, edit forward_calls), [2.0, 3.0, 4.0])
  _ = reverse_jacobian((edit m, xs) => counted(edit m, xs, edit reverse_calls), [2.0, 3.0, 4.0])
  expect forward_calls == 3 and reverse_calls == 1
}

test "forward mode refuses a function whose number of outputs changes" {
  first_size = each(0, 2)
  message = panic_of(() => {
    var size = first_size
    forward_jacobian((edit _, xs) => copy xs[..replace(edit size, 1)], [1.0, 2.0])
  })

  expect message == "the function's number of outputs changed between calls"
}

// (x + y) k, where k is 1 in the first run and grows by 1 in each.
fn growing<M: Mode>(edit m: M, xs: [M.Number], edit k: F64) -> List<M.Number> {
  k += 1.0
  [m.scale(m.add(xs[0], xs[1]), k)]
}

const values_changed = "the function's values changed between runs"

test "forward mode refuses a function that changes between runs, and reverse mode serves it" {
  expect values_changed == panic_of(() => {
    var k = 0.0
    forward_jacobian((edit m, xs) => growing(edit m, xs, edit k), [2.0, 5.0])
  })

  var k = 0.0
  expect reverse_jacobian((edit m, xs) => growing(edit m, xs, edit k), [2.0, 5.0])
    == Jacobian { values: [7.0], rows: [[1.0, 1.0]] }
}

test "forward mode refuses a change in only its last run and its last output" {
  expect values_changed == panic_of(() => {
    var runs = 0
    forward_jacobian(
      (edit m, xs) => {
        runs += 1
        [xs[0], m.offset(m.add(xs[1], xs[2]), if runs == 3 { 1.0 } else { 0.0 })]
      },
      [1.0, 2.0, 3.0],
    )
  })
}

test "it misses a change that leaves the values the same, as README.md warns" {
  var k = 0.0
  expect forward_jacobian((edit m, xs) => growing(edit m, xs, edit k), [0.0, 0.0]).rows
    == [[1.0, 2.0]]
}

test "a value that's NaN in every run hasn't changed" {
  found = forward_jacobian((edit m, xs) => [m.ln(xs[0]), m.mul(xs[0], xs[1])], [-1.0, 3.0])
  expect are_same(found.values, [F64.nan(), -3.0])
  expect are_same(found.rows[0], [F64.nan(), 0.0]) and found.rows[1] == [3.0, -1.0]
}

// The values in a group are the same. Some groups are as near to each other as floats can be.
const value_groups: List<List<F64>> = [
  [0.0, -0.0],
  [F64.nan(), -F64.nan(), F64.from_bits(F64.nan().bits() + 1)],
  [5e-324],
  [1.0],
  [1.0 + F64.epsilon()],
  [F64.infinity()],
  [-F64.infinity()],
]

type Few = Size where 1 <= it <= 4

test "a forward Jacobian is refused just when some run gives another value" (
  runs: Few,
  outputs: Few,
  odd_run: Size,
  odd_output: Size,
  is_constant: Bool,
) {
  for usual_group, usual_values in value_groups {
    for odd_group, odd_values in value_groups {
      for odd in odd_values {
        var values = List.filled(runs, List.filled(outputs, usual_values[0]))
        values[odd_run % runs][odd_output % outputs] = odd
        message = panic_of(() => jacobian_of_runs(values, is_constant))
        is_changed = runs > 1 and odd_group != usual_group
        expect if is_changed { message == values_changed } else { message is none }
      }
    }
  }
}

// Each run's outputs have the next list of values.
fn jacobian_of_runs(values: [List<F64>], is_constant: Bool) -> Jacobian {
  var runs = 0
  forward_jacobian((edit m, xs) => {
    runs += 1
    values[runs - 1].map(value => {
      if is_constant { m.constant(value) } else { m.primitive(value, [(xs[0], 1.0)]) }
    })
  }, List.filled(values.size, 1.0))
}
