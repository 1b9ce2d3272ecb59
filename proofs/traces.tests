// The claims about traces only cover calls that return, so this checks that valid traces do.

import ./proved { derivative_slope, forward_jacobian_rows, gradient_slopes, reverse_jacobian_rows }

type Small = Int where -3 <= it <= 3
type Operands = List<(u8, Small)> where it.size <= 6
type Calls = List<Operands> where it.size <= 10

// The numbers stay whole, and under 18¹⁰, so nothing is rounded.
test "each call gives a trace's exact slopes, with any number of operands" (calls: Calls) {
  var trace = List<Call>(), rows: List<List<F64>> = [[1.0, 0.0], [0.0, 1.0]]
  for operands in calls {
    partials = operands.map(((pick, partial)) => (Size(Int(pick) % rows.size), F64(partial)))
    trace.push(if partials.is_empty() { :constant(1.0) } else { :primitive(1.0, partials) })
    rows.push(
      List.filled_by(2, input => partials.sum(((at, partial)) => partial * rows[at][input]))
    )
  }

  expect forward_jacobian_rows(trace, [1.0, 2.0]) == rows
  expect reverse_jacobian_rows(trace, [1.0, 2.0]) == rows
  expect gradient_slopes(trace, [1.0, 2.0], rows.size - 1) == rows[rows.size - 1]

  // With one input, the second number has to be a call.
  expect derivative_slope([Call.constant(2.0)].list() + trace, 1.0, rows.size - 1)
    == rows[rows.size - 1][0]
}
