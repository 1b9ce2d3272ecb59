// Jacobians, for functions that return several numbers.

part of autodiff

// `rows[i][j]` is the partial derivative of output i with respect to input j.
pub data Jacobian { values: List<F64>, rows: List<List<F64>> }

// Calls f once for each input, so it suits a function with few inputs. f has to compute the same
// thing each time, and this panics if its values change.
pub fn forward_jacobian<E>(f: fn(edit Forward, [Dual]) -> List<Dual> fails E, at: [F64]) -> Jacobian
    fails E {
  with_mark_at(at, mark => {
    // The first column's call also gives the values, so it's made even if there are no inputs.
    var outputs = call_moving_only(f, at, 0, mark)
    values = outputs.map(output => output.value())
    var rows = outputs.map(_ => List.filled(at.size, 0.0))

    for column in 0..at.size {
      invariant if column == 0 { identical(outputs, call_moving_only(f, at, 0, mark)) }

      // The rows have their full length from the start, and the columns so far are filled in.
      invariant every row in rows { row.size == at.size }
      invariant every j in 0..column { is_column(rows, j, call_moving_only(f, at, j, mark)) }

      if column > 0 { outputs = call_moving_only(f, at, column, mark) }
      if outputs.size != rows.size {
        panic("the function's number of outputs changed between calls")
      }

      for row, output in outputs {
        rows[row][column] = output.slope_in(mark_of_column(mark, column))
      }

      // The columns would be the slopes of different functions.
      if not has_values(outputs, values) { panic("the function's values changed between runs") }
    }

    Jacobian { values, rows }
  })
}

// Any two NaNs count as the same, and so do 0 and -0.
fn has_values(outputs: [Dual], values: [F64]) -> Bool {
  require outputs.size == values.size

  every i, output in outputs {
    output.value() == values[i] or (output.value().is_nan() and values[i].is_nan())
  }
}

spec fn is_column(rows: [List<F64>], column: Int, outputs: [Dual]) -> Bool {
  rows.size == outputs.size and every i, row in rows {
    0 <= column < row.size and identical(row[column], chain_rule.reported(outputs[i].raw_rate()))
  }
}

// Returns the outputs for one column of a Jacobian.
fn call_moving_only<E>(
  f: fn(edit Forward, [Dual]) -> List<Dual> fails E,
  at: [F64],
  column: Size,
  call: Mark,
) -> List<Dual> fails E {
  var forward = Forward {}
  mark = mark_of_column(call, column)
  var inputs = at.map(value => Dual.held(value, mark))
  if column < at.size { inputs[column] = Dual.moving(at[column], 1.0, mark) }
  f(edit forward, inputs)
}

// Calls f once, and sweeps its tape once for each output, so it suits a function with few outputs.
pub fn reverse_jacobian<E>(
  f: fn(edit Tape, [Variable]) -> List<Variable> fails E,
  at: [F64],
) -> Jacobian fails E {
  with_mark_at(at, mark => {
    var tape = Tape.marked(mark)
    inputs = tape.inputs(at)
    outputs = f(edit tape, inputs)
    Jacobian {
      values: outputs.map(output => output.value()),
      rows: outputs.map(output => tape.slopes(output, inputs)),
    }
  })
}
