// Second derivatives, for functions that return one number.

part of autodiff

// `rows[i][j]` is the second derivative with respect to inputs i and j.
pub data Hessian { value: F64, slopes: List<F64>, rows: List<List<F64>> }

// Calls f once, and then takes about as long as `hessian_product` for each input.
pub fn hessian<E>(f: fn(edit CurvedTape, [Variable]) -> Variable fails E, at: [F64]) -> Hessian
    fails E {
  claim if succeeds {
    result.slopes.size == at.size and result.rows.size == at.size
  }

  claim if succeeds { is_symmetric(result.rows, at.size) }
  claim if succeeds { are_reportable(result.rows, result.slopes) }
  claim if succeeds { CurvedTape.slope_rates.calls.size == at.size }

  run = recorded(f, at)
  Hessian { value: run.value, slopes: run.slopes, rows: run.rows() }
}

// These are about the first rows of a square matrix, or all of them.

spec fn is_symmetric(rows: [List<F64>], size: Int) -> Bool {
  rows.size <= size and (every row in rows { row.size == size }) and every i in 0..rows.size {
    every j in 0..i { identical(rows[i][j], rows[j][i]) }
  }
}

// No entry is infinite, and an input whose slope is NaN has NaN on the diagonal.
spec fn are_reportable(rows: [List<F64>], slopes: [F64]) -> Bool {
  every i, row in rows {
    i < row.size
      and i < slopes.size
      and (every entry in row { is_reportable(entry) })
      and (row[i].is_nan() or not slopes[i].is_nan())
  }
}

// `product[i]` is row i of the Hessian times the direction.
pub data HessianProduct { value: F64, slopes: List<F64>, product: List<F64> }

// Multiplies the Hessian by a direction, which has a rate for each input, without forming the
// matrix. It calls f once. An input whose rate is 0 is held still.
pub fn hessian_product<E>(
  f: fn(edit CurvedTape, [Variable]) -> Variable fails E,
  at: [F64],
  direction: [F64],
) -> HessianProduct fails E {
  claim direction.size == at.size
  claim if succeeds {
    result.slopes.size == at.size and result.product.size == at.size
  }

  claim if succeeds {
    every entry in result.product { is_reportable(entry) }
  }

  claim if succeeds { CurvedTape.slope_rates.calls.size == 1 }

  if direction.size != at.size { panic("a direction needs one rate for each input") }
  run = recorded(f, at)

  // This never panics, as `recorded` claims. But the prover won't use a claim to meet what
  // `product` requires here, since users make instances of this function that it hasn't seen.
  if run.slopes.size != at.size { panic("a run has a slope for each input") }
  HessianProduct { value: run.value, slopes: run.slopes, product: run.product(direction) }
}

// One run of a function, with all that doesn't depend on a direction.
type Recording { curved: CurvedTape, value: F64, slopes: List<F64>, adjoints: List<Wide?> }
  claim @slopes.size <= @curved.tape.size() and @adjoints.size == @curved.tape.size()

fn recorded<E>(f: fn(edit CurvedTape, [Variable]) -> Variable fails E, at: [F64]) -> Recording
    fails E {
  claim if succeeds { result.slopes.size == at.size }

  with_mark_at(at, mark => {
    var tape = Tape.marked(mark_for_curvature(mark))
    inputs = tape.inputs(at)
    var curved = CurvedTape { tape, links: [], bends: [] }
    output = f(edit curved, inputs)
    (slopes, adjoints) = (curved.tape.slopes(output, inputs), curved.adjoints(output))
    Recording { curved, value: output.value(), slopes, adjoints }
  })
}

fn Recording.rows(self) -> List<List<F64>> {
  claim result.size == @slopes.size and is_symmetric(result, @slopes.size)
  claim are_reportable(result, @slopes)
  claim CurvedTape.slope_rates.calls.size == @slopes.size

  var rows = List<List<F64>>()
  for i in 0..@slopes.size {
    invariant rows.size == i and is_symmetric(rows, @slopes.size) and are_reportable(rows, @slopes)

    var row = @product(List.filled_by(@slopes.size, j => if j == i { 1.0 } else { 0.0 }))

    // An entry and its mirror image may round differently, so the earlier one is used for both.
    for j, earlier in rows { row[j] = earlier[i] }
    rows.push(row)
  }

  rows
}

fn Recording.product(self, direction: [F64]) -> List<F64> {
  require direction.size == @slopes.size

  claim result.size == direction.size and every entry in result { is_reportable(entry) }
  claim every i, rate in direction { result[i].is_nan() or rate == 0.0 or not @slopes[i].is_nan() }

  var product = @curved.slope_rates(@adjoints, direction)

  // A missing slope has no rate of change, even if every step that it came through is linear.
  for input, rate in direction {
    if rate != 0.0 and @slopes[input].is_nan() { product[input] = F64.nan() }
  }

  product
}
