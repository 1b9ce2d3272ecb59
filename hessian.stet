// Second derivatives, for functions that return one number.

part of autodiff

// `rows[i][j]` is the second derivative with respect to inputs i and j.
pub data Hessian { value: F64, slopes: List<F64>, rows: List<List<F64>> }

// Calls f once, and then takes about as long as `hessian_product` for each input.
pub fn hessian<E>(f: fn(edit CurvedTape, [Variable]) -> Variable fails E, at: [F64]) -> Hessian
    fails E {
  run = recorded(f, at)
  var rows = List<List<F64>>()
  for i in 0..at.size {
    var row = run.product(List.filled_by(at.size, j => if j == i { 1.0 } else { 0.0 }))

    // An entry and its mirror image may be rounded differently, so the earlier one is used for
    // both.
    for j, earlier in rows { row[j] = earlier[i] }
    rows.push(row)
  }

  Hessian { value: run.value, slopes: run.slopes, rows }
}

// `product[i]` is row i of the Hessian times the direction.
pub data HessianProduct { value: F64, slopes: List<F64>, product: List<F64> }

// Multiplies the Hessian by a direction, which has a rate for each input, without forming the
// matrix. It calls f once. An input whose rate is 0 is held still.
pub fn hessian_product<E>(
  f: fn(edit CurvedTape, [Variable]) -> Variable fails E,
  at: [F64],
  direction: [F64],
) -> HessianProduct fails E {
  if direction.size != at.size { panic("a direction needs one rate for each input") }
  run = recorded(f, at)
  HessianProduct { value: run.value, slopes: run.slopes, product: run.product(direction) }
}

// One run of a function, with all that doesn't depend on a direction.
type Recording { curved: CurvedTape, value: F64, slopes: List<F64>, adjoints: List<Wide?> }

fn recorded<E>(f: fn(edit CurvedTape, [Variable]) -> Variable fails E, at: [F64]) -> Recording
    fails E {
  with_mark_at(at, mark => {
    var tape = Tape.marked(mark_for_curvature(mark))
    inputs = tape.inputs(at)
    var curved = CurvedTape { tape, links: [], bends: [] }
    output = f(edit curved, inputs)
    (slopes, adjoints) = (curved.tape.slopes(output, inputs), curved.adjoints(output))
    Recording { curved, value: output.value(), slopes, adjoints }
  })
}

fn Recording.product(self, direction: [F64]) -> List<F64> {
  var product = @curved.slope_rates(@adjoints, direction)

  // A missing slope has no rate of change, even if every step that it came through is linear.
  for input, rate in direction {
    if rate != 0.0 and @slopes[input].is_nan() { product[input] = F64.nan() }
  }

  product
}
