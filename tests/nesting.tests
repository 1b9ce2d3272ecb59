// Calls that are made inside the function that another call is differentiating. What they refuse is
// in marks.tests.

import autodiff { Dual, Forward, Mode, Scalar, derivative, gradient, hessian }
import parallel
import ./helpers { panic_of }

// Doubles x, by a primitive that takes its partial derivative from a further call.
fn doubled(edit m: Forward, x: Dual, inner_calls: Size) -> Dual {
  if inner_calls == 0 { return m.scale(x, 2.0) }
  inner = derivative((edit n, y) => doubled(edit n, y, inner_calls - 1), x.value())
  m.primitive(inner.value, [(x, inner.slope)])
}

fn slope_through(inner_calls: Size) -> F64 {
  derivative((edit m, x) => doubled(edit m, x, inner_calls), 1.0).slope
}

test "a call can have a hundred inside it, and a panic leaves none of them active" {
  expect panic_of(() => slope_through(101)) == "derivatives are nested more than 100 deep"
  expect slope_through(100) == 2.0
}

const slope_at_build_time = slope_through(2)

test "calls work in a constant, and side by side on several threads" {
  expect slope_at_build_time == 2.0
  expect parallel.filled_by(1000, i => slope_through(i % 4)) == List.filled(1000, 2.0)
}

fn curvature_at(x: F64) -> F64 { hessian((edit m, xs) => m.powi(xs[0], 3), [x]).rows[0][0] }

test "a Hessian works inside a gradient, and beside other Hessians" {
  found = gradient((edit m, xs) => m.scale(xs[0], curvature_at(xs[0].value())), [2.0])
  expect found.slopes == [12.0]
  expect parallel.filled_by(1000, i => curvature_at(F64(i)))
    == List.filled_by(1000, i => F64(6 * i))
}

fn too_deep(edit calls: Int) -> Dual {
  calls += 1
  fail TooDeep {}
}

test "a function's own TooDeep reaches the caller, and it isn't called again" {
  var calls = 0
  expect derivative((edit _, _) => too_deep(edit calls), 1.0) fails TooDeep {}
  expect derivative(
    (edit m, _) => m.constant(derivative((edit _, _) => too_deep(edit calls), 1.0).slope),
    1.0,
  ) fails TooDeep {}
  expect calls == 2
}
