// What `hessian` and `hessian_product` return, and what they refuse.

import autodiff { Hessian, HessianProduct, Mode, Scalar, hessian, hessian_product }
import ../bench/rosenbrock { rosenbrock }
import ./helpers { Function, are_right, expect_hessian, is_right, panic_of }

type Example = rosenbrock | steep_square | infinite_line_plus_square

Example is Function {
  fn of<M: Mode>(self, edit m: M, xs: [M.Number]) -> M.Number {
    match self {
      :rosenbrock => rosenbrock(edit m, xs)
      :steep_square => m.square(m.scale(xs[0], 1e200))
      :infinite_line_plus_square => m.add(m.scale(xs[0], F64.infinity()), m.square(xs[1]))
    }
  }
}

test "a Hessian has the value, the slopes and every second derivative" {
  found = hessian(rosenbrock, [-1.2, 1.0])
  expect is_right(found.value, 24.2) and are_right(found.slopes, [-215.6, -88.0])
  expect_hessian(Example.rosenbrock, [-1.2, 1.0], [1330.0, 480.0, 480.0, 200.0])
}

test "a product has the value, the slopes and the Hessian times the direction" {
  found = hessian_product(rosenbrock, [-1.2, 1.0], [1.0, -2.0])
  expect is_right(found.value, 24.2) and are_right(found.slopes, [-215.6, -88.0])
  expect are_right(found.product, [370.0, 80.0])
}

fn counted<M: Mode>(edit m: M, xs: [M.Number], edit runs: Int) -> M.Number {
  runs += 1
  rosenbrock(edit m, xs)
}

test "each call runs the function once" {
  var runs = 0
  _ = hessian_product((edit m, xs) => counted(edit m, xs, edit runs), [-1.2, 1.0], [1.0, -2.0])
  expect runs == 1
  _ = hessian((edit m, xs) => counted(edit m, xs, edit runs), [-1.2, 1.0])
  expect runs == 2
}

test "a direction of the wrong length is refused" {
  direction = List.filled(each(0, 1, 3), 1.0)
  expect panic_of(() => hessian_product(rosenbrock, [1.0, 2.0], direction))
    == "a direction needs one rate for each input"
}

test "a function needn't have inputs, or use them" {
  expect hessian((edit m, _) => m.constant(7.0), []) == Hessian { value: 7.0, slopes: [], rows: [] }
  expect hessian_product((edit m, _) => m.constant(7.0), [], [])
    == HessianProduct { value: 7.0, slopes: [], product: [] }
  expect hessian_product((edit m, _) => m.constant(7.0), [1.0], [1.0]).product == [0.0]
  expect hessian_product((edit _, xs) => xs[0], [1.0], [1.0]).product == [0.0]
}

test "a rate that isn't finite spoils only where its column has a term" {
  rate = each(F64.nan(), F64.infinity())
  found = hessian_product((edit m, xs) => m.mul(xs[0], xs[1]), [2.0, 3.0], [rate, 5.0])
  expect are_right(found.product, [5.0, F64.nan()])
}

test "an entry that's too large is NaN, though a product with it may fit" {
  f = Example.steep_square
  expect_hessian(f, [1e-200], [F64.nan()])
  found = hessian_product((edit m, xs) => f.of(edit m, xs), [1e-200], [1e-300])
  expect are_right(found.product, [2e100])
}

test "an input whose slope is NaN has NaN on the diagonal, even if the function is linear in it" {
  expect_hessian(Example.infinite_line_plus_square, [1.0, 3.0], [F64.nan(), 0.0, 0.0, 2.0])
}
