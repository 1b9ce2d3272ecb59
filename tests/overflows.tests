// A built-in step whose value is infinite, though its operands are finite, has no partials.

import autodiff { Mode, Scalar }
import ./helpers { Function, expect_hessian, expect_slopes }

const nan = F64.nan()
const infinity = F64.infinity()

type Example =
  | softmax
  | root_of_square
  | logarithm_of_product
  | bell
  | least_of_square
  | greatest_of_root
  | plus_constant_infinity
  | plus_plain_infinity
  | own_square

Example is Function {
  fn of<M: Mode>(self, edit m: M, xs: [M.Number]) -> M.Number {
    (x, y) = (xs[0], xs[1])
    match self {
      :softmax => m.div(m.exp(x), m.add(m.exp(x), m.exp(y)))
      :root_of_square => m.add(m.sqrt(m.square(x)), m.square(y))
      :logarithm_of_product => m.ln(m.mul(x, y))
      :bell => m.exp(m.neg(m.square(x)))
      :least_of_square => m.min(m.square(x), y)
      :greatest_of_root => m.max(m.sqrt(x), y)
      :plus_constant_infinity => m.add(m.add(x, m.constant(infinity)), m.square(y))
      :plus_plain_infinity => m.add(m.offset(x, infinity), m.square(y))
      :own_square =>
        m.curved_primitive(x.value() * x.value(), [(x, 2.0 * x.value())], [(0, 0, 2.0)])
    }
  }
}

test "a quotient whose divisor has overflowed doesn't look flat" {
  f = Example.softmax
  expect_slopes(f, [709.0, 709.0], 0.5, [0.25, -0.25])
  expect_slopes(f, [709.5, 709.5], 0.0, [nan, nan])
  expect_hessian((edit m, xs) => f.of(edit m, xs), [709.5, 709.5], [nan; 4])
}

test "an overflow spoils just the derivatives that come through it" {
  f = Example.root_of_square
  expect_slopes(f, [1e160, 3.0], infinity, [nan, 6.0])
  expect_hessian((edit m, xs) => f.of(edit m, xs), [1e160, 3.0], [nan, 0.0, 0.0, 2.0])
}

test "an overflow has no slope, even where 0 would have been right" {
  expect_slopes(Example.logarithm_of_product, [1e200, 1e200], infinity, [nan, nan])
  expect_slopes(Example.bell, [1e160, 3.0], 0.0, [nan, 0.0])
}

test "an overflow that min passes over is unused work, like a root that max does" {
  expect_slopes(Example.least_of_square, [1e160, 3.0], 3.0, [0.0, 1.0])
  expect_slopes(Example.greatest_of_root, [0.0, 3.0], 3.0, [0.0, 1.0])
}

test "adding an infinity isn't an overflow" {
  f = each(Example.plus_constant_infinity, :plus_plain_infinity)
  expect_slopes(f, [1.0, 3.0], infinity, [1.0, 6.0])
  expect_hessian((edit m, xs) => f.of(edit m, xs), [1.0, 3.0], [0.0, 0.0, 0.0, 2.0])
}

test "a user's primitive keeps its partials when its value overflows" {
  f = Example.own_square
  expect_slopes(f, [1e160, 3.0], infinity, [2e160, 0.0])
  expect_hessian((edit m, xs) => f.of(edit m, xs), [1e160, 3.0], [2.0, 0.0, 0.0, 0.0])
}
