// A user's primitives, with and without second partials.

import autodiff {
  Mode, Scalar, derivative, evaluate, forward_jacobian, gradient, hessian, hessian_product,
  reverse_jacobian,
}
import ./helpers { Function, are_right, expect_hessian, expect_slopes, panic_of }

const nan = F64.nan()

type Pairs = [(Int, Int, F64)]

// u v, by a primitive that may give its second partials.
fn product<M: Mode>(edit m: M, u: M.Number, v: M.Number, second_partials: Pairs?) -> M.Number {
  (value, partials) = (u.value() * v.value(), [(u, v.value()), (v, u.value())])
  pairs = second_partials else return m.primitive(value, partials)
  m.curved_primitive(value, partials, pairs)
}

// p(x, x) + xy + y²
data Quadratic { pairs: Pairs? }

Quadratic is Function {
  fn of<M: Mode>(self, edit m: M, xs: [M.Number]) -> M.Number {
    m.sum([product(edit m, xs[0], xs[0], @pairs), m.mul(xs[0], xs[1]), m.square(xs[1])])
  }
}

test "a primitive's unknown second partials spoil just the entries that need them" {
  (f, at) = (Quadratic { pairs: none }, [4.0, 3.0])
  found = hessian((edit m, xs) => f.of(edit m, xs), at)
  expect found.value == 37.0 and found.slopes == [11.0, 10.0]
  expect_hessian(f, at, [nan, 1.0, 1.0, 2.0])
  along_both = hessian_product((edit m, xs) => f.of(edit m, xs), at, [1.0, 1.0])
  expect are_right(along_both.product, [nan, 3.0])
}

test "a primitive gives a pair in either order, and one number can be both of its operands" {
  pairs = [each((0, 1, 1.0), (1, 0, 1.0))]
  expect_hessian(Quadratic { pairs }, [4.0, 3.0], [2.0, 1.0, 1.0, 2.0])
}

test "the other calls ignore a primitive's second partials, even wrong ones" {
  pairs: List<(Int, Int, F64)> = each([(0, 1, 1.0)], [(0, 1, nan), (1, 0, 1.0)], [(-1, 2, 1.0)])
  (f, at) = (Quadratic { pairs }, [4.0, 3.0])
  expect evaluate((edit m, xs) => f.of(edit m, xs), at) == 37.0
  expect derivative((edit m, x) => f.of(edit m, [x, m.constant(3.0)]), 4.0).slope == 11.0
  expect gradient((edit m, xs) => f.of(edit m, xs), at).slopes == [11.0, 10.0]
  expect forward_jacobian((edit m, xs) => [f.of(edit m, xs)], at).rows == [[11.0, 10.0]]
  expect reverse_jacobian((edit m, xs) => [f.of(edit m, xs)], at).rows == [[11.0, 10.0]]
}

// The primitive's result isn't used, and its operands may be constants.
fn with_unused<M: Mode>(edit m: M, x: M.Number, is_constant: Bool, pairs: Pairs) -> M.Number {
  operand = if is_constant { m.constant(2.0) } else { x }
  _ = product(edit m, operand, operand, pairs)
  x
}

test "naming a pair twice, or an operand that isn't there, is refused" {
  twice = "a primitive gives a pair of its operands twice"
  lacking = "a second partial names an operand that its primitive lacks"
  (first, second, refusal) = each(
    ((0, 1, 1.0), (0, 1, 1.0), twice),
    ((0, 1, 1.0), (1, 0, 1.0), twice),
    ((1, 1, 0.0), (1, 1, 0.0), twice),
    ((0, 1, 1.0), (2, 0, 1.0), lacking),
    ((0, 1, 1.0), (0, 2, 1.0), lacking),
    ((-1, 1, 1.0), (0, 1, 1.0), lacking),
    ((1, -1, 1.0), (0, 1, 1.0), lacking),
  )

  (pairs, is_constant, at) = ([first, (0, 0, 0.0), second], each(false, true), [each(1.0, nan)])
  expect refusal
    == panic_of(() => hessian((edit m, xs) => with_unused(edit m, xs[0], is_constant, pairs), at))
  expect refusal == panic_of(() => {
    hessian_product((edit m, xs) => with_unused(edit m, xs[0], is_constant, pairs), at, [0.0])
  })
}

// A primitive whose first operand has no slope, so any term that it's in is NaN.
data BesideMissingSlope { pairs: Pairs }

BesideMissingSlope is Function {
  fn of<M: Mode>(self, edit m: M, xs: [M.Number]) -> M.Number {
    m.curved_primitive(1.0, [(m.scale(xs[0], nan), 1.0), (xs[1], 1.0)], @pairs)
  }
}

test "a pair that's left out has no term, but one that's 0 has" {
  pairs: List<(Int, Int, F64)> = each([], [(0, 1, 0.0)])
  mixed = if pairs.is_empty() { 0.0 } else { nan }
  expect_hessian(BesideMissingSlope { pairs }, [1.0, 1.0], [nan, mixed, mixed, 0.0])
}

// A primitive that has a bad number for its inputs' mixed partial, and for all of a constant's.
data WithBadPartials { bad: F64 }

WithBadPartials is Function {
  fn of<M: Mode>(self, edit m: M, xs: [M.Number]) -> M.Number {
    m.curved_primitive(
      1.0,
      [(xs[0], 1.0), (xs[1], 1.0), (m.constant(1.0), @bad)],
      [(0, 0, 5.0), (0, 1, @bad), (2, 0, @bad), (2, 2, @bad)],
    )
  }
}

test "a second partial that isn't finite spoils only its own entry, and a constant's none" {
  f = WithBadPartials { bad: each(nan, F64.infinity()) }
  expect_hessian(f, [1.0, 1.0], [5.0, nan, nan, 0.0])
}
