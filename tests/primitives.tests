// A user's primitives: first their slopes, and then their second partials.

import autodiff {
  Derivative, Gradient, Mode, Scalar, derivative, evaluate, forward_jacobian, gradient, hessian,
  hessian_product, reverse_jacobian,
}
import ./helpers { Function, are_right, are_same, expect_hessian, panic_of }

const nan = F64.nan()

// A user's primitive with three operands: the point that's a fraction t of the way from a to b.
fn blend<M: Mode>(edit m: M, a: M.Number, b: M.Number, t: M.Number) -> M.Number {
  gap = b.value() - a.value()
  m.primitive(a.value() + t.value() * gap, [(a, 1.0 - t.value()), (b, t.value()), (t, gap)])
}

test "forward mode differentiates through a user's primitive" {
  // x + x (x² - x)
  found = derivative((edit m, x) => blend(edit m, x, m.square(x), x), 3.0)
  expect found == Derivative { value: 21.0, slope: 22.0 }
}

test "reverse mode differentiates through a user's primitive" {
  found = gradient((edit m, xs) => blend(edit m, xs[0], xs[1], xs[2]), [2.0, 10.0, 0.25])
  expect found == Gradient { value: 4.0, slopes: [0.75, 0.25, 8.0] }
}

fn undefined<M: Mode>(edit m: M, x: M.Number) -> M.Number { m.primitive(nan, [(x, 1.0)]) }

test "a user's primitive has no slope where its value is NaN" {
  expect derivative(undefined, 1.0).slope.is_nan()
  expect gradient((edit m, xs) => undefined(edit m, xs[0]), [1.0]).slopes[0].is_nan()
}

type Input = Size where it < 4

// An operand that has no input is a constant. Its partial is whole, so nothing is rounded.
data Operand { input: Input?, partial: i8 }

fn applied<M: Mode>(edit m: M, operands: [Operand], xs: [M.Number]) -> List<M.Number> {
  partials = operands.map(operand => {
    number = if operand.input is some(i) { xs[i] } else { m.constant(9.0) }
    (number, F64(operand.partial))
  })

  [m.primitive(1.0, partials)]
}

test "an input's slope is the sum of its partials, wherever it's an operand" (operands: [Operand]) {
  at = [1.0, 2.0, 3.0, 4.0]
  expected = List.filled_by(at.size, i => {
    uses_of_input = operands.filter(operand => operand.input is some(input) and input == i)
    F64(uses_of_input.sum(operand => Int(operand.partial)))
  })

  expect forward_jacobian((edit m, xs) => applied(edit m, operands, xs), at).rows == [expected]
  expect reverse_jacobian((edit m, xs) => applied(edit m, operands, xs), at).rows == [expected]
}

fn of_all<M: Mode>(edit m: M, partials: [F64], xs: [M.Number]) -> List<M.Number> {
  [m.primitive(1.0, List.filled_by(xs.size, i => (xs[i], partials[i])))]
}

test "every operand of a wide primitive counts, and an infinite partial spoils only its own" {
  at = List.filled(each(4, 5, 9, 300), 1.0)
  partials = List.filled_by(at.size, i => F64(i + 1))
  expect forward_jacobian((edit m, xs) => of_all(edit m, partials, xs), at).rows == [partials]
  expect reverse_jacobian((edit m, xs) => of_all(edit m, partials, xs), at).rows == [partials]

  steep = partials[1..] + [F64.infinity()]
  expected = partials[1..] + [F64.nan()]
  expect are_same(forward_jacobian((edit m, xs) => of_all(edit m, steep, xs), at).rows[0], expected)
  expect are_same(reverse_jacobian((edit m, xs) => of_all(edit m, steep, xs), at).rows[0], expected)
}

// Second partials.

type Pairs = [(Int, Int, F64)]

// u v, by a primitive that may give its second partials.
fn product<M: Mode>(edit m: M, u: M.Number, v: M.Number, second_partials: Pairs?) -> M.Number {
  (value, partials) = (u.value() * v.value(), [(u, v.value()), (v, u.value())])
  pairs = second_partials else return m.primitive(value, partials)
  m.curved_primitive(value, partials, pairs)
}

// p(x, x) + xy + y²
data Quadratic { pairs: Pairs? }

Quadratic is Function {
  fn of<M: Mode>(self, edit m: M, xs: [M.Number]) -> M.Number {
    m.sum([product(edit m, xs[0], xs[0], @pairs), m.mul(xs[0], xs[1]), m.square(xs[1])])
  }
}

test "a primitive's unknown second partials spoil just the entries that need them" {
  (f, at) = (Quadratic { pairs: none }, [4.0, 3.0])
  found = hessian((edit m, xs) => f.of(edit m, xs), at)
  expect found.value == 37.0 and found.slopes == [11.0, 10.0]
  expect_hessian(f, at, [nan, 1.0, 1.0, 2.0])
  along_both = hessian_product((edit m, xs) => f.of(edit m, xs), at, [1.0, 1.0])
  expect are_right(along_both.product, [nan, 3.0])
}

test "a primitive gives a pair in either order, and one number can be both of its operands" {
  pairs = [each((0, 1, 1.0), (1, 0, 1.0))]
  expect_hessian(Quadratic { pairs }, [4.0, 3.0], [2.0, 1.0, 1.0, 2.0])
}

test "the other calls ignore a primitive's second partials, even wrong ones" {
  pairs: List<(Int, Int, F64)> = each([(0, 1, 1.0)], [(0, 1, nan), (1, 0, 1.0)], [(-1, 2, 1.0)])
  (f, at) = (Quadratic { pairs }, [4.0, 3.0])
  expect evaluate((edit m, xs) => f.of(edit m, xs), at) == 37.0
  expect derivative((edit m, x) => f.of(edit m, [x, m.constant(3.0)]), 4.0).slope == 11.0
  expect gradient((edit m, xs) => f.of(edit m, xs), at).slopes == [11.0, 10.0]
  expect forward_jacobian((edit m, xs) => [f.of(edit m, xs)], at).rows == [[11.0, 10.0]]
  expect reverse_jacobian((edit m, xs) => [f.of(edit m, xs)], at).rows == [[11.0, 10.0]]
}

// The primitive's result isn't used, and its operands may be constants.
fn with_unused<M: Mode>(edit m: M, x: M.Number, is_constant: Bool, pairs: Pairs) -> M.Number {
  operand = if is_constant { m.constant(2.0) } else { x }
  _ = product(edit m, operand, operand, pairs)
  x
}

test "naming a pair twice, or an operand that isn't there, is refused" {
  twice = "a primitive gives a pair of its operands twice"
  lacking = "a second partial names an operand that its primitive lacks"
  (first, second, refusal) = each(
    ((0, 1, 1.0), (0, 1, 1.0), twice),
    ((0, 1, 1.0), (1, 0, 1.0), twice),
    ((1, 1, 0.0), (1, 1, 0.0), twice),
    ((0, 1, 1.0), (2, 0, 1.0), lacking),
    ((0, 1, 1.0), (0, 2, 1.0), lacking),
    ((-1, 1, 1.0), (0, 1, 1.0), lacking),
    ((1, -1, 1.0), (0, 1, 1.0), lacking),
  )

  (pairs, is_constant, at) = ([first, (0, 0, 0.0), second], each(false, true), [each(1.0, nan)])
  expect refusal
    == panic_of(() => hessian((edit m, xs) => with_unused(edit m, xs[0], is_constant, pairs), at))
  expect refusal == panic_of(() => {
    hessian_product((edit m, xs) => with_unused(edit m, xs[0], is_constant, pairs), at, [0.0])
  })
}

// A primitive whose first operand has no slope, so any term that it's in is NaN.
data BesideMissingSlope { pairs: Pairs }

BesideMissingSlope is Function {
  fn of<M: Mode>(self, edit m: M, xs: [M.Number]) -> M.Number {
    m.curved_primitive(1.0, [(m.scale(xs[0], nan), 1.0), (xs[1], 1.0)], @pairs)
  }
}

test "a pair that's left out has no term, but one that's 0 has" {
  pairs: List<(Int, Int, F64)> = each([], [(0, 1, 0.0)])
  mixed = if pairs.is_empty() { 0.0 } else { nan }
  expect_hessian(BesideMissingSlope { pairs }, [1.0, 1.0], [nan, mixed, mixed, 0.0])
}

// A primitive that has a bad number for its inputs' mixed partial, and for all of a constant's.
data WithBadPartials { bad: F64 }

WithBadPartials is Function {
  fn of<M: Mode>(self, edit m: M, xs: [M.Number]) -> M.Number {
    m.curved_primitive(
      1.0,
      [(xs[0], 1.0), (xs[1], 1.0), (m.constant(1.0), @bad)],
      [(0, 0, 5.0), (0, 1, @bad), (2, 0, @bad), (2, 2, @bad)],
    )
  }
}

test "a second partial that isn't finite spoils only its own entry, and a constant's none" {
  f = WithBadPartials { bad: each(nan, F64.infinity()) }
  expect_hessian(f, [1.0, 1.0], [5.0, nan, nan, 0.0])
}
