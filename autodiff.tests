// The basic use of each mode. The other tests are filed by subject, in tests/. Those that look
// inside the package have to be beside its code, as marks.tests, reverse.tests and wide.tests are.

// (x² + 3) / y - 2xy
fn rational<M: Mode>(edit m: M, inputs: [M.Number]) -> M.Number {
  (x, y) = (inputs[0], inputs[1])
  m.sub(m.div(m.offset(m.square(x), 3.0), y), m.scale(m.mul(x, y), 2.0))
}

test "a generic function runs on plain numbers" {
  expect evaluate(rational, [3.0, 4.0]) == -21.0
  expect evaluate((edit m, xs) => m.neg(m.sum(xs)), [1.0, 2.0, 4.0]) == -7.0
  expect evaluate((edit m, xs) => m.sum(xs), []) == 0.0
}

test "a plain evaluation can return several numbers" {
  expect evaluate((edit m, xs) => xs.map(x => m.square(x)), [2.0, 3.0]) == [4.0, 9.0]
}

fn cubic<M: Mode>(edit m: M, x: M.Number) -> M.Number { m.sub(m.mul(x, m.square(x)), x) }

test "forward mode gives the value and the slope" {
  expect derivative(cubic, 2.0) == Derivative { value: 6.0, slope: 11.0 }
  expect derivative((edit _, x) => x, 2.0) == Derivative { value: 2.0, slope: 1.0 }
  expect derivative((edit m, _) => m.constant(7.0), 2.0) == Derivative { value: 7.0, slope: 0.0 }
}

test "dual numbers give the derivative in any direction" {
  var forward = Forward {}
  expect rational(edit forward, [Dual(3.0, 1.0), Dual(4.0, 0.0)]).slope() == -6.5
  expect rational(edit forward, [Dual(3.0, 0.0), Dual(4.0, 1.0)]).slope() == -6.75
  expect rational(edit forward, [Dual(3.0, 2.0), Dual(4.0, -4.0)]).slope() == 14.0
}

test "reverse mode gives the value and every slope" {
  expect gradient(rational, [3.0, 4.0]) == Gradient { value: -21.0, slopes: [-6.5, -6.75] }
  expect gradient((edit m, xs) => cubic(edit m, xs[0]), [2.0]).slopes == [11.0]
  expect gradient((edit _, xs) => xs[1], [3.0, 4.0, 5.0]).slopes == [0.0, 1.0, 0.0]
  expect gradient((edit m, _) => m.constant(7.0), [3.0]) == Gradient { value: 7.0, slopes: [0.0] }
  expect gradient((edit m, xs) => m.sum(xs), []) == Gradient { value: 0.0, slopes: [] }
}

data Negative {}

fn refuse_negative<M: Mode>(edit m: M, xs: [M.Number]) -> M.Number {
  if xs[0].value() < 0.0 { fail Negative {} }
  m.square(xs[0])
}

test "a function's own failure reaches the caller of each call" {
  expect evaluate(refuse_negative, [-1.0]) fails Negative {}
  expect derivative((edit m, x) => refuse_negative(edit m, [x]), -1.0) fails Negative {}
  expect gradient(refuse_negative, [-1.0]) fails Negative {}
  expect forward_jacobian((edit m, xs) => [refuse_negative(edit m, xs)], [-1.0]) fails Negative {}
  expect reverse_jacobian((edit m, xs) => [refuse_negative(edit m, xs)], [-1.0]) fails Negative {}
  expect hessian(refuse_negative, [-1.0]) fails Negative {}
  expect hessian_product(refuse_negative, [-1.0], [1.0]) fails Negative {}
}

// A call that stayed open would count towards the limit on nesting.
test "calls that failed leave nothing behind" {
  for _ in 0..200 { expect gradient(refuse_negative, [-1.0]) fails Negative {} }
  expect gradient(refuse_negative, [3.0]).slopes == [6.0]
}
