// (x² + 3) / y - 2xy
fn rational<M: Mode>(edit m: M, inputs: [M.Number]) -> M.Number {
  (x, y) = (inputs[0], inputs[1])
  m.sub(m.div(m.offset(m.square(x), 3.0), y), m.scale(m.mul(x, y), 2.0))
}

test "a generic function runs on plain numbers" {
  expect evaluate(rational, [3.0, 4.0]) == -21.0
  expect evaluate((edit m, xs) => m.neg(m.sum(xs)), [1.0, 2.0, 4.0]) == -7.0
  expect evaluate((edit m, xs) => m.sum(xs), []) == 0.0
}

test "a plain evaluation can return several numbers" {
  expect evaluate((edit m, xs) => xs.map(x => m.square(x)), [2.0, 3.0]) == [4.0, 9.0]
}

fn cubic<M: Mode>(edit m: M, x: M.Number) -> M.Number { m.sub(m.mul(x, m.square(x)), x) }

test "forward mode gives the value and the slope" {
  expect derivative(cubic, 2.0) == Derivative { value: 6.0, slope: 11.0 }
  expect derivative((edit _, x) => x, 2.0) == Derivative { value: 2.0, slope: 1.0 }
  expect derivative((edit m, _) => m.constant(7.0), 2.0) == Derivative { value: 7.0, slope: 0.0 }
}

test "dual numbers give the derivative in any direction" {
  var forward = Forward {}
  expect rational(edit forward, [Dual(3.0, 1.0), Dual(4.0, 0.0)]).slope() == -6.5
  expect rational(edit forward, [Dual(3.0, 0.0), Dual(4.0, 1.0)]).slope() == -6.75
  expect rational(edit forward, [Dual(3.0, 2.0), Dual(4.0, -4.0)]).slope() == 14.0
}

// A user's primitive with three operands: the point that's a fraction t of the way from a to b.
fn blend<M: Mode>(edit m: M, a: M.Number, b: M.Number, t: M.Number) -> M.Number {
  gap = b.value() - a.value()
  m.primitive(a.value() + t.value() * gap, [(a, 1.0 - t.value()), (b, t.value()), (t, gap)])
}

test "forward mode differentiates through a user's primitive" {
  // x + x (x² - x)
  found = derivative((edit m, x) => blend(edit m, x, m.square(x), x), 3.0)
  expect found == Derivative { value: 21.0, slope: 22.0 }
}

data Negative {}

fn refuse_negative<M: Mode>(edit m: M, x: M.Number) -> M.Number {
  if x.value() < 0.0 { fail Negative {} }
  m.square(x)
}

test "a function's own failure reaches the caller" {
  expect evaluate((edit m, xs) => refuse_negative(edit m, xs[0]), [-1.0]) fails Negative {}
  expect derivative(refuse_negative, -1.0) fails Negative {}
}
