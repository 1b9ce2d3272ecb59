// (x² + 3) / y - 2xy
fn rational<M: Mode>(edit m: M, inputs: [M.Number]) -> M.Number {
  (x, y) = (inputs[0], inputs[1])
  m.sub(m.div(m.offset(m.square(x), 3.0), y), m.scale(m.mul(x, y), 2.0))
}

test "a generic function runs on plain numbers" {
  expect evaluate(rational, [3.0, 4.0]) == -21.0
  expect evaluate((edit m, xs) => m.neg(m.sum(xs)), [1.0, 2.0, 4.0]) == -7.0
  expect evaluate((edit m, xs) => m.sum(xs), []) == 0.0
}

test "a plain evaluation can return several numbers" {
  expect evaluate((edit m, xs) => xs.map(x => m.square(x)), [2.0, 3.0]) == [4.0, 9.0]
}
