import ./tests/helpers { are_same, panic_of }
import ./proofs/operations { Operation, apply }

// (x² + 3) / y - 2xy
fn rational<M: Mode>(edit m: M, inputs: [M.Number]) -> M.Number {
  (x, y) = (inputs[0], inputs[1])
  m.sub(m.div(m.offset(m.square(x), 3.0), y), m.scale(m.mul(x, y), 2.0))
}

test "a generic function runs on plain numbers" {
  expect evaluate(rational, [3.0, 4.0]) == -21.0
  expect evaluate((edit m, xs) => m.neg(m.sum(xs)), [1.0, 2.0, 4.0]) == -7.0
  expect evaluate((edit m, xs) => m.sum(xs), []) == 0.0
}

test "a plain evaluation can return several numbers" {
  expect evaluate((edit m, xs) => xs.map(x => m.square(x)), [2.0, 3.0]) == [4.0, 9.0]
}

fn cubic<M: Mode>(edit m: M, x: M.Number) -> M.Number { m.sub(m.mul(x, m.square(x)), x) }

test "forward mode gives the value and the slope" {
  expect derivative(cubic, 2.0) == Derivative { value: 6.0, slope: 11.0 }
  expect derivative((edit _, x) => x, 2.0) == Derivative { value: 2.0, slope: 1.0 }
  expect derivative((edit m, _) => m.constant(7.0), 2.0) == Derivative { value: 7.0, slope: 0.0 }
}

test "dual numbers give the derivative in any direction" {
  var forward = Forward {}
  expect rational(edit forward, [Dual(3.0, 1.0), Dual(4.0, 0.0)]).slope() == -6.5
  expect rational(edit forward, [Dual(3.0, 0.0), Dual(4.0, 1.0)]).slope() == -6.75
  expect rational(edit forward, [Dual(3.0, 2.0), Dual(4.0, -4.0)]).slope() == 14.0
}

// A user's primitive with three operands: the point that's a fraction t of the way from a to b.
fn blend<M: Mode>(edit m: M, a: M.Number, b: M.Number, t: M.Number) -> M.Number {
  gap = b.value() - a.value()
  m.primitive(a.value() + t.value() * gap, [(a, 1.0 - t.value()), (b, t.value()), (t, gap)])
}

test "forward mode differentiates through a user's primitive" {
  // x + x (x² - x)
  found = derivative((edit m, x) => blend(edit m, x, m.square(x), x), 3.0)
  expect found == Derivative { value: 21.0, slope: 22.0 }
}

data Negative {}

fn refuse_negative<M: Mode>(edit m: M, x: M.Number) -> M.Number {
  if x.value() < 0.0 { fail Negative {} }
  m.square(x)
}

test "a function's own failure reaches the caller" {
  expect evaluate((edit m, xs) => refuse_negative(edit m, xs[0]), [-1.0]) fails Negative {}
  expect derivative(refuse_negative, -1.0) fails Negative {}
  expect gradient((edit m, xs) => refuse_negative(edit m, xs[0]), [-1.0]) fails Negative {}
}

// A call that stayed open would count towards the limit on nesting.
test "calls that failed leave nothing behind" {
  for _ in 0..200 {
    expect gradient((edit m, xs) => refuse_negative(edit m, xs[0]), [-1.0]) fails Negative {}
  }

  expect gradient((edit m, xs) => refuse_negative(edit m, xs[0]), [3.0]).slopes == [6.0]
}

test "reverse mode gives the value and every slope" {
  expect gradient(rational, [3.0, 4.0]) == Gradient { value: -21.0, slopes: [-6.5, -6.75] }
  expect gradient((edit m, xs) => cubic(edit m, xs[0]), [2.0]).slopes == [11.0]
  expect gradient((edit _, xs) => xs[1], [3.0, 4.0, 5.0]).slopes == [0.0, 1.0, 0.0]
  expect gradient((edit m, _) => m.constant(7.0), [3.0]) == Gradient { value: 7.0, slopes: [0.0] }
  expect gradient((edit m, xs) => m.sum(xs), []) == Gradient { value: 0.0, slopes: [] }
}

test "reverse mode differentiates through a user's primitive" {
  found = gradient((edit m, xs) => blend(edit m, xs[0], xs[1], xs[2]), [2.0, 10.0, 0.25])
  expect found == Gradient { value: 4.0, slopes: [0.75, 0.25, 8.0] }
}

test "a tape can be swept for several outputs, and go on recording" {
  var tape = Tape()
  x = tape.input(3.0)
  square = tape.square(x)
  expect tape.slopes(square, [x]) == [6.0]

  y = tape.input(5.0)
  product = tape.mul(square, y)
  expect tape.slopes(product, [y, x, square]) == [9.0, 30.0, 5.0]
  expect tape.slopes(square, [x, y]) == [6.0, 0.0]
}

test "work on constants isn't recorded" {
  var tape = Tape()
  x = tape.input(3.0)
  six = tape.mul(tape.constant(2.0), tape.constant(3.0))
  expect tape.size() == 1
  _ = tape.mul(six, x)
  expect tape.size() == 2 and tape.links.size == 1
}

test "a built-in function records at most one operation, with a link for each operand" {
  var tape = Tape()
  xs = tape.inputs([0.5, 2.0])
  _ = apply(edit tape, each(Operation.all), xs[0], xs[1])
  expect tape.size() <= 3 and tape.links.size <= 2
}

// There are 2^1000 paths from the output to the input.
test "a number that's used many times is swept once" {
  found = gradient(
    (edit m, xs) => {
      var x = xs[0]
      for _ in 0..1000 { x = m.add(x, x) }
      x
    },
    [1.0],
  )

  expect found.slopes == [F64(2).powi(1000)]
}

test "an extreme link that the output doesn't use changes no slope" (a: F64, b: F64) {
  for operation in Operation.all {
    var tape = Tape()
    xs = tape.inputs([a, b])
    inner = apply(edit tape, operation, xs[0], xs[1])
    output = apply(edit tape, operation, inner, xs[1])
    before = tape.slopes(output, xs)
    _ = tape.scale(xs[0], 1e-300)
    expect tape.has_extreme_link and are_same(tape.slopes(output, xs), before)
  }
}

test "a tape has no slope with respect to a constant" {
  var tape = Tape()
  two = tape.constant(2.0)
  product = tape.mul(two, tape.input(3.0))
  refusal = "a slope is with respect to an input, not a constant"
  expect panic_of(() => tape.slopes(product, [two])) == refusal
}
