// A built-in step whose value is infinite, though its operands are finite, has no partials.

import autodiff { Mode, Scalar, evaluate }
import ./helpers { BuiltIn, Function, expect_hessian, expect_slopes }
import ../proofs/operations { Operation }

const nan = F64.nan()
const infinity = F64.infinity()

type Example =
  | softmax
  | logistic
  | root_of_square
  | logarithm_of_product
  | bell
  | least_of_square
  | greatest_of_root
  | plus_constant_infinity
  | plus_plain_infinity
  | times_plain_infinity
  | own_square

Example is Function {
  fn of<M: Mode>(self, edit m: M, xs: [M.Number]) -> M.Number {
    (x, y) = (xs[0], xs[1])
    match self {
      :softmax => m.div(m.exp(x), m.add(m.exp(x), m.exp(y)))
      :logistic => m.div(m.constant(1.0), m.offset(m.exp(m.neg(x)), 1.0))
      :root_of_square => m.add(m.sqrt(m.square(x)), m.square(y))
      :logarithm_of_product => m.ln(m.mul(x, y))
      :bell => m.exp(m.neg(m.square(x)))
      :least_of_square => m.min(m.square(x), y)
      :greatest_of_root => m.max(m.sqrt(x), y)
      :plus_constant_infinity => m.add(m.add(x, m.constant(infinity)), m.square(y))
      :plus_plain_infinity => m.add(m.offset(x, infinity), m.square(y))
      :times_plain_infinity => m.scale(m.add(x, y), infinity)
      :own_square =>
        m.curved_primitive(x.value() * x.value(), [(x, 2.0 * x.value())], [(0, 0, 2.0)])
    }
  }
}

test "a quotient whose divisor has overflowed doesn't look flat" {
  f = Example.softmax
  expect_slopes(f, [709.0, 709.0], 0.5, [0.25, -0.25])
  expect_slopes(f, [709.5, 709.5], 0.0, [nan, nan])
  expect_hessian(f, [709.5, 709.5], [nan; 4])
}

test "nor does a logistic function whose exponential has overflowed" {
  f = Example.logistic
  expect_slopes(f, [-710.0, 3.0], 0.0, [nan, 0.0])
  expect_hessian(f, [-710.0, 3.0], [nan, 0.0, 0.0, 0.0])
}

test "an overflow spoils just the derivatives that come through it" {
  f = Example.root_of_square
  expect_slopes(f, [1e160, 3.0], infinity, [nan, 6.0])
  expect_hessian(f, [1e160, 3.0], [nan, 0.0, 0.0, 2.0])
}

test "an overflow has no slope, even where 0 would have been right" {
  expect_slopes(Example.logarithm_of_product, [1e200, 1e200], infinity, [nan, nan])
  expect_slopes(Example.bell, [1e160, 3.0], 0.0, [nan, 0.0])
}

test "an overflow that min passes over is unused work, like a root that max does" {
  expect_slopes(Example.least_of_square, [1e160, 3.0], 3.0, [0.0, 1.0])
  expect_slopes(Example.greatest_of_root, [0.0, 3.0], 3.0, [0.0, 1.0])
}

test "adding an infinity isn't an overflow" {
  f = each(Example.plus_constant_infinity, :plus_plain_infinity)
  expect_slopes(f, [1.0, 3.0], infinity, [1.0, 6.0])
  expect_hessian(f, [1.0, 3.0], [0.0, 0.0, 0.0, 2.0])
}

test "a user's primitive keeps its partials when its value overflows" {
  f = Example.own_square
  expect_slopes(f, [1e160, 3.0], infinity, [2e160, 0.0])
  expect_hessian(f, [1e160, 3.0], [2.0, 0.0, 0.0, 0.0])
}

// How many of three inputs it uses.
fn operands_of(step: BuiltIn) -> Int {
  match step {
    :sum | :log_sum_exp => 3
    :operation(operation) => operation.operands()
    :offset(_) | :scale(_) | :powi(_) | :constant_power(_) => 1
  }
}

// The arctangent of a step. It's flat at infinity, so it would hide any finite partial.
data Flattened { step: BuiltIn }

Flattened is Function {
  fn of<M: Mode + Copy>(self, edit m: M, xs: [M.Number]) -> M.Number {
    m.atan(@step.of(edit m, xs))
  }
}

// Checks each step that overflows at this point, and returns how many do.
fn checked_overflows(at: [F64; 3], exponent: Int) -> Int {
  others = [BuiltIn.offset(at[1]), :scale(at[1]), :powi(exponent), :sum, :log_sum_exp]
  (Operation.all.map(operation => BuiltIn.operation(operation)) + others).count(step => {
    value = evaluate((edit m, xs) => step.of(edit m, xs), at)
    if value.abs() != infinity { return false }

    slopes = List.filled_by(3, i => if i < operands_of(step) { nan } else { 0.0 })
    entries = slopes.flat_map(slope => if slope.is_nan() { slopes } else { [0.0, 0.0, 0.0] })
    f = Flattened { step }
    expect_slopes(step, at, value, slopes)
    expect_slopes(f, at, value.atan(), slopes)
    expect_hessian(step, at, entries)
    expect_hessian(f, at, entries)
    true
  })
}

type Finite = F64 where it.is_finite()

test "no derivative comes through an overflow" (a: Finite, b: Finite, c: Finite, exponent: i8) {
  _ = checked_overflows([a, b, c], exponent)
}

test "nor through one at the edges of F64's range, or at a pole" {
  edges = [0.0, 5e-324, 1e-160, 1.0, 2.0, 710.0, 711.0, 1e160, 1e308, F64.max_value()]
  signed = edges.flat_map(x => [x, -x])
  exponent = each(-1, 2)
  expect signed.sum(a => signed.sum(b => checked_overflows([a, b, 1.0], exponent))) > 1000
}

test "a sum has no partials if it overflows at any term, unless a term is infinite" {
  (at, slope) = each(
    ([1e308, 1e308, 1.0], nan),
    ([1.0, 1e308, 1e308], nan),
    ([1e308, 1e308, -1e308], nan),
    ([1e308, 1e308, infinity], 1.0),
    ([infinity, 1e308, 1e308], 1.0),
  )

  expect_slopes(BuiltIn.sum, at, infinity, [slope; 3])
}

// Its slopes are missing, but it's still linear.
test "scaling by an infinity isn't an overflow either" {
  expect_hessian(Example.times_plain_infinity, [1.0, 3.0], [nan, 0.0, 0.0, nan])
}
