// Second derivatives through steps whose own partials are too small or too large for an F64.

import autodiff { Mode, Scalar, evaluate, hessian, hessian_product }
import random
import ./helpers { BuiltIn, Function, expect_hessian, is_right }
import ./scaling { Scaled, ratio, steepened }

// Each is nearly a straight line, by way of huge or tiny numbers. The function is x² plus that.
type Line = log_logistic | softplus | log_root

Line is Function {
  fn of<M: Mode>(self, edit m: M, xs: [M.Number]) -> M.Number {
    x = xs[0]
    m.add(m.square(x), match self {
      :log_logistic => m.ln(m.div(m.constant(1.0), m.offset(m.exp(m.neg(x)), 1.0)))
      :softplus => m.log1p(m.exp(x))
      :log_root => m.ln(m.sqrt(m.exp(x)))
    })
  }
}

test "a straight line adds no curvature, however far out" {
  (line, at) = each(
    (Line.log_logistic, -250.0),
    (:log_logistic, -400.0),
    (:log_logistic, -600.0),
    (:softplus, 400.0),
    (:log_root, 500.0),
    (:log_root, -500.0),
  )

  expect_hessian(line, [at], [2.0])
}

test "a power has a second derivative where its value underflows, but not where it overflows" {
  (x, n, entry) = each((1e-200, 2, 2.0), (1e200, 2, F64.nan()), (-1e-200, 3, -6e-200))
  expect_hessian(BuiltIn.powi(n), [x], [entry])
  expect_hessian(BuiltIn.constant_power(F64(n)), [x], [entry])
}

test "a power that's beyond even a wide exponent has the entry 0 or NaN" {
  (x, entry) = each((0.5, 0.0), (2.0, F64.nan()))
  y = each(1e4, 1e10, 1e300, F64.max_value())
  expect_hessian(BuiltIn.constant_power(y), [x], [entry])
}

test "a product fits where the quotient's own entry doesn't" {
  found = hessian_product((edit m, xs) => m.div(m.constant(1.0), xs[0]), [1e-120], [1e-100])
  expect is_right(found.product[0], 2e260)
}

// The factors times a to the power of this many halves.
fn with_power(factors: [F64], a: F64, halves: Int) -> Scaled {
  powers = List.filled(halves.abs() / 2, a) + List.filled(halves.abs() % 2, a.sqrt())
  if halves >= 0 { ratio(factors + powers, []) } else { ratio(factors, powers) }
}

// The steps whose partials are worked out with a wider exponent. A power's exponent is a count of
// halves, so that the model can work it out by multiplying.
type WideStep = quotient | whole_power(Int) | power(Int) | square | root | ln | log1p

fn applied<M: Mode>(edit m: M, step: WideStep, a: M.Number, b: M.Number) -> M.Number {
  match step {
    :quotient => m.div(a, b)
    :whole_power(n) => m.powi(a, n)
    :power(_) => m.pow(a, b)
    :square => m.square(a)
    :root => m.sqrt(a)
    :ln => m.ln(a)
    :log1p => m.log1p(a)
  }
}

// Each partial, with the operands that it's with respect to. A first partial has only one.
fn partials_of(step: WideStep, a: F64, b: F64) -> List<(Size, Size?, Scaled)> {
  match step {
    :quotient => [
      (0, none, ratio([], [b])),
      (1, none, ratio([-a], [b, b])),
      (0, 1, ratio([-1.0], [b, b])),
      (1, 1, ratio([2.0, a], [b, b, b])),
    ]
    :whole_power(n) => [
      (0, none, with_power([F64(n)], a, 2 * n - 2)),
      (0, 0, with_power([F64(n * (n - 1))], a, 2 * n - 4)),
    ]
    :power(halves) => [
      (0, none, with_power([b], a, halves - 2)),
      (1, none, with_power([a.ln()], a, halves)),
      (0, 0, with_power([b, b - 1.0], a, halves - 4)),
      (0, 1, with_power([1.0 + b * a.ln()], a, halves - 2)),
      (1, 1, with_power([a.ln(), a.ln()], a, halves)),
    ]
    :square => [(0, none, ratio([2.0, a], [])), (0, 0, ratio([2.0], []))]
    :root => [(0, none, with_power([0.5], a, -1)), (0, 0, with_power([-0.25], a, -3))]
    :ln => [(0, none, ratio([], [a])), (0, 0, ratio([-1.0], [a, a]))]
    :log1p => [(0, none, ratio([], [1.0 + a])), (0, 0, ratio([-1.0], [1.0 + a, 1.0 + a]))]
  }
}

// Multiplies a number's slopes by 2 to this power, which needn't fit in an F64.
fn steepened_by_power<M: Mode>(edit m: M, x: M.Number, exponent: Int) -> M.Number {
  if exponent == 0 { return x }
  shift = exponent.clamp(-900, 900)
  steepened_by_power(edit m, steepened(edit m, x, F64(1).ldexp(shift)), exponent - shift)
}

// Input 0 moves operand i, and input 1 moves operand j. With no j, it multiplies the step's result.
// So the mixed entry is one of the step's partials, times 2 to the given power.
fn isolated<M: Mode>(
  edit m: M,
  step: WideStep,
  at: [F64; 2],
  pair: (Size, Size?),
  exponent: Int,
  xs: [M.Number],
) -> M.Number {
  var operands = at.map(value => m.constant(value))
  operands[pair.0] = m.add(operands[pair.0], steepened_by_power(edit m, xs[0], exponent / 2))
  if pair.1 is some(j) { operands[j] = m.add(operands[j], xs[1]) }
  var output = applied(edit m, step, operands[0], operands[1])
  if pair.1 is none {
    output = m.curved_primitive(0.0, [(output, 0.0), (xs[1], 0.0)], [(0, 1, 1.0)])
  }

  steepened_by_power(edit m, output, exponent - exponent / 2)
}

fn any_positive(edit rng: random.Rng) -> F64 {
  match rng.below(8) {
    0 => 5e-324
    1 => F64.max_value()
    else => (1.0 + rng.float()).ldexp(rng.below(2098) - 1074)
  }
}

test "no quotient, power, root or logarithm spoils an entry, at operands of any size" (seed: u32) {
  var rng = random.new(seed)
  (a, b, n) = (any_positive(edit rng), any_positive(edit rng), rng.below(25) - 12)
  signed = if rng.below(2) == 0 { a } else { -a }
  for (step, at) in [
    (WideStep.quotient, [signed, b]),
    (WideStep.quotient, [signed, -b]),
    (WideStep.whole_power(n), [signed, 0.0]),
    (WideStep.power(n), [a, F64(n) / 2.0]),
    (WideStep.square, [signed, 0.0]),
    (WideStep.root, [a, 0.0]),
    (WideStep.ln, [a, 0.0]),
    (WideStep.log1p, [a, 0.0]),
  ] {
    value = evaluate((edit m, xs) => applied(edit m, step, xs[0], xs[1]), at)
    for (i, j, partial) in partials_of(step, at[0], at[1]) {
      // A step whose value overflows has no partials.
      expected = if value.is_finite() { partial.fraction } else { F64.nan() }
      exponent = -partial.exponent
      found = hessian((edit m, xs) => isolated(edit m, step, at, (i, j), exponent, xs), [0.0, 0.0])
      expect is_right(found.rows[0][1], expected)
      along = hessian_product(
        (edit m, xs) => isolated(edit m, step, at, (i, j), exponent, xs),
        [0.0, 0.0],
        [0.0, 1.0],
      )

      expect is_right(along.product[0], expected)
    }
  }
}

// y ln(kx), where k is so small that the logarithm's partial overflows.
data TinyLogarithm {}

TinyLogarithm is Function {
  fn of<M: Mode>(self, edit m: M, xs: [M.Number]) -> M.Number {
    m.mul(m.ln(m.scale(xs[0], F64(1).ldexp(-1070))), xs[1])
  }
}

test "a slope that a gradient loses to a logarithm still has NaN on the diagonal" {
  expect_hessian(TinyLogarithm {}, [1.0, 2.0], [F64.nan(), 1.0, 1.0, 0.0])
}
