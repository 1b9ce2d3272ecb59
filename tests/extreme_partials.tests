// Slopes through a quotient or a power whose own partial is too small or too large for an F64.

import autodiff {
  Dual, Forward, Mode, Scalar, Tape, derivative, evaluate, forward_jacobian, gradient,
  reverse_jacobian,
}
import random
import ./helpers { differentiate, is_right }
import ./scaling { ratio, steepened }

type Reciprocal = div | powi | pow

// 1 / (1 + exp(-x))
fn logistic<M: Mode>(edit m: M, reciprocal: Reciprocal, x: M.Number) -> M.Number {
  divisor = m.offset(m.exp(m.neg(x)), 1.0)
  match reciprocal {
    :div => m.div(m.constant(1.0), divisor)
    :powi => m.powi(divisor, -1)
    :pow => m.pow(divisor, m.constant(-1.0))
  }
}

test "the logarithm of a logistic function has the slope 1 far to the left" {
  (how, at) = (each(Reciprocal.all), each(-365.0, -372.0, -400.0, -600.0))
  expect is_right(derivative((edit m, x) => m.ln(logistic(edit m, how, x)), at).slope, 1.0)
  expect is_right(gradient((edit m, xs) => m.ln(logistic(edit m, how, xs[0])), [at]).slopes[0], 1.0)
}

test "the logistic function itself keeps its tiny slope" {
  (how, slope) = (each(Reciprocal.all), 1.9151695967140057e-174)
  expect is_right(derivative((edit m, x) => logistic(edit m, how, x), -400.0).slope, slope)
  expect is_right(gradient((edit m, xs) => logistic(edit m, how, xs[0]), [-400.0]).slopes[0], slope)
}

type Loss = regression | softmax

fn losses<M: Mode>(edit m: M, loss: Loss, xs: [M.Number]) -> List<M.Number> {
  log_likelihood = match loss {
    :regression => m.sum(
      [(120.0, 1.0), (250.0, 1.0), (400.0, -1.0), (520.0, -1.0)].map(((feature, label)) => {
        m.ln(logistic(edit m, :div, m.scale(m.add(m.scale(xs[0], feature), xs[1]), label)))
      })
    )
    :softmax => m.ln(m.div(m.exp(xs[0]), m.add(m.exp(xs[0]), m.exp(xs[1]))))
  }

  [m.neg(log_likelihood)]
}

test "a fit has a gradient far from its minimum" {
  (loss, at, value, slopes) = each(
    (Loss.regression, [1.0, 0.0], 920.0, [920.0, 2.0]),
    (:softmax, [0.0, 400.0], 400.0, [-1.0, 1.0]),
  )

  for found in [
    forward_jacobian((edit m, xs) => losses(edit m, loss, xs), at),
    reverse_jacobian((edit m, xs) => losses(edit m, loss, xs), at),
  ] {
    expect is_right(found.values[0], value)
    expect is_right(found.rows[0][0], slopes[0]) and is_right(found.rows[0][1], slopes[1])
  }
}

// A straight line, by way of huge and tiny numbers.
fn line<M: Mode>(edit m: M, reciprocal: Reciprocal, x: M.Number) -> M.Number {
  m.ln(match reciprocal {
    :div => m.div(m.constant(1.0), m.exp(x))
    :powi => m.powi(m.exp(x), -2)
    :pow => m.pow(m.exp(x), m.constant(-0.5))
  })
}

test "a slope survives a partial that underflows, and one that overflows" {
  (how, far, slope) = each((Reciprocal.div, 400.0, -1.0), (:powi, 300.0, -2.0), (:pow, 600.0, -0.5))
  at = each(far, -far)
  expect is_right(derivative((edit m, x) => line(edit m, how, x), at).slope, slope)
  expect is_right(gradient((edit m, xs) => line(edit m, how, xs[0]), [at]).slopes[0], slope)
}

test "a final slope is NaN at a pole or if it's too large, and 0 if it's too small" {
  expect differentiate(:div, 1.0, 0.0).slopes[1].is_nan()
  expect differentiate(:div, 1.0, 1e-155).slopes[1].is_nan()
  expect differentiate(:div, 1.0, 1e200).slopes[1] == 0.0
}

// The rest are about any size at all. If a step's operands and value are in range, and so are the
// slopes on both sides of it, then the slope is right.

fn is_in_range(x: F64) -> Bool { 1e-290 <= x.abs() <= 1e290 }

// Which of a step's operands is differentiated, with the value of the other one.
type Varied = dividend(F64) | divisor(F64) | whole_power(Int) | base(F64) | exponent(F64)

fn applied<M: Mode>(edit m: M, step: Varied, x: M.Number) -> M.Number {
  match step {
    :dividend(b) => m.div(x, m.constant(b))
    :divisor(a) => m.div(m.constant(a), x)
    :whole_power(n) => m.powi(x, n)
    :base(y) => m.pow(x, m.constant(y))
    :exponent(b) => m.pow(m.constant(b), x)
  }
}

fn value_of(step: Varied, x: F64) -> F64 {
  evaluate((edit m, xs) => applied(edit m, step, xs[0]), [x])
}

// The slope that should be carried out of the step.
fn slope_after(step: Varied, x: F64, carried: F64) -> F64 {
  value = value_of(step, x)
  slope = match step {
    :dividend(b) => ratio([carried], [b])
    :divisor(_) => ratio([carried, -value], [x])
    :whole_power(n) => ratio([carried, F64(n), value], [x])
    :base(y) => ratio([carried, y, value], [x])
    :exponent(b) => ratio([carried, value, b.ln()], [])
  }

  slope.narrowed()
}

// Returns the slope from each way to get one, with `carried` going into the step.
fn slopes_found(step: Varied, at: F64, carried: F64) -> List<F64> {
  forward = derivative((edit m, x) => applied(edit m, step, steepened(edit m, x, carried)), at)
  columns = forward_jacobian(
    (edit m, xs) => [applied(edit m, step, steepened(edit m, xs[0], carried))],
    [at],
  )

  backward =
    gradient((edit m, xs) => steepened(edit m, applied(edit m, step, xs[0]), carried), [at])
  rows = reverse_jacobian(
    (edit m, xs) => [steepened(edit m, applied(edit m, step, xs[0]), carried)],
    [at],
  )

  var duals = Forward {}, tape = Tape()
  dual = applied(edit duals, step, Dual(at, rate: carried))
  input = tape.input(at)
  stepped = applied(edit tape, step, input)
  output = steepened(edit tape, stepped, carried)

  [
    forward.slope,
    columns.rows[0][0],
    dual.slope(),
    backward.slopes[0],
    rows.rows[0][0],
    tape.slopes(output, [input])[0],
  ]
}

fn with_any_sign(edit rng: random.Rng, x: F64) -> F64 {
  if rng.below(2) == 0 { x } else { -x }
}

// Some are at the ends of the range, and some so near 1 that a huge power of them is in range.
fn number_in_range(edit rng: random.Rng) -> F64 {
  size = match rng.below(8) {
    0 => 1e-290
    1 => 1e290
    2 => 1.0 + with_any_sign(edit rng, F64.epsilon())
    3 => 1.0 + (rng.float() - 0.5).ldexp(-rng.below(50))
    else => F64(10).pow(580.0 * rng.float() - 290.0)
  }

  with_any_sign(edit rng, size)
}

// Returns a step of each kind with its operand. Many have a value that's in range.
fn random_steps(edit rng: random.Rng) -> List<(Varied, F64)> {
  (x, other) = (number_in_range(edit rng), number_in_range(edit rng))
  power = other.abs().ln() / x.abs().ln()
  [
    (:dividend(other), x),
    (:divisor(other), x),
    (:whole_power(power.to_int() else 1), x),
    (:base(power.trunc()), x),
    (:base(power), x.abs()),
    (:base(other), x.abs()),
    (:exponent(x.abs()), power),
    (:exponent(x.abs()), other),
  ]
}

fn expect_right_slopes(step: Varied, at: F64, carried: F64) {
  expected = slope_after(step, at, carried)
  if not [at, value_of(step, at), carried, expected].all(is_in_range) { return }
  for found in slopes_found(step, at, carried) {
    expect found.is_near(expected, 32.0 * F64.epsilon() * expected.abs())
  }
}

test "a quotient or a power never spoils a slope that's in range" (seed: u32) {
  var rng = random.new(seed)
  for _ in 0..100 {
    for (step, at) in random_steps(edit rng) {
      for carried in [1e-290, 1e290, number_in_range(edit rng), number_in_range(edit rng)] {
        expect_right_slopes(step, at, carried)
      }
    }
  }
}

// It's the exponent, and not the base, that takes these partials past the greatest F64.
test "a huge power of a base near 1 doesn't spoil one either" {
  base = each(1.0 + F64.epsilon(), 1.0 - F64.epsilon() / 2.0)
  exponent = (F64(9e289).ln() / base.ln()).to_int() else panic("it's under 2^63")
  step = each(Varied.whole_power(exponent), :base(F64(exponent)))
  expect is_in_range(value_of(step, base)) and not slope_after(step, base, 1.0).is_finite()
  expect_right_slopes(step, base, 1e-100)
}

test "a slope is the plain product, to the last bit, where the partial is in range" (seed: u32) {
  var rng = random.new(seed)
  for _ in 0..100 {
    for (step, at) in random_steps(edit rng) {
      (partial, carried) = (slopes_found(step, at, 1.0)[0], number_in_range(edit rng))
      if not [partial, partial * carried].all(is_in_range) { continue }
      expect slopes_found(step, at, carried).all(found => found == partial * carried)
    }
  }
}

// The slope between the two steps needn't fit in an F64.
test "reverse mode keeps a slope that a quotient or a power takes out of range" (seed: u32) {
  var rng = random.new(seed)
  for _ in 0..100 {
    for (step, at) in random_steps(edit rng) {
      factor = number_in_range(edit rng)
      expected = slope_after(step, at, factor)
      if not [at, value_of(step, at), expected].all(is_in_range) { continue }
      found =
        gradient((edit m, xs) => applied(edit m, step, steepened(edit m, xs[0], factor)), [at])
      expect found.slopes[0].is_near(expected, 32.0 * F64.epsilon() * expected.abs())
    }
  }
}

test "an extreme quotient or power takes one more entry on a tape" {
  var tape = Tape()
  x = tape.input(each(1e-200, 1e200))
  _ = applied(edit tape, each(Varied.divisor(1.0), :whole_power(-1), :base(-1.0)), x)
  expect tape.size() == 3
}
