// Quotients and powers whose own partial derivative is too small or too large for an F64.

import autodiff { Mode, derivative, forward_jacobian, gradient, reverse_jacobian }
import ./helpers { differentiate }

fn is_right(found: F64, expected: F64) -> Bool { found.is_near(expected, 1e-12 * expected.abs()) }

type Reciprocal = div | powi | pow

// 1 / (1 + exp(-x))
fn logistic<M: Mode>(edit m: M, reciprocal: Reciprocal, x: M.Number) -> M.Number {
  divisor = m.offset(m.exp(m.neg(x)), 1.0)
  match reciprocal {
    :div => m.div(m.constant(1.0), divisor)
    :powi => m.powi(divisor, -1)
    :pow => m.pow(divisor, m.constant(-1.0))
  }
}

test "the logarithm of a logistic function has the slope 1 far to the left" {
  (how, at) = (each(Reciprocal.all), each(-365.0, -372.0, -400.0, -600.0))
  expect is_right(derivative((edit m, x) => m.ln(logistic(edit m, how, x)), at).slope, 1.0)
  expect is_right(gradient((edit m, xs) => m.ln(logistic(edit m, how, xs[0])), [at]).slopes[0], 1.0)
}

test "the logistic function itself keeps its tiny slope" {
  (how, slope) = (each(Reciprocal.all), 1.9151695967140057e-174)
  expect is_right(derivative((edit m, x) => logistic(edit m, how, x), -400.0).slope, slope)
  expect is_right(gradient((edit m, xs) => logistic(edit m, how, xs[0]), [-400.0]).slopes[0], slope)
}

type Loss = regression | softmax

fn losses<M: Mode>(edit m: M, loss: Loss, xs: [M.Number]) -> List<M.Number> {
  log_likelihood = match loss {
    :regression => m.sum(
      [(120.0, 1.0), (250.0, 1.0), (400.0, -1.0), (520.0, -1.0)].map(((feature, label)) => {
        m.ln(logistic(edit m, :div, m.scale(m.add(m.scale(xs[0], feature), xs[1]), label)))
      })
    )
    :softmax => m.ln(m.div(m.exp(xs[0]), m.add(m.exp(xs[0]), m.exp(xs[1]))))
  }

  [m.neg(log_likelihood)]
}

test "a fit has a gradient far from its minimum" {
  (loss, at, value, slopes) = each(
    (Loss.regression, [1.0, 0.0], 920.0, [920.0, 2.0]),
    (:softmax, [0.0, 400.0], 400.0, [-1.0, 1.0]),
  )

  for found in [
    forward_jacobian((edit m, xs) => losses(edit m, loss, xs), at),
    reverse_jacobian((edit m, xs) => losses(edit m, loss, xs), at),
  ] {
    expect is_right(found.values[0], value)
    expect is_right(found.rows[0][0], slopes[0]) and is_right(found.rows[0][1], slopes[1])
  }
}

// A straight line, by way of huge and tiny numbers.
fn line<M: Mode>(edit m: M, reciprocal: Reciprocal, x: M.Number) -> M.Number {
  m.ln(match reciprocal {
    :div => m.div(m.constant(1.0), m.exp(x))
    :powi => m.powi(m.exp(x), -2)
    :pow => m.pow(m.exp(x), m.constant(-0.5))
  })
}

test "a slope survives a partial that underflows, and one that overflows" {
  (how, far, slope) = each((Reciprocal.div, 400.0, -1.0), (:powi, 300.0, -2.0), (:pow, 600.0, -0.5))
  at = each(far, -far)
  expect is_right(derivative((edit m, x) => line(edit m, how, x), at).slope, slope)
  expect is_right(gradient((edit m, xs) => line(edit m, how, xs[0]), [at]).slopes[0], slope)
}

test "a final slope is NaN at a pole or if it's too large, and 0 if it's too small" {
  expect differentiate(:div, 1.0, 0.0).slopes[1].is_nan()
  expect differentiate(:div, 1.0, 1e-155).slopes[1].is_nan()
  expect differentiate(:div, 1.0, 1e200).slopes[1] == 0.0
}
