// README.md's examples of second derivatives and log-sum-exp, as they're written there.

import autodiff { Mode, Scalar }

// u v²
fn drag<M: Mode>(edit m: M, inputs: [M.Number]) -> M.Number {
  (u, v) = (inputs[0].value(), inputs[1].value())
  partials = [(inputs[0], v * v), (inputs[1], 2.0 * u * v)]
  m.curved_primitive(u * v * v, partials, [(0, 1, 2.0 * v), (1, 1, 2.0 * u)])
}

expect autodiff.hessian(drag, [3.0, 5.0]).rows == [[0.0, 10.0], [10.0, 6.0]]
expect autodiff.gradient(drag, [3.0, 5.0]).slopes == [25.0, 30.0]

const readings: [(F64, F64)] = [(0.0, 1.0), (1.0, 3.5), (2.0, 4.5), (3.0, 7.0)]

fn error<M: Mode>(edit m: M, line: [M.Number]) -> M.Number {
  m.sum(readings.map(((t, y)) => {
    miss = m.offset(m.add(line[0], m.scale(line[1], t)), -y)
    m.scale(m.square(miss), 0.5 / (0.5 * 0.5))
  }))
}

// With more parameters, solve by Cholesky's method instead.
fn inverse(h: [List<F64>]) -> [[F64; 2]; 2] {
  d = h[0][0] * h[1][1] - h[0][1] * h[1][0]
  [[h[1][1] / d, -h[0][1] / d], [-h[1][0] / d, h[0][0] / d]]
}

test "a Newton step, and a standard error" {
  guess = [0.0, 1.0]
  found = autodiff.hessian(error, guess)
  expect found.rows == [[16.0, 24.0], [24.0, 56.0]]

  // This error is quadratic, so one step reaches its minimum. Repeat the step for any other.
  steps = inverse(found.rows).map(row => row[0] * found.slopes[0] + row[1] * found.slopes[1])
  fit = [guess[0] - steps[0], guess[1] - steps[1]]
  expect fit[0].is_near(1.15, 1e-12) and fit[1].is_near(1.9, 1e-12)

  // The line rises by 1.9, give or take 0.22.
  covariance = inverse(autodiff.hessian(error, fit).rows)
  expect covariance[1][1].sqrt().is_near(0.2236, 1e-4)
}

expect autodiff.hessian_product(error, [0.0, 1.0], [1.0, -1.0]).product == [-8.0, -32.0]

// Cross-entropy: minus the logarithm of the probability that the scores give the right class.
fn loss<M: Mode>(edit m: M, scores: [M.Number], label: Size) -> M.Number {
  m.sub(m.log_sum_exp(scores), scores[label])
}

test "a classifier's loss" {
  // The first two classes are equally likely, and the third is masked out.
  scores = [1000.0, 1000.0, -F64.infinity()]
  found = autodiff.hessian((edit m, xs) => loss(edit m, xs, 0), scores)
  expect found.value.is_near(F64(2).ln(), 1e-12)
  expect found.slopes == [-0.5, 0.5, 0.0]
  expect found.rows == [[0.25, -0.25, 0.0], [-0.25, 0.25, 0.0], [0.0, 0.0, 0.0]]
}
