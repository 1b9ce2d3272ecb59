// The examples in README.md and REFERENCE.md, as they're written there.

import autodiff { Mode, Scalar }
import system { FakeStdout }

const readme: Str = embed "../README.md"
const reference: Str = embed "../REFERENCE.md"
const this_file: Str = embed "readme.tests"

test "every example is in this file" {
  blocks = each(readme, reference).split_text("```stet\n").list()[1..]
  expect not blocks.is_empty()
  for block in blocks {
    code = block.cut_text("```").0.replace("local/autodiff", "autodiff")
    for paragraph in code.split_text("\n\n") { expect this_file.contains(paragraph) }
  }
}

test "the first program prints what README.md says" {
  var stdout = FakeStdout.new()
  with Console = edit stdout { main() }
  expect readme.contains("It prints `{stdout.out.utf8_lossy().trim_end()}`")
}

// x²y + sin x
fn height<M: Mode>(edit m: M, inputs: [M.Number]) -> M.Number {
  (x, y) = (inputs[0], inputs[1])
  m.add(m.mul(m.square(x), y), m.sin(x))
}

fn main() {
  found = autodiff.gradient(height, [0.0, 3.0])
  Console.print("The value is {found.value}, and the slopes are {found.slopes}.")
}

fn miss<M: Mode>(edit m: M, xs: [M.Number], target: F64) -> M.Number {
  m.square(m.offset(height(edit m, xs), -target))
}

expect autodiff.evaluate(height, [0.0, 3.0]) == 0.0
expect autodiff.derivative((edit m, x) => m.powi(x, 3), 2.0).slope == 12.0
expect autodiff.gradient((edit m, xs) => miss(edit m, xs, 5.0), [0.0, 3.0]).slopes == [-10.0, 0.0]

fn cube_root<M: Mode>(edit m: M, x: M.Number) -> M.Number {
  root = x.value().cbrt()
  m.primitive(root, [(x, 1.0 / (3.0 * root * root))])
}

expect autodiff.derivative(cube_root, 8.0).slope == 1.0 / 12.0

// u v²
fn drag<M: Mode>(edit m: M, inputs: [M.Number]) -> M.Number {
  (u, v) = (inputs[0].value(), inputs[1].value())
  partials = [(inputs[0], v * v), (inputs[1], 2.0 * u * v)]
  m.curved_primitive(u * v * v, partials, [(0, 1, 2.0 * v), (1, 1, 2.0 * u)])
}

expect autodiff.hessian(drag, [3.0, 5.0]).rows == [[0.0, 10.0], [10.0, 6.0]]
expect autodiff.gradient(drag, [3.0, 5.0]).slopes == [25.0, 30.0]

const readings: [(F64, F64)] = [(0.0, 1.0), (1.0, 3.5), (2.0, 4.5), (3.0, 7.0)]

fn error<M: Mode>(edit m: M, line: [M.Number]) -> M.Number {
  m.sum(readings.map(((t, y)) => {
    miss = m.offset(m.add(line[0], m.scale(line[1], t)), -y)
    m.scale(m.square(miss), 0.5 / (0.5 * 0.5))
  }))
}

// With more parameters, solve by Cholesky's method instead.
fn inverse(h: [List<F64>]) -> [[F64; 2]; 2] {
  d = h[0][0] * h[1][1] - h[0][1] * h[1][0]
  [[h[1][1] / d, -h[0][1] / d], [-h[1][0] / d, h[0][0] / d]]
}

test "a Newton step, and a standard error" {
  guess = [0.0, 1.0]
  found = autodiff.hessian(error, guess)
  expect found.rows == [[16.0, 24.0], [24.0, 56.0]]

  // This error is quadratic, so one step reaches its minimum. Repeat the step for any other.
  steps = inverse(found.rows).map(row => row[0] * found.slopes[0] + row[1] * found.slopes[1])
  fit = [guess[0] - steps[0], guess[1] - steps[1]]
  expect fit[0].is_near(1.15, 1e-12) and fit[1].is_near(1.9, 1e-12)

  // The line rises by 1.9, give or take 0.22.
  covariance = inverse(autodiff.hessian(error, fit).rows)
  expect covariance[1][1].sqrt().is_near(0.2236, 1e-4)
}

expect autodiff.hessian_product(error, [0.0, 1.0], [1.0, -1.0]).product == [-8.0, -32.0]

// Cross-entropy: minus the logarithm of the probability that the scores give the right class.
fn loss<M: Mode>(edit m: M, scores: [M.Number], label: Size) -> M.Number {
  m.sub(m.log_sum_exp(scores), scores[label])
}

test "a classifier's loss" {
  // The first two classes are equally likely, and the third is masked out.
  scores = [1000.0, 1000.0, -F64.infinity()]
  found = autodiff.hessian((edit m, xs) => loss(edit m, xs, 0), scores)
  expect found.value.is_near(F64(2).ln(), 1e-12)
  expect found.slopes == [-0.5, 0.5, 0.0]
  expect found.rows == [[0.25, -0.25, 0.0], [-0.25, 0.25, 0.0], [0.0, 0.0, 0.0]]
}

test "a tape can be asked about any number on it" {
  var tape = autodiff.Tape()
  (x, y) = (tape.input(0.0), tape.input(3.0))
  output = height(edit tape, [x, y])
  expect tape.slopes(output, [x, y]) == [1.0, 0.0]
}

test "dual numbers give the slope in any direction" {
  var forward = autodiff.Forward {}
  output = height(edit forward, [autodiff.Dual(0.0, rate: 2.0), autodiff.Dual(3.0, rate: -1.0)])
  expect output.slope() == 2.0
}
