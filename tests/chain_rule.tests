// Compares both modes with the chain rule as it's worked by hand, on random programs.

import autodiff { Jacobian, evaluate, forward_jacobian, reverse_jacobian }
import random
import ./helpers { are_same, differentiate, is_same }
import ./operations { Operation, plain_value }
import ./programs { Step, run }

// A table of derivatives, with the README's choices at kinks. Each entry pairs an operand's
// position with its partial derivative.
fn textbook_partials(operation: Operation, i: Size, j: Size, values: [F64]) -> List<(Size, F64)> {
  (a, b) = (values[i], values[j])
  match operation {
    :add => [(i, 1.0), (j, 1.0)]
    :sub => [(i, 1.0), (j, -1.0)]
    :mul => [(i, b), (j, a)]
    :div => [(i, 1.0 / b), (j, -a / (b * b))]
    :neg => [(i, -1.0)]
    :offset => [(i, 1.0)]
    :scale => [(i, -1.5)]
    :square => [(i, a + a)]
    :sqrt => [(i, 1.0 / (2.0 * a.sqrt()))]
    :cube => [(i, 3.0 * a * a)]
    :inverse_square => [(i, -2.0 / (a * a * a))]
    :pow => [
      (i, if b == 0.0 { 0.0 } else { b * a.pow(b - 1.0) }),
      (j, if a == 0.0 and b > 0.0 { 0.0 } else { a.pow(b) * a.ln() }),
    ]
    :exp | :expm1 => [(i, a.exp())]
    :ln => [(i, 1.0 / a)]
    :log1p => [(i, 1.0 / (a + 1.0))]
    :sin => [(i, a.cos())]
    :cos => [(i, -a.sin())]
    :tan => [(i, a.cos().powi(-2))]
    :asin => [(i, 1.0 / a.mul_add(-a, 1.0).sqrt())]
    :acos => [(i, -1.0 / a.mul_add(-a, 1.0).sqrt())]
    :atan => [(i, 1.0 / (a * a + 1.0))]
    :atan2 => [(i, b / (a * a + b * b)), (j, -a / (a * a + b * b))]
    :hypot if a == 0.0 and b == 0.0 => [(i, 0.0), (j, 0.0)]
    :hypot => [(i, a / (a * a + b * b).sqrt()), (j, b / (a * a + b * b).sqrt())]
    :sinh => [(i, a.cosh())]
    :cosh => [(i, a.sinh())]
    :tanh => [(i, 2.0 / ((2.0 * a).cosh() + 1.0))]
    :abs => [(i, if a > 0.0 { 1.0 } else if a < 0.0 { -1.0 } else { 0.0 })]
    :min | :max if a.is_nan() or b.is_nan() => [(i, 1.0), (j, 1.0)]
    :min => [(if b < a { j } else { i }, 1.0)]
    :max => [(if b > a { j } else { i }, 1.0)]
  }
}

// What a step should give, by F64's own arithmetic.
fn plain_step(step: Step, values: [F64]) -> F64 {
  match step {
    :constant(value) => value
    :built_in(operation, a, b) => plain_value(operation, values[a], values[b])
    :branch(test, a, b) => if values[test] > 0.0 { values[a] } else { values[b] }
    :custom(a, b, c) => values[a] * values[b] + values[c]
  }
}

// A program, with each of its numbers and their partial derivatives worked out by hand.
data Worked {
  inputs: List<F64>,
  program: List<Step>,
  values: List<F64>,
  partials: List<List<(Size, F64)>>,
}

fn Worked.push(edit self, step: Step) {
  value = plain_step(step, @values)
  partials: List<(Size, F64)> = match step {
    :constant(_) => []
    :built_in(operation, a, b) => textbook_partials(operation, a, b, @values)
    :branch(test, a, b) => [(if @values[test] > 0.0 { a } else { b }, 1.0)]
    :custom(a, b, c) => [(a, @values[b]), (b, @values[a]), (c, 1.0)]
  }

  // A branch only picks a number, so it has no domain to be outside of.
  is_undefined = value.is_nan() and step is not :branch(_, _, _)
  @partials.push(if is_undefined { partials.map(((at, _)) => (at, F64.nan())) } else { partials })
  @values.push(value)
  @program.push(step)
}

// The chain rule: each path from an input to an output adds the product of the partials along it.
fn Worked.path_products(self, input: Size, output: Size) -> List<F64> {
  if output == input { return [1.0] }
  @partials[output].flat_map(((operand, partial)) => {
    @path_products(input, operand).map(product => product * partial)
  })
}

// Half are small whole numbers, which land on kinks, ties, poles and the edges of domains.
fn random_number(edit rng: random.Rng) -> F64 {
  if rng.below(2) == 0 { F64(rng.below(5) - 2) } else { 4.0 * rng.float() - 2.0 }
}

fn random_step(edit rng: random.Rng, numbers: Size) -> Step {
  // Favoring recent numbers makes for long chains.
  a = numbers - 1 - rng.below(min(numbers, 3))
  (b, c) = (rng.below(numbers), rng.below(numbers))
  match rng.below(10) {
    0 => :constant(random_number(edit rng))
    1 => :branch(c, a, b)
    2 => :custom(a, b, c)
    else => :built_in(Operation.all[rng.below(Operation.all.size)], a, b)
  }
}

// The rules promise agreement only while nothing overflows or underflows, and the textbook's
// formulas do that early. functions.tests has cases for numbers that are very large or very small.
fn is_moderate(x: F64) -> Bool { x == 0.0 or not x.is_finite() or 1e-6 < x.abs() < 1e2 }

fn random_program(edit rng: random.Rng) -> Worked {
  inputs = List.filled_by(1 + rng.below(3), _ => random_number(edit rng))
  var worked = Worked { inputs, program: [], values: inputs, partials: inputs.map(_ => []) }
  for _ in 0..12 {
    step = random_step(edit rng, worked.values.size)
    if is_moderate(plain_step(step, worked.values)) { worked.push(step) }
  }

  worked
}

fn expect_chain_rule(found: Jacobian, worked: Worked) {
  expect are_same(found.values, worked.values) and found.rows.size == worked.values.size
  for output, row in found.rows {
    expect row.size == worked.inputs.size
    for input, slope in row {
      products = worked.path_products(input, output)

      // Rounding is relative to the terms, since they may cancel. With no paths it's exactly 0.
      if products.all(product => product.is_finite()) {
        expect slope.is_near(products.sum(), 1e-13 * products.sum(product => product.abs()))
      } else {
        expect slope.is_nan()
      }
    }
  }
}

test "both modes match the chain rule, and are NaN just where it has no answer" (seed: u32) {
  var rng = random.new(seed)
  for _ in 0..40 {
    worked = random_program(edit rng)
    (program, inputs) = (worked.program, worked.inputs)
    expect are_same(evaluate((edit m, xs) => run(edit m, program, xs), inputs), worked.values)
    expect_chain_rule(forward_jacobian((edit m, xs) => run(edit m, program, xs), inputs), worked)
    expect_chain_rule(reverse_jacobian((edit m, xs) => run(edit m, program, xs), inputs), worked)
  }
}

test "the modes agree on each operation, for any floats at all" (a: F64, b: F64) {
  for operation in Operation.all {
    expect is_same(differentiate(operation, a, b).value, plain_value(operation, a, b))
  }
}
