// Compares both modes, and second derivatives, with the chain rule as it's worked by hand, on
// random programs.

import autodiff {
  Jacobian, Mode, evaluate, forward_jacobian, gradient, hessian, hessian_product, reverse_jacobian,
}
import random
import ./helpers { are_identical, are_same, differentiate, is_same }
import ../proofs/operations { Operation, apply, plain_value }
import ../proofs/programs { Step, run }

// A table of derivatives, with REFERENCE.md's choices at kinks. Each entry pairs an operand's
// position with its partial derivative.
fn textbook_partials(operation: Operation, i: Size, j: Size, values: [F64]) -> List<(Size, F64)> {
  (a, b) = (values[i], values[j])
  match operation {
    :add => [(i, 1.0), (j, 1.0)]
    :sub => [(i, 1.0), (j, -1.0)]
    :mul => [(i, b), (j, a)]
    :div => [(i, 1.0 / b), (j, -a / (b * b))]
    :neg => [(i, -1.0)]
    :offset => [(i, 1.0)]
    :scale => [(i, -1.5)]
    :square => [(i, a + a)]
    :sqrt => [(i, 1.0 / (2.0 * a.sqrt()))]
    :cube => [(i, 3.0 * a * a)]
    :inverse_square => [(i, -2.0 / (a * a * a))]
    :pow => [
      (i, if b == 0.0 { 0.0 } else { b * a.pow(b - 1.0) }),
      (j, if a == 0.0 and b > 0.0 { 0.0 } else { a.pow(b) * a.ln() }),
    ]
    :exp | :expm1 => [(i, a.exp())]
    :ln => [(i, 1.0 / a)]
    :log1p => [(i, 1.0 / (a + 1.0))]
    :sin => [(i, a.cos())]
    :cos => [(i, -a.sin())]
    :tan => [(i, a.cos().powi(-2))]
    :asin => [(i, 1.0 / a.mul_add(-a, 1.0).sqrt())]
    :acos => [(i, -1.0 / a.mul_add(-a, 1.0).sqrt())]
    :atan => [(i, 1.0 / (a * a + 1.0))]
    :atan2 => [(i, b / (a * a + b * b)), (j, -a / (a * a + b * b))]
    :hypot if a == 0.0 and b == 0.0 => [(i, 0.0), (j, 0.0)]
    :hypot => [(i, a / (a * a + b * b).sqrt()), (j, b / (a * a + b * b).sqrt())]
    :sinh => [(i, a.cosh())]
    :cosh => [(i, a.sinh())]
    :tanh => [(i, 2.0 / ((2.0 * a).cosh() + 1.0))]
    :abs => [(i, if a > 0.0 { 1.0 } else if a < 0.0 { -1.0 } else { 0.0 })]
    :min | :max if a.is_nan() or b.is_nan() => [(i, 1.0), (j, 1.0)]
    :min => [(if b < a { j } else { i }, 1.0)]
    :max => [(if b > a { j } else { i }, 1.0)]
  }
}

// The textbook's value rounds differently, and later steps need the package's own to the last bit.
// So this returns that, once it has compared the two.
fn checked_log_sum_exp(terms: [F64]) -> F64 {
  found = evaluate((edit m, xs) => m.log_sum_exp(xs), terms)
  textbook = terms.sum(term => term.exp()).ln()
  expect if textbook.is_finite() {
    found.is_near(textbook, 1e-15 * (1.0 + textbook.abs()))
  } else {
    is_same(found, textbook)
  }

  found
}

// Each term's exponential over the sum of them all. Those of a sum that's 0 are 0, and one that
// isn't finite has none.
fn textbook_shares(terms: [Size], values: [F64]) -> List<(Size, F64)> {
  total = terms.sum(at => values[at].exp())
  if total == 0.0 { return terms.map(at => (at, 0.0)) }
  terms.map(at => (at, if total.is_finite() { values[at].exp() / total } else { F64.nan() }))
}

// What a step should give, by F64's own arithmetic.
fn plain_step(step: Step, values: [F64]) -> F64 {
  match step {
    :constant(value) => value
    :built_in(operation, a, b) => plain_value(operation, values[a], values[b])
    :log_sum_exp(terms) => checked_log_sum_exp(terms.map(at => values[at]))
    :branch(test, a, b) => if values[test] > 0.0 { values[a] } else { values[b] }
    :custom(a, b, c) | :curved(a, b, c) => values[a] * values[b] + values[c]
  }
}

// A program, with each of its numbers and their partial derivatives worked out by hand.
data Worked {
  inputs: List<F64>,
  program: List<Step>,
  values: List<F64>,
  partials: List<List<(Size, F64)>>,
}

fn Worked.push(edit self, step: Step) {
  value = plain_step(step, @values)
  partials: List<(Size, F64)> = match step {
    :constant(_) => []
    :built_in(operation, a, b) if value == 0.0 and @cancels(operation, a, b) => []
    :built_in(operation, a, b) => textbook_partials(operation, a, b, @values)
    :log_sum_exp(terms) => textbook_shares(terms, @values)
    :branch(test, a, b) => [(if @values[test] > 0.0 { a } else { b }, 1.0)]
    :custom(a, b, c) | :curved(a, b, c) => [(a, @values[b]), (b, @values[a]), (c, 1.0)]
  }

  is_undefined = @is_undefined(step, value, partials)
  @partials.push(if is_undefined { partials.map(((at, _)) => (at, F64.nan())) } else { partials })
  @values.push(value)
  @program.push(step)
}

// Whether a step is outside its domain or has overflowed, so that it has no partials. A branch only
// picks a number, and a user's primitive keeps its partials unless it's NaN.
fn Worked.is_undefined(self, step: Step, value: F64, partials: [(Size, F64)]) -> Bool {
  match step {
    :branch(_, _, _) => false
    :custom(_, _, _) | :curved(_, _, _) => value.is_nan()
    else => value.is_nan()
      or (not value.is_finite() and partials.all(((at, _)) => @values[at].is_finite()))
  }
}

// Whether it's a constant 0 times a finite number, divided by one, or raised to its power.
fn Worked.cancels(self, operation: Operation, a: Size, b: Size) -> Bool {
  is_pair = @values[a].is_finite() and @values[b].is_finite()
  is_pair and match operation {
    :mul => @is_constant_zero(a) or @is_constant_zero(b)
    :div | :pow => @is_constant_zero(a)
    else => false
  }
}

fn Worked.is_constant_zero(self, number: Size) -> Bool {
  @values[number] == 0.0
    and every input in 0..@inputs.size { @path_products(input, number).is_empty() }
}

// The chain rule: each path from an input to an output adds the product of the partials along it.
fn Worked.path_products(self, input: Size, output: Size) -> List<F64> {
  if output == input { return [1.0] }
  @partials[output].flat_map(((operand, partial)) => {
    @path_products(input, operand).map(product => product * partial)
  })
}

// Half are small whole numbers, which land on kinks, ties, poles and the edges of domains.
fn random_number(edit rng: random.Rng) -> F64 {
  if rng.below(2) == 0 { F64(rng.below(5) - 2) } else { 4.0 * rng.float() - 2.0 }
}

fn random_step(edit rng: random.Rng, numbers: Size) -> Step {
  // Favoring recent numbers makes for long chains.
  a = numbers - 1 - rng.below(min(numbers, 3))
  (b, c) = (rng.below(numbers), rng.below(numbers))
  match rng.below(13) {
    0 => :constant(random_number(edit rng))
    1 => :branch(c, a, b)
    2 => if rng.below(2) == 0 { :custom(a, b, c) } else { :curved(a, b, c) }
    3 => :log_sum_exp([b, a, c, rng.below(numbers)][..rng.below(5)].map(at => Size(at)))
    4 => :constant(0.0)
    5 => :built_in([Operation.mul, :div, :pow][rng.below(3)], a, b)
    else => :built_in(Operation.all[rng.below(Operation.all.size)], a, b)
  }
}

// The rules promise agreement only while nothing overflows or underflows, and the textbook's
// formulas do that early. functions.tests has cases for numbers that are very large or very small.
fn is_moderate(x: F64) -> Bool { x == 0.0 or not x.is_finite() or 1e-6 < x.abs() < 1e2 }

fn random_program(edit rng: random.Rng) -> Worked {
  inputs = List.filled_by(1 + rng.below(3), _ => random_number(edit rng))
  var worked = Worked { inputs, program: [], values: inputs, partials: inputs.map(_ => []) }
  for _ in 0..12 {
    step = random_step(edit rng, worked.values.size)
    if is_moderate(plain_step(step, worked.values)) { worked.push(step) }
  }

  worked
}

fn expect_chain_rule(found: Jacobian, worked: Worked) {
  expect are_same(found.values, worked.values) and found.rows.size == worked.values.size
  for output, row in found.rows {
    expect row.size == worked.inputs.size
    for input, slope in row {
      products = worked.path_products(input, output)

      // Rounding is relative to the terms, since they may cancel. With no paths it's exactly 0.
      if products.all(product => product.is_finite()) {
        expect slope.is_near(products.sum(), 1e-13 * products.sum(product => product.abs()))
      } else {
        expect slope.is_nan()
      }
    }
  }
}

test "both modes match the chain rule, and are NaN just where it has no answer" (seed: u32) {
  var rng = random.new(seed)
  for _ in 0..40 {
    worked = random_program(edit rng)
    (program, inputs) = (worked.program, worked.inputs)
    expect are_same(evaluate((edit m, xs) => run(edit m, program, xs), inputs), worked.values)
    expect_chain_rule(forward_jacobian((edit m, xs) => run(edit m, program, xs), inputs), worked)
    expect_chain_rule(reverse_jacobian((edit m, xs) => run(edit m, program, xs), inputs), worked)
  }
}

test "the modes agree on each operation, for any floats at all" (a: F64, b: F64) {
  for operation in Operation.all {
    expect is_same(differentiate(operation, a, b).value, plain_value(operation, a, b))
  }
}

// The terms of a step's second partials. Each has the positions of two operands, in order.
type SecondPartials = List<(Size, Size, F64)>

fn mixed(i: Size, j: Size, terms: [F64]) -> SecondPartials {
  terms.flat_map(term => [(i, j, term), (j, i, term)])
}

// A table of second derivatives, with the choices of REFERENCE.md and NOTES.md.
fn textbook_second_partials(
  operation: Operation,
  i: Size,
  j: Size,
  values: [F64],
) -> SecondPartials {
  (a, b) = (values[i], values[j])
  squared = a * a + b * b
  match operation {
    :add | :sub | :neg | :offset | :scale | :min | :max => []
    :mul => mixed(i, j, [1.0])
    :div => mixed(i, j, [-1.0 / (b * b)]) + [(j, j, 2.0 * a / (b * b * b))]
    :square => [(i, i, 2.0)]
    :sqrt => [(i, i, -0.25 * a.pow(-1.5))]
    :cube => [(i, i, 6.0 * a)]
    :inverse_square => [(i, i, 6.0 / (a * a * a * a))]
    :pow => {
      by_aa = if b == 0.0 or b == 1.0 { 0.0 } else { b * (b - 1.0) * a.pow(b - 2.0) }
      by_ab = if a == 0.0 and b > 1.0 { 0.0 } else { b * a.pow(b - 1.0) * a.ln() }
      by_bb = if a == 0.0 and b > 0.0 { 0.0 } else { a.pow(b) * a.ln() * a.ln() }
      mixed(i, j, [a.pow(b - 1.0), by_ab]) + [(i, i, by_aa), (j, j, by_bb)]
    }
    :exp | :expm1 => [(i, i, a.exp())]
    :ln => [(i, i, -1.0 / (a * a))]
    :log1p => [(i, i, -(a + 1.0).powi(-2))]
    :sin => [(i, i, -a.sin())]
    :cos => [(i, i, -a.cos())]
    :tan => [(i, i, 2.0 * a.sin() / a.cos().powi(3))]
    :asin => [(i, i, a * a.mul_add(-a, 1.0).pow(-1.5))]
    :acos => [(i, i, -a * a.mul_add(-a, 1.0).pow(-1.5))]
    :atan => [(i, i, -2.0 * a / (a * a + 1.0).powi(2))]
    :atan2 => mixed(i, j, [a * a / squared.powi(2), -b * b / squared.powi(2)])
      + [(i, i, -2.0 * a * b / squared.powi(2)), (j, j, 2.0 * a * b / squared.powi(2))]
    :hypot => mixed(i, j, [-a * b / squared.pow(1.5)])
      + [(i, i, b * b / squared.pow(1.5)), (j, j, a * a / squared.pow(1.5))]
    :sinh => [(i, i, a.sinh())]
    :cosh => [(i, i, a.cosh())]
    :tanh => [(i, i, -2.0 * a.tanh() / a.cosh().powi(2))]
    :abs => if a == 0.0 { [(i, i, F64.nan())] } else { [] }
  }
}

fn Worked.second_partials(self, number: Size) -> SecondPartials {
  operands = @partials[number].map(((at, _)) => at)
  if operands.is_empty() { return [] }
  unknown = operands.flat_map(i => operands.map(j => (i, j, F64.nan())))
  step = @program[number - @inputs.size]
  if @is_undefined(step, @values[number], @partials[number]) { return unknown }
  match step {
    :constant(_) | :branch(_, _, _) => []
    :custom(_, _, _) => unknown
    :log_sum_exp(_) => {
      shares = @partials[number]
      shares.flat_map(((i, p)) => shares.map(((j, q)) => (i, j, -p * q)) + [(i, i, p)])
    }
    :curved(a, b, _) => mixed(a, b, [1.0])
    :built_in(operation, a, b) => textbook_second_partials(operation, a, b, @values)
  }
}

// A sum, and the sum of its terms' sizes, which rounding is relative to.
data Total { sum: F64 = 0.0, size: F64 = 0.0 }

fn Total.matches(self, found: F64) -> Bool {
  if @size.is_finite() { found.is_near(@sum, 1e-13 * @size) } else { found.is_nan() }
}

// The chain rule has a term for each second partial, each path to its operands from inputs i and j,
// and each path from its step to the output.
fn Worked.second_derivative(self, i: Size, j: Size, output: Size) -> Total {
  var total = Total {}
  for number in @inputs.size..=output {
    for (a, b, partial) in @second_partials(number) {
      paths = [@path_products(i, a), @path_products(j, b), @path_products(number, output)]
      if paths.any(products => products.is_empty()) { continue }
      var term = partial, size = partial.abs()
      for products in paths {
        term *= products.sum()
        size *= products.sum(product => product.abs())
      }

      total = Total { sum: total.sum + term, size: total.size + size }
    }
  }

  has_slope = @path_products(i, output).all(product => product.is_finite())
  if i == j and not has_slope { Total { size: F64.nan() } } else { total }
}

fn expect_second_chain_rule(worked: Worked, output: Size, direction: [F64]) {
  (program, at) = (worked.program, worked.inputs)
  found = hessian((edit m, xs) => run(edit m, program, xs)[output], at)
  along = hessian_product((edit m, xs) => run(edit m, program, xs)[output], at, direction)
  first = gradient((edit m, xs) => run(edit m, program, xs)[output], at)
  expect are_identical([found.value] + found.slopes, [first.value] + first.slopes)
  expect are_identical([along.value] + along.slopes, [first.value] + first.slopes)

  for i in 0..at.size {
    var product = Total {}
    for j, rate in direction {
      entry = worked.second_derivative(i, j, output)
      expect entry.matches(found.rows[i][j]) and is_same(found.rows[i][j], found.rows[j][i])
      if rate == 0.0 { continue }
      product.sum += entry.sum * rate
      product.size += entry.size * rate.abs()
    }

    expect product.matches(along.product[i])
  }
}

test "Hessians and products match the chain rule, and are NaN just where it has no answer" (
  seed: u32,
) {
  var rng = random.new(seed)
  for _ in 0..10 {
    worked = random_program(edit rng)
    for output in 0..worked.values.size {
      expect_second_chain_rule(worked, output, worked.inputs.map(_ => random_number(edit rng)))
    }
  }
}

test "a Hessian has a gradient's value and slopes, for any floats at all" (a: F64, b: F64) {
  for operation in Operation.all {
    first = gradient((edit m, xs) => apply(edit m, operation, xs[0], xs[1]), [a, b])
    found = hessian((edit m, xs) => apply(edit m, operation, xs[0], xs[1]), [a, b])
    expect are_identical([found.value] + found.slopes, [first.value] + first.slopes)
    expect found.rows.all(row => row.all(entry => entry.is_finite() or entry.is_nan()))
  }
}
