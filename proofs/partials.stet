// Each built-in function gives its mode the partial derivatives that are listed here, for all
// operands. A proof about floats needs them rounded as the code rounds them, so these claims can't
// show that a formula is the right one. tests/functions.tests measures that.

import ../autodiff { Mode }
import ./log_sum_exp_formula { largest, total_of, weights_of }
import ./operations { Operation, apply }
import ./spy { Named, Spy }

// Each function but min and max is one primitive, and returns its result. A quotient or a power
// whose partial is split is two, and a step that a constant 0 cancels is none. The partials of
// one that overflows are NaN.
pub fn built_in(edit spy: Spy, operation: Operation, a: Named, b: Named) -> Named {
  require operation is not :min | :max

  spec formulas = partials_of(operation, a.primal, b.primal)
  spec partials = paired(a, b, formulas)
  spec is_unary = formulas.1 is none
  claim match split_of(operation, a.primal, b.primal) {
    _ if is_cancelled(operation, a, b) => is_no_call(old spy, spy, result)
    _ if is_unary and overflows(result, [a.primal]) => has_no_partials(old spy, spy, result, [a])
    _ if overflows(result, [a.primal, b.primal]) => has_no_partials(old spy, spy, result, [a, b])
    some(split) => is_two_calls(old spy, spy, result, partials, split)
    none => is_one_call(old spy, spy, result, partials)
  }

  apply(edit spy, operation, a, b)
}

// A constant 0 times a finite number, divided by one, or raised to its power, where that's 0.
spec fn is_cancelled(operation: Operation, a: Named, b: Named) -> Bool {
  (is_a_zero, is_b_zero) = (a.id == 0 and a.primal == 0.0, b.id == 0 and b.primal == 0.0)
  a.primal.is_finite() and b.primal.is_finite() and match operation {
    :mul => is_a_zero or is_b_zero
    :div => is_a_zero and b.primal != 0.0
    :pow => is_a_zero and a.primal.pow(b.primal) == 0.0
    else => false
  }
}

// The result is a constant, which no operand has a part in.
spec fn is_no_call(before: Spy, after: Spy, returned: Named) -> Bool {
  identical(after, before) and returned.id == 0
}

spec fn is_one_call(before: Spy, after: Spy, returned: Named, partials: [(Int, F64)]) -> Bool {
  identical(after.calls, before.calls + [partials]) and returned.id == after.calls.size
}

spec fn overflows(returned: Named, operands: [F64]) -> Bool {
  returned.primal.abs() == F64.infinity() and every operand in operands { operand.is_finite() }
}

spec fn has_no_partials(before: Spy, after: Spy, returned: Named, operands: [Named]) -> Bool {
  is_one_call(before, after, returned, operands.map(operand => (operand.id, F64.nan())))
}

// The partial of the operand at this position is replaced by two factors.
spec data Split { at: Int, first: F64, second: F64 }

spec fn is_two_calls(
  before: Spy,
  after: Spy,
  returned: Named,
  partials: [(Int, F64)],
  split: Split,
) -> Bool {
  (operand, _) = partials.get(split.at) else return false
  last = partials[..split.at] + [(before.calls.size + 1, split.second)] + partials[split.at + 1..]
  identical(after.calls, before.calls + [[(operand, split.first)], last])
    and returned.id == after.calls.size
}

spec fn paired(a: Named, b: Named, partials: (F64, F64?)) -> [(Int, F64)] {
  by_b = partials.1 else return [(a.id, partials.0)]
  [(a.id, partials.0), (b.id, by_b)]
}

// With respect to a, and to b if the function has a second operand.
spec fn partials_of(operation: Operation, a: F64, b: F64) -> (F64, F64?) {
  match operation {
    :add => (1.0, 1.0)
    :sub => (1.0, -1.0)
    :mul => (b, a)
    :div => (1.0 / b, -(a / b) / b)
    :neg => (-1.0, none)
    :offset => (1.0, none)
    :scale => (-1.5, none)
    :square => (2.0 * a, none)
    :sqrt => (0.5 / a.sqrt(), none)
    :cube => (power_rule(a, 3), none)
    :inverse_square => (power_rule(a, -2), none)
    :pow => (by_base(a, b), if a == 0.0 and b > 0.0 { 0.0 } else { a.pow(b) * a.ln() })
    :exp | :expm1 => (a.exp(), none)
    :ln => (1.0 / a, none)
    :log1p => (1.0 / (1.0 + a), none)
    :sin => (a.cos(), none)
    :cos => (-a.sin(), none)
    :tan => (1.0 + a.tan() * a.tan(), none)
    :asin => (1.0 / ((1.0 - a) * (1.0 + a)).sqrt(), none)
    :acos => (-(1.0 / ((1.0 - a) * (1.0 + a)).sqrt()), none)
    :atan => (1.0 / (1.0 + a * a), none)
    :atan2 => (turn_rate(b, b, a), turn_rate(-a, b, a))
    :hypot => (cosine(a, a, b), cosine(b, a, b))
    :sinh => (a.cosh(), none)
    :cosh => (a.sinh(), none)
    :tanh => ((1.0 / a.cosh()) * (1.0 / a.cosh()), none)
    :abs => (if a > 0.0 { 1.0 } else if a < 0.0 { -1.0 } else { a }, none)
    :min | :max => (F64.nan(), F64.nan())
  }
}

spec fn split_of(operation: Operation, a: F64, b: F64) -> Split? {
  match operation {
    :div => power_split(1, b, -1.0, a / b)
    :cube => power_split(0, a, 3.0, a.powi(3))
    :inverse_square => power_split(0, a, -2.0, a.powi(-2))
    :pow => power_split(0, a, b, a.pow(b))
    else => none
  }
}

// The factors of y value / x, if that's beyond 2^1000 or 2^-1000, and all three are normal floats.
spec fn power_split(at: Int, x: F64, y: F64, value: F64) -> Split? {
  (size, limit) = ((y * value).abs(), F64(1).ldexp(1000))
  if not (size > x.abs() * limit or size * limit < x.abs()) { return none }
  if not (is_normal(x) and is_normal(y) and is_normal(value)) { return none }

  if size * limit < x.abs() {
    return Split { at, first: y * value * limit / x, second: 1.0 / limit }
  }

  Split { at, first: y * (value / (x * limit)), second: limit }
}

spec fn is_normal(x: F64) -> Bool { x.is_finite() and x.abs() >= F64.smallest_normal() }

// n xⁿ⁻¹
spec fn power_rule(x: F64, n: Int) -> F64 {
  if n == 0 { 0.0 } else if n > 0 { F64(n) * x.powi(n - 1) } else { F64(n) * (x.powi(n) / x) }
}

// y xʸ⁻¹
spec fn by_base(x: F64, y: F64) -> F64 {
  if y == 0.0 { return 0.0 }
  power = x.pow(y)
  if is_normal(power) or 0.5 < x.abs() < 2.0 {
    if (power / x).is_finite() { y * (power / x) } else { y * power / x }
  } else {
    y * x.pow(y - 1.0)
  }
}

// One side of a right triangle, over its hypotenuse.
spec fn cosine(side: F64, x: F64, y: F64) -> F64 {
  if x.hypot(y) == 0.0 { return 0.0 }
  (factor, radius) = scaled_triangle(x, y)
  side * factor / radius
}

// One side, over the square of the hypotenuse.
spec fn turn_rate(side: F64, x: F64, y: F64) -> F64 {
  (factor, radius) = scaled_triangle(x, y)
  side * factor / radius / radius * factor
}

// A factor that makes the hypotenuse a normal float, and that hypotenuse.
spec fn scaled_triangle(x: F64, y: F64) -> (F64, F64) {
  radius = x.hypot(y)
  if is_normal(radius) { return (1.0, radius) }
  factor = if radius < 1.0 { 1.0 / F64.epsilon() } else { 0.5 }
  (factor, (x * factor).hypot(y * factor))
}

// These are a primitive of just the operand that they choose, which is the first in a tie. A NaN
// spoils the slopes of both.
pub fn min_or_max(edit spy: Spy, is_min: Bool, a: Named, b: Named) -> Named {
  spec is_b_chosen = if is_min { b.primal < a.primal } else { b.primal > a.primal }
  claim if a.primal.is_nan() or b.primal.is_nan() {
    has_no_partials(old spy, spy, result, [a, b])
  } else {
    is_one_call(old spy, spy, result, [(if is_b_chosen { b.id } else { a.id }, 1.0)])
  }

  if is_min { spy.min(a, b) } else { spy.max(a, b) }
}

// An Operation fixes the plain numbers that these three take, so they're proved here for all
// others.

pub fn offset(edit spy: Spy, x: Named, amount: F64) -> Named {
  claim if overflows(result, [x.primal, amount]) {
    has_no_partials(old spy, spy, result, [x])
  } else {
    is_one_call(old spy, spy, result, [(x.id, 1.0)])
  }

  spy.offset(x, amount)
}

pub fn scale(edit spy: Spy, x: Named, factor: F64) -> Named {
  claim if factor == 0.0 and x.primal.is_finite() {
    is_no_call(old spy, spy, result)
  } else if overflows(result, [x.primal, factor]) {
    has_no_partials(old spy, spy, result, [x])
  } else {
    is_one_call(old spy, spy, result, [(x.id, factor)])
  }

  spy.scale(x, factor)
}

pub fn powi(edit spy: Spy, x: Named, exponent: Int) -> Named {
  spec partials = [(x.id, power_rule(x.primal, exponent))]
  spec extreme = power_split(0, x.primal, F64(exponent), x.primal.powi(exponent))
  claim if extreme is some(split) { is_two_calls(old spy, spy, result, partials, split) }
  spec is_overflow = overflows(result, [x.primal])
  claim if is_overflow { has_no_partials(old spy, spy, result, [x]) }
  claim if extreme is none and not is_overflow { is_one_call(old spy, spy, result, partials) } by {
    prove if exponent == 0 { identical(F64(exponent) * 0.0, 0.0) }
  }

  spy.powi(x, exponent)
}

// A sum starts from a constant, and adds each term once, with a partial of 1. If it overflows,
// its result is one more primitive, which has NaN for every term.
pub fn sum(terms: [Named]) -> (Spy, Named) {
  spec is_overflow = overflows(result.1, terms.map(term => term.primal))
  claim result.0.calls.size == terms.size + if is_overflow { 1 } else { 0 }
  claim result.1.id == result.0.calls.size
  claim if is_overflow {
    identical(result.0.calls[terms.size], terms.map(term => (term.id, F64.nan())))
  }

  claim every i, term in terms { identical(result.0.calls[i], [(i, 1.0), (term.id, 1.0)]) }

  var spy = Spy { calls: [] }
  total = spy.sum(terms)
  (spy, total)
}

// A log-sum-exp is one primitive, however many terms it has, or a constant if it has none.
pub fn log_sum_exp(edit spy: Spy, terms: [Named]) -> Named {
  spec values = terms.map(term => term.primal)
  claim if terms.is_empty() {
    is_no_call(old spy, spy, result)
  } else {
    is_one_call(old spy, spy, result, terms.map(term => (term.id, share_of(term.primal, values))))
  }

  spy.log_sum_exp(terms)
}

spec fn share_of(term: F64, terms: [F64]) -> F64 {
  if terms.all(other => other == -F64.infinity()) { return 0.0 }
  if not largest(terms).is_finite() { return F64.nan() }
  (term - largest(terms)).exp() / (1.0 + total_of(weights_of(terms)).less_one())
}
