// Runs each mode at a size where a cost that's quadratic in the tape, or a sweep that recursed,
// would never finish. Except in a log-sum-exp, the arithmetic here is exact, so the answers have to
// be too.

import autodiff {
  Mode, Scalar, derivative, evaluate, forward_jacobian, gradient, hessian, hessian_product,
  reverse_jacobian,
}
import ../bench/rosenbrock { rosenbrock }

data Wrong { what: Text }

fn check_a_million_inputs() {
  xs = List.filled_by(1_000_000, i => F64(i % 7) / 4.0)
  var slopes = List.filled(xs.size, 0.0)
  for i in 1..xs.size {
    across = xs[i] - xs[i - 1] * xs[i - 1]
    slopes[i] += 200.0 * across
    slopes[i - 1] += 2.0 * (xs[i - 1] - 1.0) - 400.0 * xs[i - 1] * across
  }

  found = gradient(rosenbrock, xs)
  if found.value != evaluate(rosenbrock, xs) { fail Wrong { what: "Rosenbrock's value" } }
  if found.slopes != slopes { fail Wrong { what: "Rosenbrock's gradient" } }
}

fn long_chain<M: Mode>(edit m: M, x: M.Number) -> M.Number {
  var total = x
  for _ in 1..5_000_000 { total = m.add(total, x) }
  total
}

fn check_a_long_chain() {
  forward = derivative(long_chain, 1.0).slope
  backward = gradient((edit m, xs) => long_chain(edit m, xs[0]), [1.0]).slopes[0]
  if forward != 5e6 or backward != 5e6 { fail Wrong { what: "a long chain's slope" } }
}

// Takes the reciprocal two million times, and each partial is 2^1200 or 2^-1200 in size.
fn reciprocals<M: Mode>(edit m: M, x: M.Number) -> M.Number {
  var y = x
  for _ in 0..1_000_000 { y = m.powi(m.div(m.constant(1.0), y), -1) }
  y
}

fn check_a_chain_of_extreme_quotients() {
  far = F64(1).ldexp(600)
  forward = derivative((edit m, x) => reciprocals(edit m, m.scale(x, far)), 1.0).slope
  backward = gradient((edit m, xs) => reciprocals(edit m, xs[0]), [far]).slopes[0]
  if forward != far or backward != 1.0 { fail Wrong { what: "a chain of extreme quotients" } }
}

// Output i is the sum of the squares of inputs 0 to i.
fn running_squares<M: Mode>(edit m: M, xs: [M.Number]) -> List<M.Number> {
  var total = m.constant(0.0)
  xs.map(x => {
    total = m.add(total, m.square(x))
    total
  })
}

fn check_a_large_jacobian() {
  xs = List.filled_by(1000, i => F64(i))
  rows =
    List.filled_by(1000, i => List.filled_by(1000, j => if j <= i { 2.0 * xs[j] } else { 0.0 }))
  if forward_jacobian(running_squares, xs).rows != rows { fail Wrong { what: "forward Jacobian" } }
  if reverse_jacobian(running_squares, xs).rows != rows { fail Wrong { what: "reverse Jacobian" } }
}

// The sum of the squares of the differences between neighbors.
fn roughness<M: Mode>(edit m: M, xs: [M.Number]) -> M.Number {
  var total = m.constant(0.0)
  for i in 1..xs.size { total = m.add(total, m.square(m.sub(xs[i], xs[i - 1]))) }
  total
}

fn check_a_product_of_a_million_inputs() {
  size = 1_000_000
  start = Clock.monotonic()
  found = hessian_product(roughness, List.filled(size, 1.0), List.filled_by(size, i => F64(i)))
  if Clock.monotonic() - start >= 10s { fail Wrong { what: "a long product's time" } }
  if found.product != [-2.0] + List.filled(size - 2, 0.0) + [2.0] {
    fail Wrong { what: "a long product" }
  }
}

// The same as one primitive, which lists two million pairs or none.
fn roughness_at_once<M: Mode>(edit m: M, xs: [M.Number], has_pairs: Bool) -> M.Number {
  plain = gradient(roughness, xs.map(x => x.value()))
  partials = List.filled_by(xs.size, i => (xs[i], plain.slopes[i]))
  if not has_pairs { return m.primitive(plain.value, partials) }
  diagonal = List.filled_by(xs.size, i => (i, i, if 0 < i < xs.size - 1 { 4.0 } else { 2.0 }))
  m.curved_primitive(
    plain.value,
    partials,
    diagonal + List.filled_by(xs.size - 1, i => (i, i + 1, -2.0)),
  )
}

fn check_a_primitive_of_a_million_operands() {
  (at, direction) = (List.filled(1_000_000, 1.0), List.filled_by(1_000_000, i => F64(i % 7)))
  known = hessian_product((edit m, xs) => roughness_at_once(edit m, xs, true), at, direction)
  if known != hessian_product(roughness, at, direction) { fail Wrong { what: "a wide primitive" } }
  unknown = hessian_product((edit m, xs) => roughness_at_once(edit m, xs, false), at, direction)
  if not unknown.product.all(x => x.is_nan()) { fail Wrong { what: "unknown second partials" } }
}

fn check_a_large_hessian() {
  size = 2000
  rows = List.filled_by(size, i => List.filled_by(size, j => match (i - j).abs() {
    0 => if 0 < i < size - 1 { 4.0 } else { 2.0 }
    1 => -2.0
    else => 0.0
  }))

  if hessian(roughness, List.filled(size, 1.0)).rows != rows {
    fail Wrong { what: "a large Hessian" }
  }
}

fn is_within(found: F64, expected: F64, relative: F64) -> Bool {
  found.is_near(expected, relative * expected.abs())
}

// It has a trillion second partials. All but the first term are equal, so that the roundings in a
// plain sum of their exponentials would pile up.
fn check_a_log_sum_exp_of_a_million_terms() {
  others = 1_000_000
  for term in [0.0, -0.1, -60.0] {
    (at, direction) = ([0.0] + List.filled(others, term), [1.0] + List.filled(others, 0.0))
    found = hessian_product((edit m, xs) => m.log_sum_exp(xs), at, direction)

    rest = F64(others) * term.exp()
    (first, share) = (1.0 / (1.0 + rest), term.exp() / (1.0 + rest))
    if not is_within(found.value, rest.log1p(), 1e-15) { fail Wrong { what: "a long log-sum-exp" } }

    has_shares = is_within(found.slopes[0], first, 1e-15)
      and found.slopes[1..].all(slope => is_within(slope, share, 1e-15))
    if not has_shares { fail Wrong { what: "a long log-sum-exp's shares" } }

    has_product = found.product[0].is_near(first - first * first, 1e-15 * first)
      and found.product[1..].all(entry => is_within(entry, -first * share, 2e-15))
    if not has_product { fail Wrong { what: "a long log-sum-exp's product" } }
  }
}

fn check_a_large_hessian_of_a_log_sum_exp() {
  size = 2048
  share = 1.0 / F64(size)
  rows = List.filled_by(size, i => List.filled_by(size, j => {
    if i == j { share - share * share } else { -share * share }
  }))

  if hessian((edit m, xs) => m.log_sum_exp(xs), List.filled(size, 1.0)).rows != rows {
    fail Wrong { what: "a log-sum-exp's large Hessian" }
  }
}

// Nothing comes through the masked terms or the cancelled ones, so only the maximums count.
fn mostly_flat<M: Mode>(edit m: M, xs: [M.Number]) -> M.Number {
  unreachable = m.log_sum_exp(xs.map(x => m.offset(x, -F64.infinity())))
  cancelled = m.sum(xs.map(x => m.sqrt(m.mul(m.constant(0.0), x))))
  greatest = m.sum(xs.map(x => m.max(x, m.constant(0.0))))
  m.add(m.log_sum_exp([unreachable, cancelled]), greatest)
}

fn check_a_million_masks_zeros_and_maximums() {
  at = List.filled_by(1_000_000, i => F64(i % 7 - 3))
  found = hessian_product(mostly_flat, at, at)
  if found.slopes != at.map(x => if x >= 0.0 { 1.0 } else { 0.0 }) {
    fail Wrong { what: "slopes past masks and zeros" }
  }

  if found.product.any(x => x != 0.0) { fail Wrong { what: "a product past masks and zeros" } }
}

fn check_an_overflowing_sum_of_a_million_terms() {
  at = List.filled(1_000_000, 1e303)
  found = hessian_product((edit m, xs) => m.sum(xs), at, at)
  if not (found.slopes + found.product).all(x => x.is_nan()) {
    fail Wrong { what: "a long sum's overflow" }
  }
}

fn main() {
  check_a_million_inputs()
  check_a_long_chain()
  check_a_chain_of_extreme_quotients()
  check_a_large_jacobian()
  check_a_product_of_a_million_inputs()
  check_a_primitive_of_a_million_operands()
  check_a_large_hessian()
  check_a_log_sum_exp_of_a_million_terms()
  check_a_large_hessian_of_a_log_sum_exp()
  check_a_million_masks_zeros_and_maximums()
  check_an_overflowing_sum_of_a_million_terms()
}
