// Runs each mode at a size where a cost that's quadratic in the tape, or a sweep that recursed,
// would never finish. All the arithmetic here is exact, so the answers have to be too.

import autodiff { Mode, derivative, evaluate, forward_jacobian, gradient, reverse_jacobian }
import ../bench/rosenbrock { rosenbrock }

data Wrong { what: Text }

fn check_a_million_inputs() {
  xs = List.filled_by(1_000_000, i => F64(i % 7) / 4.0)
  var slopes = List.filled(xs.size, 0.0)
  for i in 1..xs.size {
    across = xs[i] - xs[i - 1] * xs[i - 1]
    slopes[i] += 200.0 * across
    slopes[i - 1] += 2.0 * (xs[i - 1] - 1.0) - 400.0 * xs[i - 1] * across
  }

  found = gradient(rosenbrock, xs)
  if found.value != evaluate(rosenbrock, xs) { fail Wrong { what: "Rosenbrock's value" } }
  if found.slopes != slopes { fail Wrong { what: "Rosenbrock's gradient" } }
}

fn long_chain<M: Mode>(edit m: M, x: M.Number) -> M.Number {
  var total = x
  for _ in 1..5_000_000 { total = m.add(total, x) }
  total
}

fn check_a_long_chain() {
  forward = derivative(long_chain, 1.0).slope
  backward = gradient((edit m, xs) => long_chain(edit m, xs[0]), [1.0]).slopes[0]
  if forward != 5e6 or backward != 5e6 { fail Wrong { what: "a long chain's slope" } }
}

// Takes the reciprocal two million times, and each partial is 2^1200 or 2^-1200 in size.
fn reciprocals<M: Mode>(edit m: M, x: M.Number) -> M.Number {
  var y = x
  for _ in 0..1_000_000 { y = m.powi(m.div(m.constant(1.0), y), -1) }
  y
}

fn check_a_chain_of_extreme_quotients() {
  far = F64(1).ldexp(600)
  forward = derivative((edit m, x) => reciprocals(edit m, m.scale(x, far)), 1.0).slope
  backward = gradient((edit m, xs) => reciprocals(edit m, xs[0]), [far]).slopes[0]
  if forward != far or backward != 1.0 { fail Wrong { what: "a chain of extreme quotients" } }
}

// Output i is the sum of the squares of inputs 0 to i.
fn running_squares<M: Mode>(edit m: M, xs: [M.Number]) -> List<M.Number> {
  var total = m.constant(0.0)
  xs.map(x => {
    total = m.add(total, m.square(x))
    total
  })
}

fn check_a_large_jacobian() {
  xs = List.filled_by(1000, i => F64(i))
  rows =
    List.filled_by(1000, i => List.filled_by(1000, j => if j <= i { 2.0 * xs[j] } else { 0.0 }))
  if forward_jacobian(running_squares, xs).rows != rows { fail Wrong { what: "forward Jacobian" } }
  if reverse_jacobian(running_squares, xs).rows != rows { fail Wrong { what: "reverse Jacobian" } }
}

fn main() {
  check_a_million_inputs()
  check_a_long_chain()
  check_a_chain_of_extreme_quotients()
  check_a_large_jacobian()
}
