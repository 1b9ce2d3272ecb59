// Gives README.md's times. It compares forward mode, a gradient and a Hessian's product with one
// plain evaluation, as the number of inputs grows, and plain evaluation with F64 code by hand.

import autodiff { Dual, Forward, Mode, evaluate, gradient, hessian_product }
import random
import extra/timing
import ./rosenbrock { rosenbrock }

fn rosenbrock_by_hand(xs: [F64]) -> F64 {
  var total = 0.0
  for i in 1..xs.size {
    across = xs[i] - xs[i - 1] * xs[i - 1]
    along = xs[i - 1] - 1.0
    total += across * across * 100.0 + along * along
  }

  total
}

// Here most of the time goes on the functions themselves.
fn waves<M: Mode>(edit m: M, xs: [M.Number]) -> M.Number {
  var total = m.constant(0.0)
  for x in xs { total = m.add(total, m.mul(m.exp(x), m.sin(x))) }
  total
}

fn waves_by_hand(xs: [F64]) -> F64 {
  var total = 0.0
  for x in xs { total += x.exp() * x.sin() }
  total
}

fn powers<M: Mode>(edit m: M, xs: [M.Number]) -> M.Number {
  var total = m.constant(0.0)
  for i in 1..xs.size { total = m.add(total, m.pow(xs[i], xs[i - 1])) }
  total
}

fn powers_by_hand(xs: [F64]) -> F64 {
  var total = 0.0
  for i in 1..xs.size { total += xs[i].pow(xs[i - 1]) }
  total
}

fn log_sum_exp_by_hand(xs: [F64]) -> F64 {
  var peak = -F64.infinity(), total = 0.0
  for x in xs {
    if x > peak { peak = x }
  }

  for x in xs { total += (x - peak).exp() }
  peak + total.ln()
}

// The slope in the direction that the inputs move.
fn forward_slope(f: fn(edit Forward, [Dual]) -> Dual, inputs: [Dual]) -> F64 {
  var forward = Forward {}
  f(edit forward, inputs).slope()
}

fn point(size: Size) -> List<F64> { List.filled_by(size, i => F64(i % 7) / 7.0) }

const options = timing.Options { rounds: 10 }

fn time_modes(size: Size) {
  points = timing.inputs([point(size)])
  duals = timing.inputs([point(size).map(x => Dual(x, rate: 1.0))])
  direction = List.filled(size, 1.0)
  cheap = timing.run(options, (edit bench) => {
    bench.time("by hand", points, at => rosenbrock_by_hand(at))
    bench.time("evaluate", points, at => evaluate(rosenbrock, at))
    bench.time("forward", duals, at => forward_slope(rosenbrock, at))
    bench.time("gradient", points, at => gradient(rosenbrock, at))
    bench.time("product", points, at => hessian_product(rosenbrock, at, direction))
  })

  costly = timing.run(options, (edit bench) => {
    bench.time("by hand", points, at => waves_by_hand(at))
    bench.time("evaluate", points, at => evaluate(waves, at))
    bench.time("forward", duals, at => forward_slope(waves, at))
    bench.time("gradient", points, at => gradient(waves, at))
    bench.time("product", points, at => hessian_product(waves, at, direction))
  })

  Console.print("Rosenbrock, {size} inputs\n{cheap.comparison_text("evaluate")}")
  Console.print("Waves, {size} inputs\n{costly.comparison_text("evaluate")}")
}

fn time_plain_powers() {
  var rng = random.new(1)
  points = timing.inputs([List.filled_by(1000, _ => 3.0 * rng.float())])
  report = timing.run(options, (edit bench) => {
    bench.time("by hand", points, at => powers_by_hand(at))
    bench.time("evaluate", points, at => evaluate(powers, at))
  })

  Console.print("Powers\n{report.comparison_text("by hand")}")
}

// It times many calls in a row, as in a loss over a batch, since a loop by hand gains most there.
fn time_plain_log_sum_exp(terms: Size) {
  var rng = random.new(1)
  batch = List.filled_by(200, _ => List.filled_by(terms, _ => 10.0 * rng.float() - 5.0))
  batches = timing.inputs([batch])
  report = timing.run(options, (edit bench) => {
    bench.time("by hand", batches, rows => rows.sum(log_sum_exp_by_hand))
    bench.time("evaluate", batches, rows => {
      rows.sum(row => evaluate((edit m, xs) => m.log_sum_exp(xs), row))
    })
  })

  Console.print("Log-sum-exp, {terms} terms\n{report.comparison_text("by hand")}")
}

fn main() {
  for size in [100, 10_000, 1_000_000] { time_modes(size) }
  time_plain_powers()
  for terms in [2, 10, 1000] { time_plain_log_sum_exp(terms) }
}
