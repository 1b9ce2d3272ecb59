// Times a reverse gradient and a Hessian's product against one plain evaluation, as the number of
// inputs grows.

import autodiff { Mode, evaluate, gradient, hessian_product }
import extra/timing
import ./rosenbrock { rosenbrock }

fn rosenbrock_by_hand(xs: [F64]) -> F64 {
  var total = 0.0
  for i in 1..xs.size {
    across = xs[i] - xs[i - 1] * xs[i - 1]
    along = xs[i - 1] - 1.0
    total += across * across * 100.0 + along * along
  }

  total
}

// Here most of the time goes on the functions themselves.
fn waves<M: Mode>(edit m: M, xs: [M.Number]) -> M.Number {
  var total = m.constant(0.0)
  for x in xs { total = m.add(total, m.mul(m.exp(x), m.sin(x))) }
  total
}

fn waves_by_hand(xs: [F64]) -> F64 {
  var total = 0.0
  for x in xs { total += x.exp() * x.sin() }
  total
}

fn main() {
  options = timing.Options { rounds: 10 }
  for size in [100, 10_000, 1_000_000] {
    points = timing.inputs([List.filled_by(size, i => F64(i % 7) / 7.0)])
    direction = List.filled(size, 1.0)
    cheap = timing.run(options, (edit bench) => {
      bench.time("by hand", points, at => rosenbrock_by_hand(at))
      bench.time("evaluate", points, at => evaluate(rosenbrock, at))
      bench.time("gradient", points, at => gradient(rosenbrock, at))
      bench.time("product", points, at => hessian_product(rosenbrock, at, direction))
    })

    costly = timing.run(options, (edit bench) => {
      bench.time("by hand", points, at => waves_by_hand(at))
      bench.time("evaluate", points, at => evaluate(waves, at))
      bench.time("gradient", points, at => gradient(waves, at))
      bench.time("product", points, at => hessian_product(waves, at, direction))
    })

    Console.print("Rosenbrock, {size} inputs\n{cheap.comparison_text("evaluate")}")
    Console.print("Waves, {size} inputs\n{costly.comparison_text("evaluate")}")
  }
}
