// Times a gradient and a Hessian's product, since the claims only count sweeps and their steps.
// Each time is the best of many, and is compared with another from the same run, so a slow or busy
// machine doesn't matter.

import autodiff { Mode, Tape, evaluate, gradient, hessian_product }
import extra/timing

data TooSlow { what: Text, ratio: F64 }

const operations = 20_000

// Does the same work for any number of inputs.
fn waves<M: Mode>(edit m: M, xs: [M.Number]) -> M.Number {
  var total = m.constant(0.0)
  for i in 0..operations { total = m.add(total, m.sin(xs[i % xs.size])) }
  total
}

// Each quotient's partial is too small for an F64, if the inputs are near 400.
fn far_logistics<M: Mode>(edit m: M, xs: [M.Number]) -> M.Number {
  var total = m.constant(0.0)
  for i in 0..operations {
    total = m.add(total, m.ln(m.div(m.constant(1.0), m.offset(m.exp(xs[i % xs.size]), 1.0))))
  }

  total
}

fn check_ratio(what: Str, report: timing.Report, limit: F64) {
  ratio = report.cases[1].best() / report.cases[0].best()
  Console.print("{what}: {ratio.to_fixed(1)}")
  if not ratio <= limit { fail TooSlow { what, ratio } }
}

fn main() {
  options = timing.Options { time_per_case: 100ms, rounds: 40 }
  for size in [1, 10, 100, 5000] {
    at = List.filled_by(size, i => F64(i % 7) / 7.0)
    points = timing.inputs([at])
    whole = timing.run(options, (edit bench) => {
      bench.time("evaluate", points, xs => evaluate(waves, xs))
      bench.time("gradient", points, xs => gradient(waves, xs))
    })

    check_ratio("evaluations for a gradient of {size} inputs", whole, 20.0)

    far_points = timing.inputs([at.map(x => x + 400.0)])
    far = timing.run(options, (edit bench) => {
      bench.time("evaluate", far_points, xs => evaluate(far_logistics, xs))
      bench.time("gradient", far_points, xs => gradient(far_logistics, xs))
    })

    check_ratio("the same through extreme quotients", far, 20.0)

    curved = timing.run(options, (edit bench) => {
      bench.time("evaluate", far_points, xs => evaluate(far_logistics, xs))
      bench.time("product", far_points, xs => hessian_product(far_logistics, xs, xs))
    })

    check_ratio("evaluations for a product through those", curved, 100.0)

    var tape = Tape()
    inputs = tape.inputs(at)
    output = waves(edit tape, inputs)
    sweeps = timing.run(options, (edit bench) => {
      bench.time("one", timing.inputs([1]), count => tape.slopes(output, inputs[..count]))
      bench.time("all", timing.inputs([size]), count => tape.slopes(output, inputs[..count]))
    })

    check_ratio("one slope's times for {size} slopes", sweeps, 4.0)
  }
}
