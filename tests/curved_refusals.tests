// A Hessian's and a product's numbers are Variables, like a gradient's, so they can be mixed up.

import autodiff {
  CurvedTape, Mode, Scalar, Tape, Variable, gradient, hessian, hessian_product, reverse_jacobian,
}
import parallel
import ./helpers { Misuse, foreign_variable, misused, panic_of }

type Call = gradient | jacobian | hessian | product

// Returns the value of a call that misuses a number, which `foreign` supplies from the call's
// input.
fn value_from(call: Call, at: F64, misuse: Misuse, foreign: fn(Variable) -> Variable) -> F64 {
  match call {
    :gradient =>
      gradient((edit m, xs) => misused(edit m, misuse, foreign(xs[0]), xs[0]), [at]).value
    :jacobian => reverse_jacobian(
      (edit m, xs) => [misused(edit m, misuse, foreign(xs[0]), xs[0])],
      [at],
    ).values[0]
    :hessian => hessian((edit m, xs) => misused(edit m, misuse, foreign(xs[0]), xs[0]), [at]).value
    :product => hessian_product(
      (edit m, xs) => misused(edit m, misuse, foreign(xs[0]), xs[0]),
      [at],
      [1.0],
    ).value
  }
}

fn input_of(call: Call, at: F64) -> Variable {
  var kept: Variable? = none
  _ = value_from(call, at, :output, x => {
    kept = x
    x
  })

  kept else panic("each call runs its function")
}

test "an inner call refuses an outer call's number, and an outer call an inner one's" {
  (outer, inner, misuse) = (each(Call.all), each(Call.all), each(Misuse.all))
  expect foreign_variable == panic_of(() => value_from(outer, 1.0, :output, x => {
    _ = value_from(inner, 1.0, misuse, _ => x)
    x
  }))

  expect foreign_variable
    == panic_of(() => value_from(outer, 1.0, misuse, _ => input_of(inner, 1.0)))
}

test "a call refuses a number from another point, or from a user's tape" {
  var tape = Tape()
  kept = each(tape.input(1.0), input_of(each(Call.all), 2.0))
  (call, misuse) = (each(Call.all), each(Misuse.all))
  expect foreign_variable == panic_of(() => value_from(call, 1.0, misuse, _ => kept))
}

test "first and second derivatives don't share numbers, even at the same point" {
  (first, second) = (each(Call.gradient, :jacobian), each(Call.hessian, :product))
  (earlier, later) = each((first, second), (second, first))
  (kept, misuse) = (input_of(earlier, 1.0), each(Misuse.all))
  expect foreign_variable == panic_of(() => value_from(later, 1.0, misuse, _ => kept))
}

// At 0, each of these has the value 0 and the slope 0.
type Flat = square | cube | linear | unknown | curved(F64)

fn flat(edit m: CurvedTape, kind: Flat, x: Variable) -> Variable {
  match kind {
    :square => m.square(x)
    :cube => m.powi(x, 3)
    :linear => m.curved_primitive(0.0, [(x, 0.0)], [])
    :unknown => m.primitive(0.0, [(x, 0.0)])
    :curved(partial) => m.curved_primitive(0.0, [(x, 0.0)], [(0, 0, partial)])
  }
}

test "a kept number isn't taken for one that differs only in its second partials" {
  kinds = [Flat.square, :cube, :linear, :unknown, :curved(-2.0)]
  (earlier, later) = (each(kinds), each(kinds))
  expect (if earlier == later { none } else { foreign_variable }) == panic_of(() => {
    var kept = List<Variable>()
    [earlier, later].map(
      kind => hessian(
        (edit m, xs) => {
          kept.push(flat(edit m, kind, xs[0]))
          kept[0]
        },
        [0.0],
      )
    )
  })
}

fn curvature_at(x: F64) -> F64 { hessian((edit m, xs) => m.powi(xs[0], 3), [x]).rows[0][0] }

test "a call can use an outer number's value, and can run beside others" {
  found = gradient((edit m, xs) => m.scale(xs[0], curvature_at(xs[0].value())), [2.0])
  expect found.slopes == [12.0]
  expect parallel.filled_by(1000, i => curvature_at(F64(i)))
    == List.filled_by(1000, i => F64(6 * i))
}
