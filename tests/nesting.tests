// Calls that are made inside the function that another call is differentiating.

import autodiff {
  Dual, Forward, Mode, Scalar, Tape, Variable, derivative, forward_jacobian, gradient,
  reverse_jacobian,
}
import parallel
import tasks
import ./helpers { Misuse, foreign_dual, foreign_variable, misused, panic_of }

// Each slope is taken at 1, so that an outer and an inner input have the same value and position.
type Call = single | jacobian

fn forward_slope(call: Call, f: fn(edit Forward, Dual) -> Dual) -> F64 {
  match call {
    :single => derivative(f, 1.0).slope
    :jacobian => forward_jacobian((edit m, xs) => [f(edit m, xs[0])], [1.0]).rows[0][0]
  }
}

fn reverse_slope(call: Call, f: fn(edit Tape, Variable) -> Variable) -> F64 {
  match call {
    :single => gradient((edit m, xs) => f(edit m, xs[0]), [1.0]).slopes[0]
    :jacobian => reverse_jacobian((edit m, xs) => [f(edit m, xs[0])], [1.0]).rows[0][0]
  }
}

test "an inner call refuses an outer call's number" {
  (outer, inner, misuse) = (each(Call.all), each(Call.all), each(Misuse.all))
  expect foreign_dual == panic_of(() => forward_slope(outer, (edit m, x) => {
    m.constant(forward_slope(inner, (edit n, y) => misused(edit n, misuse, x, y)))
  }))

  expect foreign_variable == panic_of(() => reverse_slope(outer, (edit m, x) => {
    m.constant(reverse_slope(inner, (edit n, y) => misused(edit n, misuse, x, y)))
  }))
}

test "a third call refuses the second's number" {
  (call, misuse) = (each(Call.all), each(Misuse.all))
  expect foreign_dual == panic_of(() => forward_slope(call, (edit m, _) => {
    m.constant(forward_slope(call, (edit n, y) => {
      n.constant(forward_slope(call, (edit o, z) => misused(edit o, misuse, y, z)))
    }))
  }))
}

test "an outer call refuses a number that an inner call left behind" {
  (call, misuse) = (each(Call.all), each(Misuse.all))
  expect foreign_dual == panic_of(() => forward_slope(call, (edit m, x) => {
    var kept = x
    _ = forward_slope(call, (edit _, y) => {
      kept = y
      y
    })

    misused(edit m, misuse, kept, x)
  }))
}

test "a call refuses a number that a user made" {
  (call, misuse) = (each(Call.all), each(Misuse.all))
  var tape = Tape()
  (dual, variable) = (Dual(1.0, rate: 1.0), tape.input(1.0))
  expect foreign_dual
    == panic_of(() => forward_slope(call, (edit m, x) => misused(edit m, misuse, dual, x)))
  expect foreign_variable
    == panic_of(() => reverse_slope(call, (edit m, x) => misused(edit m, misuse, variable, x)))
}

// The slope of max(3, y) at y = 1 is 0, and the 3 here has a rate of 1 in the outer call.
test "a slope that's taken with a user's Dual refuses an outer call's number" {
  expect foreign_dual == panic_of(() => {
    derivative((edit m, x) => m.scale(x, m.max(x, Dual(1.0, rate: 1.0)).slope()), 3.0)
  })
}

test "an inner call can use an outer number's value, and its constants" {
  (outer, inner) = (each(Call.all), each(Call.all))
  forward = forward_slope(outer, (edit m, x) => {
    three = m.constant(3.0)
    m.scale(x, forward_slope(inner, (edit n, y) => n.add(n.constant(x.value()), n.mul(three, y))))
  })

  backward = reverse_slope(outer, (edit m, x) => {
    three = m.constant(3.0)
    m.scale(x, reverse_slope(inner, (edit n, y) => n.add(n.constant(x.value()), n.mul(three, y))))
  })

  expect forward == 3.0 and backward == 3.0
}

// Doubles x, by a primitive that takes its partial derivative from a further call.
fn doubled(edit m: Forward, x: Dual, inner_calls: Size) -> Dual {
  if inner_calls == 0 { return m.scale(x, 2.0) }
  inner = derivative((edit n, y) => doubled(edit n, y, inner_calls - 1), x.value())
  m.primitive(inner.value, [(x, inner.slope)])
}

fn slope_through(inner_calls: Size) -> F64 {
  derivative((edit m, x) => doubled(edit m, x, inner_calls), 1.0).slope
}

test "a call can have a hundred inside it, and a panic leaves none of them active" {
  expect panic_of(() => slope_through(101)) == "derivatives are nested more than 100 deep"
  expect slope_through(100) == 2.0
}

fn added_further_in(captured: Dual, calls: Size) -> F64 {
  forward_slope(:single, (edit m, y) => {
    if calls == 1 { m.add(captured, y) } else { m.constant(added_further_in(captured, calls - 1)) }
  })
}

test "the outermost call's number is refused at every depth" {
  calls = each(1..=100)
  expect foreign_dual
    == panic_of(() => forward_slope(:single, (edit m, x) => m.constant(added_further_in(x, calls))))
}

const slope_at_build_time = slope_through(2)

test "calls work in a constant, and side by side on several threads" {
  expect slope_at_build_time == 2.0
  expect parallel.filled_by(1000, i => slope_through(i % 4)) == List.filled(1000, 2.0)
}

test "an inner call on another task or thread refuses an outer number too" {
  expect foreign_dual == panic_of(() => forward_slope(:single, (edit m, x) => {
    m.constant(tasks.map_index(1, _ => slope_of_sum(x))[0])
  }))

  expect foreign_dual == panic_of(() => forward_slope(:single, (edit m, x) => {
    m.constant(parallel.filled_by(1000, i => if i == 999 { slope_of_sum(x) } else { 0.0 })[0])
  }))
}

fn slope_of_sum(captured: Dual) -> F64 { derivative((edit m, y) => m.add(captured, y), 1.0).slope }

// Waits in the outer call, and then makes an inner one that may use its number.
fn slope_after(wait: Duration, is_captured: Bool) -> F64 {
  forward_slope(:single, (edit m, x) => {
    _ = tasks.sleep(wait)
    m.scale(x, forward_slope(:single, (edit n, y) => n.add(y, if is_captured { x } else { y })))
  })
}

test "calls in other tasks, which overlap a call, don't change what it refuses" {
  wait = each(1ms, 3ms, 5ms)
  found = tasks.all(
    () => slope_after(2ms, false),
    () => panic_of(() => slope_after(wait, true)),
    () => slope_after(4ms, false),
  )

  expect found.0 == 2.0 and found.1 == foreign_dual and found.2 == 2.0
}

fn too_deep(edit calls: Int) -> Dual {
  calls += 1
  fail TooDeep {}
}

test "a function's own TooDeep reaches the caller, and it isn't called again" {
  var calls = 0
  expect derivative((edit _, _) => too_deep(edit calls), 1.0) fails TooDeep {}
  expect derivative(
    (edit m, _) => m.constant(derivative((edit _, _) => too_deep(edit calls), 1.0).slope),
    1.0,
  ) fails TooDeep {}
  expect calls == 2
}
