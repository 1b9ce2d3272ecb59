// A number from another run of a function is refused. These are all the tests of that, for marks
// and for a tape's histories.

import parallel
import tasks
import ./proofs/operations { Operation, apply }
import ./tests/helpers { are_same, panic_of }

const foreign_dual = "this Dual belongs to another call"
const foreign_variable = "this Variable was recorded on another tape"

// The ways that a call can come to depend on another call's number.
type Misuse = first_operand | second_operand | output | source_of_output

fn misused<M: Mode>(edit m: M, misuse: Misuse, captured: M.Number, own: M.Number) -> M.Number {
  match misuse {
    :first_operand => m.add(captured, own)
    :second_operand => m.add(own, captured)
    :output => captured
    :source_of_output => m.square(captured)
  }
}

// The calls whose numbers are Duals.
type ForwardCall = derivative | jacobian

// Each slope is taken at 1, so that an outer and an inner input have the same value.
fn forward_slope(call: ForwardCall, f: fn(edit Forward, Dual) -> Dual) -> F64 {
  match call {
    :derivative => derivative(f, 1.0).slope
    :jacobian => forward_jacobian((edit m, xs) => [f(edit m, xs[0])], [1.0]).rows[0][0]
  }
}

// The calls whose numbers are Variables.
type TapeCall = gradient | jacobian | hessian | product

// Returns the value of a call that misuses a number, which `foreign` supplies from the call's
// input.
fn value_from(call: TapeCall, at: F64, misuse: Misuse, foreign: fn(Variable) -> Variable) -> F64 {
  match call {
    :gradient =>
      gradient((edit m, xs) => misused(edit m, misuse, foreign(xs[0]), xs[0]), [at]).value
    :jacobian => reverse_jacobian(
      (edit m, xs) => [misused(edit m, misuse, foreign(xs[0]), xs[0])],
      [at],
    ).values[0]
    :hessian => hessian((edit m, xs) => misused(edit m, misuse, foreign(xs[0]), xs[0]), [at]).value
    :product => hessian_product(
      (edit m, xs) => misused(edit m, misuse, foreign(xs[0]), xs[0]),
      [at],
      [1.0],
    ).value
  }
}

fn input_of(call: TapeCall, at: F64) -> Variable {
  var kept: Variable? = none
  _ = value_from(call, at, :output, x => {
    kept = x
    x
  })

  kept else panic("each call runs its function")
}

// Numbers from a call that's outside this one, or inside it.

test "an inner call refuses an outer call's Dual" {
  (outer, inner, misuse) = (each(ForwardCall.all), each(ForwardCall.all), each(Misuse.all))
  expect foreign_dual == panic_of(() => forward_slope(outer, (edit m, x) => {
    m.constant(forward_slope(inner, (edit n, y) => misused(edit n, misuse, x, y)))
  }))
}

test "an inner call refuses an outer call's Variable, and an outer call an inner one's" {
  (outer, inner, misuse) = (each(TapeCall.all), each(TapeCall.all), each(Misuse.all))
  expect foreign_variable == panic_of(() => value_from(outer, 1.0, :output, x => {
    _ = value_from(inner, 1.0, misuse, _ => x)
    x
  }))

  expect foreign_variable
    == panic_of(() => value_from(outer, 1.0, misuse, _ => input_of(inner, 1.0)))
}

test "a third call refuses the second's number" {
  (call, misuse) = (each(ForwardCall.all), each(Misuse.all))
  expect foreign_dual == panic_of(() => forward_slope(call, (edit m, _) => {
    m.constant(forward_slope(call, (edit n, y) => {
      n.constant(forward_slope(call, (edit o, z) => misused(edit o, misuse, y, z)))
    }))
  }))
}

test "an outer call refuses a Dual that an inner call left behind" {
  (call, misuse) = (each(ForwardCall.all), each(Misuse.all))
  expect foreign_dual == panic_of(() => forward_slope(call, (edit m, x) => {
    var kept = x
    _ = forward_slope(call, (edit _, y) => {
      kept = y
      y
    })

    misused(edit m, misuse, kept, x)
  }))
}

fn added_further_in(captured: Dual, calls: Size) -> F64 {
  forward_slope(:derivative, (edit m, y) => {
    if calls == 1 { m.add(captured, y) } else { m.constant(added_further_in(captured, calls - 1)) }
  })
}

test "the outermost call's number is refused at every depth" {
  calls = each(1..=100)
  expect foreign_dual == panic_of(
    () => forward_slope(:derivative, (edit m, x) => m.constant(added_further_in(x, calls)))
  )
}

test "an inner call on another task or thread refuses an outer number too" {
  expect foreign_dual == panic_of(() => forward_slope(:derivative, (edit m, x) => {
    m.constant(tasks.map_index(1, _ => slope_of_sum(x))[0])
  }))

  expect foreign_dual == panic_of(() => forward_slope(:derivative, (edit m, x) => {
    m.constant(parallel.filled_by(1000, i => if i == 999 { slope_of_sum(x) } else { 0.0 })[0])
  }))
}

fn slope_of_sum(captured: Dual) -> F64 { derivative((edit m, y) => m.add(captured, y), 1.0).slope }

// Waits in the outer call, and then makes an inner one that may use its number.
fn slope_after(wait: Duration, is_captured: Bool) -> F64 {
  forward_slope(:derivative, (edit m, x) => {
    _ = tasks.sleep(wait)
    m.scale(x, forward_slope(:derivative, (edit n, y) => n.add(y, if is_captured { x } else { y })))
  })
}

test "calls in other tasks, which overlap a call, don't change what it refuses" {
  wait = each(1ms, 3ms, 5ms)
  found = tasks.all(
    () => slope_after(2ms, false),
    () => panic_of(() => slope_after(wait, true)),
    () => slope_after(4ms, false),
  )

  expect found.0 == 2.0 and found.1 == foreign_dual and found.2 == 2.0
}

// Numbers that are kept from an earlier run, as in a cache, or that a user made.

// Returns the first number that it was ever given.
fn cached<N: Plain>(edit cache: N?, number: N) -> N {
  first = cache else number
  cache = first
  first
}

// The second input is held still in the first column, so its square has no rate there.
test "a forward Jacobian refuses a number that's kept from an earlier column" {
  input = each(0, 1)
  expect foreign_dual == panic_of(() => {
    var cache: Dual? = none
    forward_jacobian((edit m, xs) => [cached(edit cache, m.square(xs[input]))], [2.0, 5.0])
  })
}

test "a derivative refuses a number that's kept from another point" {
  expect foreign_dual == panic_of(() => {
    var cache: Dual? = none
    [2.0, 3.0].map(at => derivative((edit m, x) => m.mul(x, cached(edit cache, x)), at))
  })
}

test "a gradient refuses a kept number even if that input hasn't moved" {
  expect foreign_variable == panic_of(() => {
    var cache: Variable? = none
    [1.0, 7.0].map(y => gradient((edit m, xs) => m.mul(xs[1], cached(edit cache, xs[0])), [2.0, y]))
  })
}

// There are few coordinates, so that two points often have some in common.
type Coordinate = Int where -1 <= it <= 2
type Point = List<Coordinate> where 1 <= it.size <= 3

fn floats(point: Point) -> List<F64> { point.map(x => F64(x)) }

// Says how to make a number from earlier ones.
data Recipe { operation: Operation, a: Size, b: Size }

fn made<M: Mode>(edit m: M, recipe: Recipe, xs: [M.Number]) -> M.Number {
  apply(edit m, recipe.operation, xs[recipe.a % xs.size], xs[recipe.b % xs.size])
}

// Returns a number from each column's run.
fn kept_duals(recipe: Recipe, point: Point) -> List<Dual> {
  var kept = List<Dual>()
  _ = forward_jacobian((edit m, xs) => {
    kept.push(made(edit m, recipe, xs))
    []
  }, floats(point))

  kept
}

fn kept_variable(recipe: Recipe, point: Point) -> Variable {
  var kept: Variable? = none
  _ = gradient((edit m, xs) => cached(edit kept, made(edit m, recipe, xs)), floats(point))
  kept else panic("a gradient runs its function")
}

test "each call refuses any number that was made at another point" (
  recipe: Recipe,
  earlier: Point,
  later: Point,
  column: Size,
  misuse: Misuse,
) {
  if earlier == later { return }
  dual = kept_duals(recipe, earlier)[column % earlier.size]
  variable = kept_variable(recipe, earlier)
  at = floats(later)

  expect foreign_dual == panic_of(() => {
    forward_jacobian((edit m, xs) => [misused(edit m, misuse, dual, xs[0])], at)
  })

  expect foreign_variable == panic_of(() => {
    reverse_jacobian(
      (edit m, xs) => [made(edit m, recipe, xs), misused(edit m, misuse, variable, xs[0])],
      at,
    )
  })

  expect foreign_variable == panic_of(() => {
    gradient((edit m, xs) => misused(edit m, misuse, variable, made(edit m, recipe, xs)), at)
  })

  if at.size == 1 {
    expect foreign_dual
      == panic_of(() => derivative((edit m, x) => misused(edit m, misuse, dual, x), at[0]))
  }
}

test "each column refuses any number from an earlier one" (recipe: Recipe, misuse: Misuse) {
  (source, user) = each((0, 1), (0, 2), (1, 2))
  expect foreign_dual == panic_of(() => {
    var kept = List<Dual>()
    forward_jacobian(
      (edit m, xs) => {
        output = if kept.size == user {
          misused(edit m, misuse, kept[source], xs[0])
        } else {
          xs[0]
        }

        kept.push(made(edit m, recipe, xs))
        [output]
      },
      [1.0, 1.0, 1.0],
    )
  })
}

test "a call refuses a Variable from another point, or from a user's tape" {
  var tape = Tape()
  kept = each(tape.input(1.0), input_of(each(TapeCall.all), 2.0))
  (call, misuse) = (each(TapeCall.all), each(Misuse.all))
  expect foreign_variable == panic_of(() => value_from(call, 1.0, misuse, _ => kept))
}

test "first and second derivatives don't share numbers, even at the same point" {
  (first, second) = (each(TapeCall.gradient, :jacobian), each(TapeCall.hessian, :product))
  (earlier, later) = each((first, second), (second, first))
  (kept, misuse) = (input_of(earlier, 1.0), each(Misuse.all))
  expect foreign_variable == panic_of(() => value_from(later, 1.0, misuse, _ => kept))
}

test "a call refuses a Dual that a user made" {
  (call, misuse, dual) = (each(ForwardCall.all), each(Misuse.all), Dual(1.0, rate: 1.0))
  expect foreign_dual
    == panic_of(() => forward_slope(call, (edit m, x) => misused(edit m, misuse, dual, x)))
}

// The slope of max(3, y) at y = 1 is 0, and the 3 here has a rate of 1 in the outer call.
test "a slope that's taken with a user's Dual refuses an outer call's number" {
  expect foreign_dual == panic_of(() => {
    derivative((edit m, x) => m.scale(x, m.max(x, Dual(1.0, rate: 1.0)).slope()), 3.0)
  })
}

// Numbers that have a tape's own mark, which only their histories give away.

test "a tape refuses a variable that it didn't record" {
  var tape = Tape(), other = Tape()
  own = tape.input(1.0)
  same_position = other.input(2.0)
  past_the_end = other.input(1.0)
  foreign = each(same_position, past_the_end)

  expect panic_of(() => tape.slopes(foreign, [own])) == foreign_variable
  expect panic_of(() => tape.slopes(own, [foreign])) == foreign_variable
  expect panic_of(() => gradient((edit m, xs) => m.add(xs[0], foreign), [1.0]).slopes)
    == foreign_variable
}

// At 0, a sine and a square have the same value, and different slopes.
test "a tape refuses another's number that happens to have the same value as its own" {
  var tape = Tape()
  x = tape.input(0.0)
  var other = copy tape
  sine = other.sin(x)
  _ = tape.square(x)
  expect other.slopes(sine, [x]) == [1.0]
  expect panic_of(() => tape.slopes(sine, [x])) == foreign_variable
}

test "a gradient refuses such a number from another function at the same point" {
  expect foreign_variable == panic_of(() => {
    var kept = List<Variable>()
    _ = gradient(
      (edit m, xs) => {
        kept.push(m.sin(xs[0]))
        kept[0]
      },
      [0.0],
    )

    gradient((edit m, xs) => m.add(m.square(xs[0]), kept[0]), [0.0])
  })
}

test "a tape refuses a number that was made from the other of two equal operands" {
  var tape = Tape()
  x = tape.input(1.0)
  (first, second) = (tape.neg(x), tape.neg(x))
  var other = copy tape
  square = other.square(first)
  _ = tape.square(second)
  expect panic_of(() => tape.slopes(square, [first])) == foreign_variable
}

// There are few values, so that two tapes' numbers often tie.
type Small = Int where -1 <= it <= 1

type Recipes = List<Recipe> where it.size <= 4

// Returns a tape, and all of its numbers. The first two are its inputs.
fn tape_of(at: (Small, Small), steps: [Recipe]) -> (Tape, List<Variable>) {
  var tape = Tape()
  var numbers = tape.inputs([F64(at.0), F64(at.1)])
  for step in steps { numbers.push(made(edit tape, step, numbers)) }

  (tape, numbers)
}

test "a tape refuses another's number, or gives it the slopes that its own tape does" (
  at: (Small, Small),
  before: Recipes,
  step: Recipe,
  after: Recipes,
) {
  (source, numbers) = tape_of(at, before + [step] + after)

  // The other tape differs in just one step, whose effects may only show later.
  swapped = Recipe { ..step, a: step.b, b: step.a }
  for other_step in Operation.all.map(operation => Recipe { ..step, operation }) + [swapped] {
    (tape, _) = tape_of(at, before + [other_step] + after)
    accepted = numbers.filter(number => panic_of(() => tape.slopes(number, [])) != foreign_variable)
    expect accepted.size >= 2 + before.size
    for number in accepted {
      expect are_same(tape.slopes(number, accepted), source.slopes(number, accepted))
    }
  }
}

test "a copy of a tape accepts all that was recorded before it was made" (
  at: (Small, Small),
  steps: Recipes,
) {
  (tape, numbers) = tape_of(at, steps)
  var other = copy tape
  for number in numbers {
    same = other.offset(number, 0.0)
    expect other.slopes(same, [same]) == [1.0]
    expect are_same(other.slopes(number, numbers), tape.slopes(number, numbers))
  }
}

// At 0, each of these has the value 0 and the slope 0.
type Flat = square | cube | linear | unknown | curved(F64)

fn flat(edit m: CurvedTape, kind: Flat, x: Variable) -> Variable {
  match kind {
    :square => m.square(x)
    :cube => m.powi(x, 3)
    :linear => m.curved_primitive(0.0, [(x, 0.0)], [])
    :unknown => m.primitive(0.0, [(x, 0.0)])
    :curved(partial) => m.curved_primitive(0.0, [(x, 0.0)], [(0, 0, partial)])
  }
}

test "a kept number isn't taken for one that differs only in its second partials" {
  kinds = [Flat.square, :cube, :linear, :unknown, :curved(-2.0)]
  (earlier, later) = (each(kinds), each(kinds))
  expect (if earlier == later { none } else { foreign_variable }) == panic_of(() => {
    var kept = List<Variable>()
    [earlier, later].map(
      kind => hessian(
        (edit m, xs) => {
          kept.push(flat(edit m, kind, xs[0]))
          kept[0]
        },
        [0.0],
      )
    )
  })
}

// Numbers whose histories match, or nearly, which their marks give away.

fn slope_beside(at: [F64], captured: Variable) -> F64 {
  gradient((edit m, xs) => m.add(m.square(xs[0]), captured), at).slopes[0]
}

// The two squares have the same value, partial and position, and only their inputs differ.
test "an inner gradient refuses an outer look-alike, whichever input it was made from" {
  at = List.filled(256, F64(each(0..8)))
  for input in 0..at.size {
    expect foreign_variable == panic_of(() => {
      gradient((edit m, xs) => m.scale(xs[0], slope_beside(at, m.square(xs[input]))), at)
    })
  }
}

// Returns a number that's made from x, and has the history that `offset(twin, 0.0)` will have.
fn colliding(edit tape: Tape, x: Variable, twin: Variable) -> Variable {
  start = history_of(twin.value(), tape.size())
  bits = ((start ^ F64(1).bits()) +% twin.history -% x.history) ^ start
  tape.primitive(twin.value(), [(x, F64.from_bits(bits))])
}

test "an inner gradient refuses an outer number whose hash is the same as its own number's" {
  expect foreign_variable
    == panic_of(
      () => gradient(
        (edit m, xs) => {
          inner = gradient(
            (edit n, ys) => {
              outer = colliding(edit m, xs[0], ys[0])
              own = n.offset(ys[0], 0.0)
              expect outer.history == own.history and outer.position == own.position
              n.add(own, outer)
            },
            [1.0],
          )

          m.constant(inner.slopes[0])
        },
        [1.0],
      )
    )
}

// Calls f inside this many further gradients.
fn nested(calls: Size, f: fn() -> F64) -> F64 {
  if calls == 0 { return f() }
  gradient((edit m, _) => m.constant(nested(calls - 1, f)), [1.0]).value
}

// The outer number is given the same hash as the inner one, which has its value and position.
fn misused_with_same_hash(
  edit tape: Tape,
  misuse: Misuse,
  outer: Variable,
  own: Variable,
) -> Variable {
  misused(edit tape, misuse, Variable { ..outer, history: own.history }, own)
}

type Inner = gradient | jacobian | own_tape

fn inner_slope(inner: Inner, misuse: Misuse, outer: Variable) -> F64 {
  match inner {
    :gradient => gradient((edit m, xs) => misused_with_same_hash(edit m, misuse, outer, xs[0]), [
      1.0,
    ]).slopes[0]
    :jacobian => reverse_jacobian(
      (edit m, xs) => [misused_with_same_hash(edit m, misuse, outer, xs[0])],
      [1.0],
    ).rows[0][0]
    :own_tape => {
      var tape = Tape()
      own = tape.input(1.0)
      output = misused_with_same_hash(edit tape, misuse, outer, own)
      tape.slopes(output, [own])[0]
    }
  }
}

type Depth = Size where it < 100

test "no hash gets an enclosing call's number onto a tape, at any two depths" (
  a: Depth,
  b: Depth,
  inner: Inner,
  misuse: Misuse,
) {
  expect foreign_variable == panic_of(() => nested(min(a, b), () => {
    gradient(
      (edit m, xs) => m.constant(
        nested(max(a, b) - min(a, b), () => inner_slope(inner, misuse, xs[0]))
      ),
      [1.0],
    ).value
  }))
}

// What any run can use: a number's value, and a constant.

fn reverse_slope(call: TapeCall, f: fn(edit Tape, Variable) -> Variable) -> F64 {
  require call is :gradient | :jacobian

  if call == :gradient {
    return gradient((edit m, xs) => f(edit m, xs[0]), [1.0]).slopes[0]
  }

  reverse_jacobian((edit m, xs) => [f(edit m, xs[0])], [1.0]).rows[0][0]
}

test "an inner call can use an outer Dual's value, and its constants" {
  (outer, inner) = (each(ForwardCall.all), each(ForwardCall.all))
  expect 3.0 == forward_slope(outer, (edit m, x) => {
    three = m.constant(3.0)
    m.scale(x, forward_slope(inner, (edit n, y) => n.add(n.constant(x.value()), n.mul(three, y))))
  })
}

test "an inner call can use an outer Variable's value, and its constants" {
  (outer, inner) = (each(TapeCall.gradient, :jacobian), each(TapeCall.gradient, :jacobian))
  expect 3.0 == reverse_slope(outer, (edit m, x) => {
    three = m.constant(3.0)
    m.scale(x, reverse_slope(inner, (edit n, y) => n.add(n.constant(x.value()), n.mul(three, y))))
  })
}

test "a constant with a number's value can be kept from run to run" {
  var dual: Dual? = none, variable: Variable? = none
  for at in [[2.0, 5.0], [3.0, 7.0]] {
    forward = forward_jacobian((edit m, xs) => [times_first_seen(edit m, xs, edit dual)], at)
    backward = gradient((edit m, xs) => times_first_seen(edit m, xs, edit variable), at)
    expect forward.rows == [[0.0, 2.0]] and backward.slopes == [0.0, 2.0]
  }
}

fn times_first_seen<M: Mode>(edit m: M, xs: [M.Number], edit cache: M.Number?) -> M.Number {
  m.mul(xs[1], cached(edit cache, m.constant(xs[0].value())))
}

// What can't be told from a run's own numbers, as README.md warns.

test "a Dual from an earlier call at the same point counts as this call's" {
  var cache: Dual? = none
  _ = derivative((edit m, x) => cached(edit cache, m.square(x)), 1.0)
  expect derivative((edit m, y) => m.add(cached(edit cache, y), y), 1.0).slope == 3.0
}

test "a tape takes another's equal input for its own" {
  var tape = Tape(), other = Tape()
  square = tape.square(tape.input(3.0))
  expect tape.slopes(square, [other.input(3.0)]) == [6.0]
}
