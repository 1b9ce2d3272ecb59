// Numbers that are kept from one run of a function, as in a cache, and used in another run.

import autodiff {
  Dual, Mode, Scalar, Variable, derivative, forward_jacobian, gradient, reverse_jacobian,
}
import ./helpers { Misuse, foreign_dual, foreign_variable, misused, panic_of }
import ../proofs/operations { Operation, apply }

// Returns the first number that it was ever given.
fn cached<N: Plain>(edit cache: N?, number: N) -> N {
  first = cache else number
  cache = first
  first
}

// The second input is held still in the first column, so its square has no rate there.
test "a forward Jacobian refuses a number that's kept from an earlier column" {
  input = each(0, 1)
  expect foreign_dual == panic_of(() => {
    var cache: Dual? = none
    forward_jacobian((edit m, xs) => [cached(edit cache, m.square(xs[input]))], [2.0, 5.0])
  })
}

test "a derivative refuses a number that's kept from another point" {
  expect foreign_dual == panic_of(() => {
    var cache: Dual? = none
    [2.0, 3.0].map(at => derivative((edit m, x) => m.mul(x, cached(edit cache, x)), at))
  })
}

test "a gradient refuses a kept number even if that input hasn't moved" {
  expect foreign_variable == panic_of(() => {
    var cache: Variable? = none
    [1.0, 7.0].map(y => gradient((edit m, xs) => m.mul(xs[1], cached(edit cache, xs[0])), [2.0, y]))
  })
}

// There are few coordinates, so that two points often have some in common.
type Coordinate = Int where -1 <= it <= 2
type Point = List<Coordinate> where 1 <= it.size <= 3

fn floats(point: Point) -> List<F64> { point.map(x => F64(x)) }

// Says how to make a number from a run's inputs.
data Recipe { operation: Operation, a: Size, b: Size }

fn made<M: Mode>(edit m: M, recipe: Recipe, xs: [M.Number]) -> M.Number {
  apply(edit m, recipe.operation, xs[recipe.a % xs.size], xs[recipe.b % xs.size])
}

// Returns a number from each column's run.
fn kept_duals(recipe: Recipe, point: Point) -> List<Dual> {
  var kept = List<Dual>()
  _ = forward_jacobian((edit m, xs) => {
    kept.push(made(edit m, recipe, xs))
    []
  }, floats(point))

  kept
}

fn kept_variable(recipe: Recipe, point: Point) -> Variable {
  var kept: Variable? = none
  _ = gradient((edit m, xs) => cached(edit kept, made(edit m, recipe, xs)), floats(point))
  kept else panic("a gradient runs its function")
}

test "each call refuses any number that was made at another point" (
  recipe: Recipe,
  earlier: Point,
  later: Point,
  column: Size,
  misuse: Misuse,
) {
  if earlier == later { return }
  dual = kept_duals(recipe, earlier)[column % earlier.size]
  variable = kept_variable(recipe, earlier)
  at = floats(later)

  expect foreign_dual == panic_of(() => {
    forward_jacobian((edit m, xs) => [misused(edit m, misuse, dual, xs[0])], at)
  })

  expect foreign_variable == panic_of(() => {
    reverse_jacobian(
      (edit m, xs) => [made(edit m, recipe, xs), misused(edit m, misuse, variable, xs[0])],
      at,
    )
  })

  expect foreign_variable == panic_of(() => {
    gradient((edit m, xs) => misused(edit m, misuse, variable, made(edit m, recipe, xs)), at)
  })

  if at.size == 1 {
    expect foreign_dual
      == panic_of(() => derivative((edit m, x) => misused(edit m, misuse, dual, x), at[0]))
  }
}

test "each column refuses any number from an earlier one" (recipe: Recipe, misuse: Misuse) {
  (source, user) = each((0, 1), (0, 2), (1, 2))
  expect foreign_dual == panic_of(() => {
    var kept = List<Dual>()
    forward_jacobian(
      (edit m, xs) => {
        output = if kept.size == user {
          misused(edit m, misuse, kept[source], xs[0])
        } else {
          xs[0]
        }

        kept.push(made(edit m, recipe, xs))
        [output]
      },
      [1.0, 1.0, 1.0],
    )
  })
}

test "a constant with a number's value can be kept from run to run" {
  var dual: Dual? = none, variable: Variable? = none
  for at in [[2.0, 5.0], [3.0, 7.0]] {
    forward = forward_jacobian((edit m, xs) => [times_first_seen(edit m, xs, edit dual)], at)
    backward = gradient((edit m, xs) => times_first_seen(edit m, xs, edit variable), at)
    expect forward.rows == [[0.0, 2.0]] and backward.slopes == [0.0, 2.0]
  }
}

fn times_first_seen<M: Mode>(edit m: M, xs: [M.Number], edit cache: M.Number?) -> M.Number {
  m.mul(xs[1], cached(edit cache, m.constant(xs[0].value())))
}
