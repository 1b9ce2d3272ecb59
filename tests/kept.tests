// Numbers that are kept from one run of a function, as in a cache, and used in another run.

import autodiff { Dual, Mode, Variable, derivative, forward_jacobian, gradient }
import ./helpers { foreign_dual, foreign_variable, panic_of }

// Returns the first number that it was ever given.
fn cached<N: Plain>(edit cache: N?, number: N) -> N {
  first = cache else number
  cache = first
  first
}

// The second input is held still in the first column, so its square has no rate there.
test "a forward Jacobian refuses a number that's kept from an earlier column" {
  input = each(0, 1)
  expect foreign_dual == panic_of(() => {
    var cache: Dual? = none
    forward_jacobian((edit m, xs) => [cached(edit cache, m.square(xs[input]))], [2.0, 5.0])
  })
}

test "a derivative refuses a number that's kept from another point" {
  expect foreign_dual == panic_of(() => {
    var cache: Dual? = none
    [2.0, 3.0].map(at => derivative((edit m, x) => m.mul(x, cached(edit cache, x)), at))
  })
}

test "a gradient refuses a kept number even if that input hasn't moved" {
  expect foreign_variable == panic_of(() => {
    var cache: Variable? = none
    [1.0, 7.0].map(y => gradient((edit m, xs) => m.mul(xs[1], cached(edit cache, xs[0])), [2.0, y]))
  })
}
