// Log-sum-exp's value, shares and second partials. Masks are in masks.tests.

import autodiff { Mode, Tape, hessian, hessian_product }
import math
import random
import ./helpers {
  BuiltIn, Function, are_right, expect_hessian, expect_slopes, in_every_call, is_close, is_right,
}
import ../proofs/spy { Named, Spy }

const nan = F64.nan()
const infinity = F64.infinity()

const of_inputs = BuiltIn.log_sum_exp

type Example = of_none | softplus | of_products | with_repeat | beside_square

Example is Function {
  fn of<M: Mode>(self, edit m: M, xs: [M.Number]) -> M.Number {
    match self {
      :of_none => m.log_sum_exp([])
      :softplus => m.log_sum_exp([m.constant(0.0), xs[0]])
      :of_products => m.sub(m.log_sum_exp([m.square(xs[0]), m.mul(xs[0], xs[1])]), xs[1])
      :with_repeat => m.log_sum_exp([xs[0], xs[0], xs[1]])
      :beside_square => m.add(m.log_sum_exp(xs[..2]), m.square(xs[2]))
    }
  }
}

// It's a single step, so the modes have to agree exactly.
fn expect_shares(at: [F64], value: F64, shares: [F64]) {
  found = in_every_call(of_inputs, at).agreed()
  expect is_right(found.value, value) and are_right(found.slopes, shares)
}

test "a log-sum-exp's slopes are its terms' shares" {
  shares = [0.09003057317038046, 0.24472847105479764, 0.6652409557748219]
  expect_shares([1.0, 2.0, 3.0], 3.40760596444438, shares)
  expect_shares([5.0], 5.0, [1.0])
}

test "a log-sum-exp is right where its exponentials would overflow or underflow" {
  shares = [0.7310585786300049, 0.2689414213699951]
  expect_shares([1000.0, 999.0], 1000.3132616875182, shares)
  expect_shares([-744.0, -745.0], -743.6867383124818, shares)
  expect_shares([1e300, 1e300], 1e300, [0.5, 0.5])
  greatest = F64.max_value()
  expect_shares([greatest, -greatest, greatest], greatest, [0.5, 0.0, 0.5])
  expect_shares([-greatest, -greatest], -greatest, [0.5, 0.5])
}

test "a log-sum-exp has no kink at a tie, and keeps a tiny term beside 0" {
  (x, value, slope) = each(
    (0.0, 0.6931471805599453, 0.5),
    (-40.0, 4.248354255291589e-18, 4.248354255291589e-18),
    (40.0, 40.0, 1.0),
    (710.0, 710.0, 1.0),
  )

  found = in_every_call(Example.softplus, [x]).agreed()
  expect is_right(found.value, value) and are_right(found.slopes, [slope])
}

test "slopes pass through a log-sum-exp" {
  expect_slopes(Example.of_products, [1.0, 2.0], 0.3132616875182228, [2.0, -0.2689414213699951])
}

test "one number can be several of a log-sum-exp's terms" {
  expect_slopes(Example.with_repeat, [0.0, 0.0], 1.0986122886681098, [2.0 / 3.0, 1.0 / 3.0])
}

test "a log-sum-exp that's infinity or NaN has no derivatives of either order" {
  (a, b, value) = each(
    (infinity, 1.0, infinity),
    (infinity, infinity, infinity),
    (infinity, -infinity, infinity),
    (infinity, nan, nan),
    (-infinity, nan, nan),
    (1.0, nan, nan),
  )

  at = each([a, b], [b, a])
  expect_shares(at, value, [nan, nan])
  expect_hessian(of_inputs, at, [nan, nan, nan, nan])
}

test "such a log-sum-exp spoils only the entries that come through it" {
  at = [infinity, -infinity, 3.0]
  expect_hessian(Example.beside_square, at, [nan, nan, 0.0, nan, nan, 0.0, 0.0, 0.0, 2.0])
}

test "the log-sum-exp of no terms is the constant minus infinity" {
  expect_slopes(Example.of_none, [1.0], -infinity, [0.0])
}

test "a log-sum-exp is a single step" {
  var tape = Tape()
  _ = tape.log_sum_exp(tape.inputs([1.0, 2.0, 3.0]))
  expect tape.size() == 4
  _ = tape.log_sum_exp([tape.constant(1.0), tape.constant(2.0)])
  expect tape.size() == 4

  var spy = Spy { calls: [] }
  terms = List.filled(each(0, 1, 5), Named { primal: each(1.0, -infinity, infinity, nan), id: 7 })
  _ = spy.log_sum_exp(terms)
  expect spy.calls.size == min(terms.size, 1) and spy.calls.all(call => call.size == terms.size)
}

fn expect_finite_with_whole_shares(at: [F64]) {
  found = in_every_call(of_inputs, at).agreed()
  expect found.value.is_finite() and at.all(term => term <= found.value)
  expect found.slopes.all(share => 0.0 <= share <= 1.0)
  expect is_close(math.exact_sum(found.slopes), 1.0)
}

type Finite = F64 where it.is_finite()

test "finite terms give a finite log-sum-exp, whose shares add up to 1" (
  first: Finite,
  others: List<Finite>,
) {
  expect_finite_with_whole_shares([F64(first)] + others.map(term => F64(term)))
}

test "a log-sum-exp's shares add up to 1 for terms of any size, however close" (seed: u32) {
  var rng = random.new(seed)
  for exponent in [rng.below(2098) - 1074, rng.below(60)] {
    center = (2.0 * rng.float() - 1.0).ldexp(exponent)
    spread = F64(1).ldexp(rng.below(20) - 8)
    expect_finite_with_whole_shares(
      List.filled_by(1 + rng.below(20), _ => center + spread * rng.float())
    )
  }
}

test "a log-sum-exp's second partials follow from its shares" {
  at = [1.0, 2.0, 3.0]
  first_row = [0.08192506906499322, -0.022033044520174298, -0.059892024544818935]
  product = [0.14181709360981215, 0.14077035746963013, -0.2825874510794423]
  expect are_right(hessian((edit m, xs) => m.log_sum_exp(xs), at).rows[0], first_row)
  along = hessian_product((edit m, xs) => m.log_sum_exp(xs), at, [1.0, 0.0, -1.0])
  expect are_right(along.product, product)
  expect_hessian(of_inputs, [5.0], [0.0])
  expect_hessian(Example.of_none, [5.0], [0.0])
}

test "a log-sum-exp has second derivatives for terms of any size" {
  (at, entry) = each(
    ([1000.0, 999.0], 0.19661193324148185),
    ([-744.0, -745.0], 0.19661193324148185),
    ([1e300, 1e300], 0.25),
  )

  expect_hessian(of_inputs, at, [entry, -entry, -entry, entry])
}

test "a constant term has its share in a log-sum-exp's second derivative" {
  expect_hessian(Example.softplus, [0.0], [0.25])
  expect_hessian(Example.softplus, [-40.0], [4.248354255291589e-18])
}

test "a second derivative's rounding is relative to the larger share" {
  expect_hessian(Example.softplus, [40.0], [0.0])
}

test "a share is 0 from about 745 below the value" {
  expect_shares([0.0, -746.0], 0.0, [1.0, 0.0])
  expect_hessian(of_inputs, [0.0, -746.0], [0.0; 4])
  expect in_every_call(of_inputs, [0.0, -744.0]).agreed().slopes[1] > 0.0
}

test "second derivatives pass through a log-sum-exp, even with a repeated term" {
  mixed = 0.7310585786300049
  expect_hessian(
    Example.of_products,
    [1.0, 2.0],
    [0.5378828427399902, mixed, mixed, 0.19661193324148185],
  )
  expect_hessian(
    Example.with_repeat,
    [0.0, 0.0],
    [2.0, -2.0, -2.0, 2.0].map(ninths => ninths / 9.0),
  )
}
