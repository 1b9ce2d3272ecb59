import autodiff {
  Gradient, Mode, Tape, derivative, evaluate, forward_jacobian, gradient, hessian, hessian_product,
  reverse_jacobian,
}
import math
import random
import ./helpers { are_right, are_same, expect_hessian, is_close, is_right, is_same }
import ../proofs/spy { Named, Spy }

const nan = F64.nan()
const infinity = F64.infinity()

fn of_inputs<M: Mode>(edit m: M, xs: [M.Number]) -> M.Number { m.log_sum_exp(xs) }

// Returns the value and the shares, on which every call has to agree exactly.
fn in_every_call(at: [F64]) -> Gradient {
  found = gradient(of_inputs, at)
  forward = forward_jacobian((edit m, xs) => [m.log_sum_exp(xs)], at)
  backward = reverse_jacobian((edit m, xs) => [m.log_sum_exp(xs)], at)
  (curved, along) = (hessian(of_inputs, at), hessian_product(of_inputs, at, at))
  values = [
    evaluate(of_inputs, at),
    forward.values[0],
    backward.values[0],
    curved.value,
    along.value,
  ]
  slopes = [forward.rows[0], backward.rows[0], curved.slopes, along.slopes]
  expect values.all(value => is_same(value, found.value))
  expect slopes.all(row => are_same(row, found.slopes))
  found
}

fn expect_shares(at: [F64], value: F64, shares: [F64]) {
  found = in_every_call(at)
  expect if value.is_finite() { is_right(found.value, value) } else { is_same(found.value, value) }
  expect are_right(found.slopes, shares)
}

test "a log-sum-exp's slopes are its terms' shares" {
  shares = [0.09003057317038046, 0.24472847105479764, 0.6652409557748219]
  expect_shares([1.0, 2.0, 3.0], 3.40760596444438, shares)
  expect_shares([5.0], 5.0, [1.0])
}

test "a log-sum-exp is right where its exponentials would overflow or underflow" {
  shares = [0.7310585786300049, 0.2689414213699951]
  expect_shares([1000.0, 999.0], 1000.3132616875182, shares)
  expect_shares([-744.0, -745.0], -743.6867383124818, shares)
  expect_shares([1e300, 1e300], 1e300, [0.5, 0.5])
  greatest = F64.max_value()
  expect_shares([greatest, -greatest, greatest], greatest, [0.5, 0.0, 0.5])
  expect_shares([-greatest, -greatest], -greatest, [0.5, 0.5])
}

// ln(1 + exp(x))
fn softplus<M: Mode>(edit m: M, xs: [M.Number]) -> M.Number {
  m.log_sum_exp([m.constant(0.0), xs[0]])
}

test "a log-sum-exp has no kink at a tie, and keeps a tiny term beside 0" {
  (x, value, slope) = each(
    (0.0, 0.6931471805599453, 0.5),
    (-40.0, 4.248354255291589e-18, 4.248354255291589e-18),
    (40.0, 40.0, 1.0),
    (710.0, 710.0, 1.0),
  )

  forward = derivative((edit m, input) => softplus(edit m, [input]), x)
  backward = gradient(softplus, [x])
  expect is_right(forward.value, value) and is_right(forward.slope, slope)
  expect backward.value == forward.value and backward.slopes == [forward.slope]
}

// L(x², xy) - y
fn of_products<M: Mode>(edit m: M, xs: [M.Number]) -> M.Number {
  m.sub(m.log_sum_exp([m.square(xs[0]), m.mul(xs[0], xs[1])]), xs[1])
}

test "slopes pass through a log-sum-exp" {
  found = gradient(of_products, [1.0, 2.0])
  forward = forward_jacobian((edit m, xs) => [of_products(edit m, xs)], [1.0, 2.0])
  expect is_right(found.value, 0.3132616875182228) and forward.values == [found.value]
  expect are_right(each(found.slopes, forward.rows[0]), [2.0, -0.2689414213699951])
}

fn with_repeat<M: Mode>(edit m: M, xs: [M.Number]) -> M.Number {
  m.log_sum_exp([xs[0], xs[0], xs[1]])
}

test "one number can be several of a log-sum-exp's terms" {
  found = gradient(with_repeat, [0.0, 0.0])
  forward = forward_jacobian((edit m, xs) => [with_repeat(edit m, xs)], [0.0, 0.0])
  expect is_right(found.value, 1.0986122886681098) and forward.values == [found.value]
  expect are_right(each(found.slopes, forward.rows[0]), [2.0 / 3.0, 1.0 / 3.0])
}

test "minus infinity masks a term out of a log-sum-exp" {
  expect_shares([-infinity, 0.0, 0.0], 0.6931471805599453, [0.0, 0.5, 0.5])
  expect_shares([-1e308, -infinity], -1e308, [1.0, 0.0])
}

test "a log-sum-exp that's infinity or NaN has no derivatives of either order" {
  (a, b, value) = each(
    (infinity, 1.0, infinity),
    (infinity, infinity, infinity),
    (infinity, -infinity, infinity),
    (infinity, nan, nan),
    (-infinity, nan, nan),
    (1.0, nan, nan),
  )

  at = each([a, b], [b, a])
  expect_shares(at, value, [nan, nan])
  expect_hessian(of_inputs, at, [nan, nan, nan, nan])
}

test "the log-sum-exp of no terms is the constant minus infinity" {
  forward = derivative((edit m, _) => m.log_sum_exp([]), 1.0)
  expect forward.value == -infinity and forward.slope == 0.0
  expect gradient((edit m, _) => m.log_sum_exp([]), [1.0])
    == Gradient { value: -infinity, slopes: [0.0] }
}

test "a log-sum-exp is a single step" {
  var tape = Tape()
  _ = tape.log_sum_exp(tape.inputs([1.0, 2.0, 3.0]))
  expect tape.size() == 4
  _ = tape.log_sum_exp([tape.constant(1.0), tape.constant(2.0)])
  expect tape.size() == 4

  var spy = Spy { calls: [] }
  terms = List.filled(each(0, 1, 5), Named { primal: each(1.0, -infinity, infinity, nan), id: 7 })
  _ = spy.log_sum_exp(terms)
  expect spy.calls.size == min(terms.size, 1) and spy.calls.all(call => call.size == terms.size)
}

fn expect_finite_with_whole_shares(at: [F64]) {
  found = in_every_call(at)
  expect found.value.is_finite() and at.all(term => term <= found.value)
  expect found.slopes.all(share => 0.0 <= share <= 1.0)
  expect is_close(math.exact_sum(found.slopes), 1.0)
}

type Finite = F64 where it.is_finite()

test "finite terms give a finite log-sum-exp, whose shares add up to 1" (
  first: Finite,
  others: List<Finite>,
) {
  expect_finite_with_whole_shares([F64(first)] + others.map(term => F64(term)))
}

test "a log-sum-exp's shares add up to 1 for terms of any size, however close" (seed: u32) {
  var rng = random.new(seed)
  for exponent in [rng.below(2098) - 1074, rng.below(60)] {
    center = (2.0 * rng.float() - 1.0).ldexp(exponent)
    spread = F64(1).ldexp(rng.below(20) - 8)
    expect_finite_with_whole_shares(
      List.filled_by(1 + rng.below(20), _ => center + spread * rng.float())
    )
  }
}

test "a log-sum-exp's second partials follow from its shares" {
  at = [1.0, 2.0, 3.0]
  first_row = [0.08192506906499322, -0.022033044520174298, -0.059892024544818935]
  product = [0.14181709360981215, 0.14077035746963013, -0.2825874510794423]
  expect are_right(hessian(of_inputs, at).rows[0], first_row)
  expect are_right(hessian_product(of_inputs, at, [1.0, 0.0, -1.0]).product, product)
  expect_hessian(of_inputs, [5.0], [0.0])
  expect_hessian((edit m, _) => m.log_sum_exp([]), [5.0], [0.0])
}

test "a log-sum-exp has second derivatives for terms of any size" {
  (at, entry) = each(
    ([1000.0, 999.0], 0.19661193324148185),
    ([-744.0, -745.0], 0.19661193324148185),
    ([1e300, 1e300], 0.25),
  )

  expect_hessian(of_inputs, at, [entry, -entry, -entry, entry])
}

test "a constant term has its share in a log-sum-exp's second derivative" {
  expect_hessian(softplus, [0.0], [0.25])
  expect_hessian(softplus, [-40.0], [4.248354255291589e-18])
}

test "a second derivative's rounding is relative to the larger share" {
  expect_hessian(softplus, [40.0], [0.0])
}

test "a share is 0 from about 745 below the value" {
  expect_shares([0.0, -746.0], 0.0, [1.0, 0.0])
  expect_hessian(of_inputs, [0.0, -746.0], [0.0; 4])
  expect in_every_call([0.0, -744.0]).slopes[1] > 0.0
}

test "second derivatives pass through a log-sum-exp, even with a repeated term" {
  mixed = 0.7310585786300049
  expect_hessian(of_products, [1.0, 2.0], [0.5378828427399902, mixed, mixed, 0.19661193324148185])
  expect_hessian(with_repeat, [0.0, 0.0], [2.0, -2.0, -2.0, 2.0].map(ninths => ninths / 9.0))
}

test "a masked term has second derivatives of 0" {
  expect_hessian(
    of_inputs,
    [-infinity, 0.0, 0.0],
    [0.0, 0.0, 0.0, 0.0, 0.25, -0.25, 0.0, -0.25, 0.25],
  )
}

test "masking a term doesn't hide its missing slope" {
  found = hessian((edit m, xs) => m.log_sum_exp([m.ln(xs[0]), xs[1], xs[2]]), [0.0, 0.0, 0.0])
  expect are_same(found.slopes, [nan, 0.5, 0.5])
  expect are_same(found.rows.flat_map(row => row), [
    nan,
    nan,
    nan,
    nan,
    0.25,
    -0.25,
    nan,
    -0.25,
    0.25,
  ])
}

// L(x, y) + z²
fn beside_square<M: Mode>(edit m: M, xs: [M.Number]) -> M.Number {
  m.add(m.log_sum_exp(xs[..2]), m.square(xs[2]))
}

test "an infinite log-sum-exp spoils only the entries that come through it" {
  (first, entry) = each((infinity, nan), (-infinity, 0.0))
  at = [first, -infinity, 3.0]
  expect_hessian(beside_square, at, [entry, entry, 0.0, entry, entry, 0.0, 0.0, 0.0, 2.0])
}
