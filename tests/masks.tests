// Minus infinity masks a term of a log-sum-exp, which is like leaving that term out.

import autodiff { Gradient, Mode, gradient, hessian, hessian_product }
import random
import ./helpers {
  BuiltIn, Function, are_right, are_same, expect_hessian, expect_slopes, in_every_call, is_right,
}

const nan = F64.nan()
const infinity = F64.infinity()

type Example =
  | unreachable_state
  | masked_by_logarithm
  | all_masked_by_logarithm
  | beside_square
  | masked_first
  | masked_last

Example is Function {
  fn of<M: Mode>(self, edit m: M, xs: [M.Number]) -> M.Number {
    match self {
      :unreachable_state => {
        unreachable = m.log_sum_exp(xs.map(x => m.offset(x, -infinity)))
        m.log_sum_exp([m.add(unreachable, xs[1]), m.mul(xs[0], xs[1])])
      }
      :masked_by_logarithm => m.log_sum_exp([m.ln(xs[0]), xs[1], xs[2]])
      :beside_square => m.add(m.log_sum_exp(xs[..2]), m.square(xs[2]))
      :all_masked_by_logarithm => m.log_sum_exp([m.log_sum_exp([m.ln(xs[0])]), xs[1]])
      :masked_first => m.log_sum_exp([1.0, -infinity].map(x => m.div(m.constant(x), xs[0])))
      :masked_last => {
        scores = [1.0, 2.0].map(x => m.div(m.constant(x), xs[0]))
        m.log_sum_exp([scores[0], m.offset(scores[1], -infinity)])
      }
    }
  }
}

test "a masked term has a share of 0" {
  found = in_every_call(BuiltIn.log_sum_exp, [-infinity, 0.0, 0.0]).agreed()
  expect is_right(found.value, 0.6931471805599453) and are_right(found.slopes, [0.0, 0.5, 0.5])
  beside_least = in_every_call(BuiltIn.log_sum_exp, [-1e308, -infinity]).agreed()
  expect beside_least == Gradient { value: -1e308, slopes: [1.0, 0.0] }
}

test "a masked term has second derivatives of 0" {
  entries = [0.0, 0.0, 0.0, 0.0, 0.25, -0.25, 0.0, -0.25, 0.25]
  expect_hessian(BuiltIn.log_sum_exp, [-infinity, 0.0, 0.0], entries)
}

test "masking a term doesn't hide its missing slope" {
  (f, at) = (Example.masked_by_logarithm, [0.0, 0.0, 0.0])
  expect are_same(in_every_call(f, at).agreed().slopes, [nan, 0.5, 0.5])
  rows = hessian((edit m, xs) => f.of(edit m, xs), at).rows
  expect are_same(rows.flat_map(row => row), [nan, nan, nan, nan, 0.25, -0.25, nan, -0.25, 0.25])
}

test "an unreachable state adds nothing to a likelihood's derivatives" {
  f = Example.unreachable_state
  expect_slopes(f, [2.0, 3.0], 6.0, [3.0, 2.0])
  expect_hessian(f, [2.0, 3.0], [0.0, 1.0, 1.0, 0.0])
}

test "if every term is masked, the shares and the second partials are 0" {
  (f, at) = (BuiltIn.log_sum_exp, [-infinity, -infinity])
  expect_slopes(f, at, -infinity, [0.0, 0.0])
  expect_hessian(f, at, [0.0; 4])
}

test "masking every term spoils no other entry" {
  expect_hessian(Example.beside_square, [-infinity, -infinity, 3.0], List.filled(8, 0.0) + [2.0])
}

test "masking every term doesn't hide a slope that one is missing" {
  expect_slopes(Example.all_masked_by_logarithm, [0.0, 3.0], 3.0, [nan, 1.0])
}

test "a temperature has a slope only if the mask comes after the division" {
  expect_slopes(Example.masked_first, [2.0], 0.5, [nan])
  expect_slopes(Example.masked_last, [2.0], 0.5, [-0.25])
}

const states = 3

// A hidden Markov model, whose inputs are the scores of the moves from each state to each.
// `is_open` says which of those can be made at each time. The others are masked, or else left out.
data Model { is_open: List<List<Bool>>, masks: Bool }

Model is Function {
  fn of<M: Mode>(self, edit m: M, xs: [M.Number]) -> M.Number {
    // The first input is also the score of a path that's always open, so the total is finite.
    var scores = List<M.Number?>.filled(states, m.constant(0.0))
    for is_open in @is_open {
      earlier = scores
      scores = List.filled_by(states, to => {
        var terms = List<M.Number>()
        for from, score in earlier {
          move = from * states + to
          term = m.add(score else continue, xs[move])
          if is_open[move] {
            terms.push(term)
          } else if @masks {
            terms.push(m.offset(term, -infinity))
          }
        }

        if terms.is_empty() { none } else { some(m.log_sum_exp(terms)) }
      })
    }

    m.log_sum_exp([xs[0]] + scores.filter_map(score => score))
  }
}

// A Hessian's entries, and then a product's.
fn second_derivatives(model: Model, at: [F64]) -> List<F64> {
  rows = hessian((edit m, xs) => model.of(edit m, xs), at).rows
  rows.flat_map(row => row) + hessian_product((edit m, xs) => model.of(edit m, xs), at, at).product
}

test "masking any of a model's moves is the same as leaving them out" (seed: u32) {
  var rng = random.new(seed)
  at = List.filled_by(states * states, _ => 4.0 * rng.float() - 2.0)
  is_open = List.filled_by(1 + rng.below(4), _ => at.map(_ => rng.below(5) < 2))
  (masked, pruned) = (Model { is_open, masks: true }, Model { is_open, masks: false })

  expected = gradient((edit m, xs) => pruned.of(edit m, xs), at)
  expect_slopes(masked, at, expected.value, expected.slopes)

  // The terms of a second derivative are near 1, and may cancel, so its rounding is relative to 1.
  entries = second_derivatives(pruned, at)
  for i, found in second_derivatives(masked, at) { expect found.is_near(entries[i], 1e-13) }
}
