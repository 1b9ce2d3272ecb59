// Derivatives, gradients, Jacobians and Hessians of numerical functions, exact up to rounding.
//
// Write a function once, for any Mode, and do its arithmetic through that mode:
//
//     fn area<M: Mode>(edit m: M, sides: [M.Number]) -> M.Number { m.mul(sides[0], sides[1]) }
//
// The .stet files beside this one are the package. What it imports from proofs/ is only for claims.

pub module

part functions, sums, steps, split_partials
part forward, reverse, jacobian, curved_tape, hessian, marks

must only panic explicitly

import splitmix
import ./proofs/chain_rule { Edge }
import ./proofs/log_sum_exp_formula {
  TotalWeight, largest, plain_log_sum_exp, total_of, weights_of,
}
import ./wide { Wide }
import ./wide_partials { Rule }

// What every mode's numbers have in common.
pub trait Scalar {
  // The number as plain evaluation has it. Compare values to choose a branch. No derivative passes
  // through a value, so to compute with one, use `Mode.primitive`.
  value(self) -> F64 uses nothing

  // Whether the number is known to depend on no input, so that a 0 can cancel what it multiplies.
  // It's for the built-in functions. Don't branch on it, since plain numbers never know.
  is_known_constant(self) -> Bool uses nothing { false }
}

// A way to run a numerical function. Every built-in function is written in terms of these members,
// so each derivative rule is stated once, for all modes.
pub trait Mode {
  type Number: Scalar + Plain

  // A number that doesn't depend on any input.
  constant(self, value: F64) -> Self.Number uses nothing
    claim identical(result.value(), value)

  // Applies an operation of your own. Give its value, and pair each of its operands with the
  // partial derivative with respect to that operand, at this point:
  //
  //     m.primitive(x.value() * y.value(), [(x, y.value()), (y, x.value())])
  //
  // Its second partials are unknown. To give those too, use `curved_primitive`.
  primitive(edit self, value: F64, partials: [(Self.Number, F64)]) -> Self.Number uses nothing
    claim identical(result.value(), value)

  // A primitive that has second partials. A mode of your own only needs to define this if it wraps
  // another, to hand the call on. Leave `partials` just as they are, since the curvature refers to
  // them by position. It's inline so that the other modes never work out second partials.
  inline primitive_with_curvature(
    edit self,
    value: F64,
    partials: [(Self.Number, F64)],
    curvature: Curvature,
  ) -> Self.Number uses nothing {
    claim identical(result.value(), value)

    @primitive(value, partials)
  }
}

// What a primitive says about its second partials.
pub type Curvature { second_partials: SecondPartials }

type SecondPartials =
  | unknown
  | pairs([(Int, Int, F64)])  // As `curved_primitive` takes them, so a linear step has [].
  | by_rule(Rule)  // For a built-in function whose partials may not fit in an F64.
  | of_shares  // A log-sum-exp has too many pairs to list, but they follow from its shares.

// Applies an operation of your own that has second derivatives. Each of `second_partials` has the
// positions of two operands in `partials`, and the second partial with respect to those. Give a
// pair once, in either order, or leave it out if it has no term:
//
//     m.curved_primitive(x.value() * y.value(), [(x, y.value()), (y, x.value())], [(0, 1, 1.0)])
pub inline fn Mode.curved_primitive(
  edit self,
  value: F64,
  partials: [(Self.Number, F64)],
  second_partials: [(Int, Int, F64)],
) -> Self.Number {
  @primitive_with_curvature(value, partials, Curvature { second_partials: :pairs(second_partials) })
}

F64 is Scalar {
  fn value(self) -> F64 { self }
}

// The mode for plain evaluation, whose numbers are F64s.
pub data Floats {}

pub Floats is Mode {
  Number = F64

  fn constant(self, value: F64) -> F64 { value }
  fn primitive(edit self, value: F64, _partials: [(F64, F64)]) -> F64 { value }
}

// Runs a function on plain numbers. It may return one number or a list of them.
pub fn evaluate<R: Owned, E>(f: fn(edit Floats, [F64]) -> R fails E, at: [F64]) -> R fails E {
  var floats = Floats {}
  f(edit floats, at)
}

// Both modes follow the next two rules, so that they agree on where there's no derivative.

// An operation that's outside its domain has no slope, whatever its formula gives. That of ln(-2)
// would be a plausible -0.5.
fn partial_within_domain(value: F64, partial: F64) -> F64 {
  if value.is_nan() { F64.nan() } else { partial }
}

// An infinite slope is reported as NaN. The modes add in different orders, so one of them can reach
// infinity where the other reaches infinity minus infinity.
fn finite_or_nan(slope: F64) -> F64 {
  if slope.is_finite() { slope } else { F64.nan() }
}
