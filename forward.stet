// Forward mode. Each number carries its own derivative along with it.

part of autodiff

// A value, and its rate of change as the inputs move. Not moving differs from merely having a rate
// of 0: the operations on such a number aren't differentiated at all, just as a constant's aren't
// on a tape. A constant has no mark, unlike an input that's held for one column of a Jacobian.
pub type Dual { primal: F64, rate: F64 = 0.0, is_moving: Bool = false, mark: Mark? = none }
  claim if @is_moving { @mark is not none } else { identical(@rate, 0.0) }

// An input that moves at the given rate. At a rate of 0 it's held constant. Give several inputs a
// rate to get the derivative in that direction.
pub fn Dual.new(value: F64, rate: F64) -> Dual {
  claim identical(result.value(), value)
  claim if rate == 0.0 { result.raw_rate() is none } else { identical(result.raw_rate(), rate) }

  if rate == 0.0 { Dual { primal: value } } else { Dual.moving(value, rate, unmarked) }
}

fn Dual.moving(value: F64, rate: F64, mark: Mark) -> Dual {
  Dual { primal: value, rate, is_moving: true, mark }
}

fn Dual.held(value: F64, mark: Mark) -> Dual { Dual { primal: value, mark } }

// The rate in the chain rule's terms, where a constant has none.
internal spec fn Dual.raw_rate(self) -> F64? {
  if @is_moving { @rate } else { none }
}

// A constant belongs to every run.
spec fn Dual.belongs_to(self, run: Mark?) -> Bool { @mark is none or @mark == run }

// The chain rule for one operation: each operand that moves adds its rate times its partial.
internal spec fn chained_rate(value: F64, partials: [(Dual, F64)]) -> F64? {
  (operand, partial) = partials.last() else return none
  earlier = chained_rate(value, partials[..partials.size - 1])
  chain_rule.with_term(earlier, chain_rule.partial_at(value, partial), operand.raw_rate())
}

// The derivative of this number, in the direction that your own Duals move. It panics on a number
// from `derivative` or `forward_jacobian`, whose slope is with respect to that call's input.
pub fn Dual.slope(self) -> F64 {
  claim identical(result, chain_rule.reported(@raw_rate()))
  claim @belongs_to(unmarked)

  @slope_in(unmarked)
}

// The slope of an output of the run that has this mark.
fn Dual.slope_in(self, mark: Mark) -> F64 {
  claim identical(result, chain_rule.reported(@raw_rate()))
  claim @belongs_to(mark)

  if @mark is some(own) and own != mark { refuse_foreign_dual() }
  finite_or_nan(@rate)
}

// Its rate is with respect to something else, so using it would give a plausible wrong slope.
fn refuse_foreign_dual() -> never { panic("this Dual belongs to another call") }

pub Dual is Scalar {
  fn value(self) -> F64 { @primal }
  fn is_known_constant(self) -> Bool { @mark is none }
}

// The mode whose numbers are Duals.
pub data Forward {}

pub Forward is Mode {
  Number = Dual

  fn constant(self, value: F64) -> Dual { Dual { primal: value } }

  fn primitive(edit self, value: F64, partials: [(Dual, F64)]) -> Dual {
    claim identical(result.raw_rate(), chained_rate(value, partials))
    claim result.is_known_constant() == partials.all(((operand, _)) => operand.is_known_constant())

    // No operation can lose a mark, so a check of the output covers all that it was made from.
    claim every (operand, _) in partials { operand.belongs_to(result.mark) }

    var total = Dual { primal: value }
    for done, (operand, partial) in partials {
      invariant identical(total.raw_rate(), chained_rate(value, partials[..done]))

      mark = operand.mark else continue
      if total.mark is some(earlier) and earlier != mark { refuse_foreign_dual() }
      total.mark = mark
      if not operand.is_moving { continue }
      total.is_moving = true
      total.rate += partial_within_domain(value, partial) * operand.rate
    }

    total
  }
}

pub data Derivative { value: F64, slope: F64 }

// Differentiates a function of one number, in one forward pass.
pub fn derivative<E>(f: fn(edit Forward, Dual) -> Dual fails E, at: F64) -> Derivative fails E {
  with_mark_at([at], mark => {
    var forward = Forward {}
    output = f(edit forward, Dual.moving(at, 1.0, mark))
    Derivative { value: output.value(), slope: output.slope_in(mark) }
  })
}
