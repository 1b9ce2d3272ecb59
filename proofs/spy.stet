// A mode that lists the operands and first partials of each primitive, so that partials.stet can
// say what a built-in function hands to its mode. It ignores the curvature, so it sees no second
// partials.
//
// A built-in function can only tell modes apart by asking whether an operand `is_known_constant`. A
// spy's operands can give either answer, so what's proved of them all holds in every mode.

import ../autodiff { Mode, Scalar }

// The number that's returned by a spy's nth primitive has the id n. A constant's is 0.
pub data Named { primal: F64, id: Int }

pub Named is Scalar {
  fn value(self) -> F64 { @primal }
  fn is_known_constant(self) -> Bool { @id == 0 }
}

// Has the operands and partials of each primitive so far.
pub data Spy { calls: List<List<(Int, F64)>> }

pub Spy is Mode {
  Number = Named

  fn constant(self, value: F64) -> Named { Named { primal: value, id: 0 } }

  fn primitive(edit self, value: F64, partials: [(Named, F64)]) -> Named {
    @calls.push(partials.map(((operand, partial)) => (operand.id, partial)))
    Named { primal: value, id: @calls.size }
  }
}
