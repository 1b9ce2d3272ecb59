// A mode whose numbers keep the partial derivatives that they were given. A generic function can't
// tell one mode from another, so it gives every mode the same ones.

import ../autodiff { Mode, Scalar }

// The number that's returned by a spy's nth primitive has the id n. A constant's is 0.
pub data Named { primal: F64, id: Int }

pub Named is Scalar {
  fn value(self) -> F64 { @primal }
  fn is_known_constant(self) -> Bool { @id == 0 }
}

// Has the operands and partials of each primitive so far.
pub data Spy { calls: List<List<(Int, F64)>> }

pub Spy is Mode {
  Number = Named

  fn constant(self, value: F64) -> Named { Named { primal: value, id: 0 } }

  fn primitive(edit self, value: F64, partials: [(Named, F64)]) -> Named {
    @calls.push(partials.map(((operand, partial)) => (operand.id, partial)))
    Named { primal: value, id: @calls.size }
  }
}
