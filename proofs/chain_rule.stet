// The chain rule, written out for the claims. It's never built, and calls nothing of the package's
// but wide.stet's arithmetic.
//
// A computation is a graph, whose nodes are its inputs and its operations. It's given as a list of
// edges, in the order that they were made.

import ../wide { Wide }

// The partial derivative of the node `target` with respect to one of its operands.
pub spec data Edge { target: Int, operand: Int, partial: F64 }

// A slope as it's written by hand, before any of it is worked out. `plus_product(a, p, b)` is
// a + p b, and `nothing` is a sum of no terms.
pub spec type Formula = nothing | one | plus_product(Formula, F64, Formula)

// The slope of `output` with respect to `input`, worked from the inputs on. It's the sum, over the
// output's operands, of the partial times that operand's slope.
pub spec fn forward(edges: [Edge], input: Int, output: Int) -> Formula {
  last = edges.last() else return if input == output { :one } else { :nothing }
  earlier = edges[..edges.size - 1]
  if last.target != output { return forward(earlier, input, output) }
  :plus_product(
    forward(earlier, input, output),
    last.partial,
    forward(earlier, input, last.operand),
  )
}

// The same slope, worked from the output back. It's the sum, over the operations that use the
// input, of the partial times the output's slope with respect to that operation.
pub spec fn backward(edges: [Edge], input: Int, output: Int) -> Formula {
  first = edges.first() else return if input == output { :one } else { :nothing }
  later = edges[1..]
  if first.operand != input { return backward(later, input, output) }
  :plus_product(
    backward(later, input, output),
    first.partial,
    backward(later, first.target, output),
  )
}

// Works a formula out in F64s. It's none if it has no terms, and any partial times that is no term.
pub spec fn rounded(formula: Formula) -> F64? {
  match formula {
    :nothing => none
    :one => 1.0
    :plus_product(sum, partial, factor) => with_term(rounded(sum), partial, rounded(factor))
  }
}

pub spec fn with_term(sum: F64?, partial: F64, factor: F64?) -> F64? {
  if factor is some(slope) { (sum else 0.0) + partial * slope } else { sum }
}

// The same as a sweep works it out, where an extreme partial gives a slope an exponent of its own.
pub spec fn widely_rounded(formula: Formula) -> Wide? {
  match formula {
    :nothing => none
    :one => wide.one
    :plus_product(sum, partial, factor) =>
      with_wide_term(widely_rounded(sum), partial, widely_rounded(factor))
  }
}

spec fn with_wide_term(sum: Wide?, partial: F64, factor: Wide?) -> Wide? {
  if factor is some(slope) { (sum else wide.zero).plus_product(partial, slope) } else { sum }
}

pub spec fn narrowed(slope: Wide?) -> F64? { (try slope).narrowed() }

// What a caller is given: 0 for no terms, and NaN for anything that isn't finite.
pub spec fn reported(slope: F64?) -> F64 {
  number = slope else return 0.0
  if number.is_finite() { number } else { F64.nan() }
}

// An operation whose value is NaN is outside its domain, and has no partial derivatives.
pub spec fn partial_at(value: F64, partial: F64) -> F64 {
  if value.is_nan() { F64.nan() } else { partial }
}

// An operation's edges. Each operand is a node, or none for a constant, which has no edge.
pub spec fn edges_to(target: Int, value: F64, operands: [(Int?, F64)]) -> [Edge] {
  claim result.size <= operands.size
  claim every edge in result { edge.target == target }

  (node, partial) = operands.last() else return []
  earlier = edges_to(target, value, operands[..operands.size - 1])
  operand = node else return earlier
  earlier + [Edge { target, operand, partial: partial_at(value, partial) }]
}
