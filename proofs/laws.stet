// proved.stet shows that forward mode gives `reported(rounded(forward(…)))` and reverse mode gives
// `reported(narrowed(widely_rounded(backward(…))))`. These laws say what that means for a user, on
// any graph at all.

import ./chain_rule {
  Edge, Formula, backward, forward, narrowed, reported, rounded, widely_rounded,
}
import ../wide { Wide }

// Whether a path leads from one node to another. A path's edges were made one after another.
pub spec fn feeds(edges: [Edge], start: Int, end: Int) -> Bool {
  last = edges.last() else return start == end
  earlier = edges[..edges.size - 1]
  feeds(earlier, start, end) or (last.target == end and feeds(earlier, start, last.operand))
}

// Whether a path from the input to the output goes along `edges[at]`.
pub spec fn is_used(edges: [Edge], at: Int, input: Int, output: Int) -> Bool {
  require 0 <= at < edges.size

  feeds(edges[..at], input, edges[at].operand) and feeds(edges[at + 1..], edges[at].target, output)
}

// An output that wasn't made from an input has a slope of exactly 0, whatever else went wrong.
pub proof fn no_path_means_zero(edges: [Edge], input: Int, output: Int) {
  require not feeds(edges, input, output)

  claim identical(reported(rounded(forward(edges, input, output))), 0.0)
  claim identical(reported(narrowed(widely_rounded(backward(edges, input, output)))), 0.0)

  forward_has_terms(edges, input, output)
  backward_has_terms(edges, input, output)
}

// Work that isn't used can't change one bit of a slope, even if its partial is infinite or NaN.
pub proof fn unused_work_changes_nothing(edges: [Edge], at: Int, input: Int, output: Int) {
  require 0 <= at < edges.size, not is_used(edges, at, input, output)

  spec rest = edges[..at] + edges[at + 1..]
  claim identical(rounded(forward(edges, input, output)), rounded(forward(rest, input, output)))
  claim identical(
    widely_rounded(backward(edges, input, output)),
    widely_rounded(backward(rest, input, output)),
  )

  forward_through(edges[..at], edges[at], edges[at + 1..], input, output)
  backward_through(edges[..at], edges[at], edges[at + 1..], input, output)
}

// A slope that passes through a step with no finite slope is NaN. No other step can hide that, not
// even one whose partial is 0.
pub proof fn missing_slope_is_never_hidden(edges: [Edge], at: Int, input: Int, output: Int) {
  require 0 <= at < edges.size, is_used(edges, at, input, output), not edges[at].partial.is_finite()

  claim reported(rounded(forward(edges, input, output))).is_nan()
  claim reported(narrowed(widely_rounded(backward(edges, input, output)))).is_nan()

  forward_through(edges[..at], edges[at], edges[at + 1..], input, output)
  backward_through(edges[..at], edges[at], edges[at + 1..], input, output)
}

// Unless a partial is out of range, a sweep is plain F64 arithmetic, to the last bit.
pub proof fn moderate_partials_stay_plain(edges: [Edge], input: Int, output: Int) {
  require every edge in edges { is_moderate(edge.partial) }

  spec formula = backward(edges, input, output)
  claim identical(narrowed(widely_rounded(formula)), rounded(formula))
  claim if widely_rounded(formula) is some(slope) { slope.exponent == 0 }

  if edges.first() is some(first) {
    moderate_partials_stay_plain(edges[1..], input, output)
    moderate_partials_stay_plain(edges[1..], first.target, output)
  }
}

spec fn is_moderate(partial: F64) -> Bool {
  partial == 0.0 or not partial.is_finite() or 1e-290 <= partial.abs() <= 1e290
}

// The modes differ only by rounding: their two formulas are equal when they're worked out exactly.
// A proof has no exact fractions, so a whole number stands in for each partial. Two polynomials
// that agree on every choice of those are the same polynomial.
pub proof fn modes_agree(edges: [Edge], input: Int, output: Int, stand_ins: StandIns) {
  claim exactly(forward(edges, input, output), stand_ins)
    == exactly(backward(edges, input, output), stand_ins)

  if edges.first() is some(first) {
    modes_agree(edges[1..], input, output, stand_ins)
    modes_agree(edges[1..], first.target, output, stand_ins)
    forward_by_first_edge(first, edges[1..], input, output, stand_ins)
  }
}

// A whole number for each partial, which is looked up by its bits.
pub type StandIns = SpecMap<u64, Int>

spec fn stand_in(partial: F64, stand_ins: StandIns) -> Int { stand_ins.get(partial.bits()) else 0 }

pub spec fn exactly(formula: Formula, stand_ins: StandIns) -> Int {
  match formula {
    :nothing => 0
    :one => 1
    :plus_product(sum, partial, factor) =>
      exactly(sum, stand_ins) + stand_in(partial, stand_ins) * exactly(factor, stand_ins)
  }
}

// The rest are lemmas.

proof fn forward_by_first_edge(
  first: Edge,
  later: [Edge],
  input: Int,
  output: Int,
  stand_ins: StandIns,
) {
  spec weight = if first.operand == input { stand_in(first.partial, stand_ins) } else { 0 }
  claim exactly(forward([first] + later, input, output), stand_ins)
    == exactly(forward(later, input, output), stand_ins)
      + weight * exactly(forward(later, first.target, output), stand_ins)

  if later.last() is some(last) {
    forward_by_first_edge(first, later[..later.size - 1], input, output, stand_ins)
    forward_by_first_edge(first, later[..later.size - 1], input, last.operand, stand_ins)
  }
}

spec fn is_spoiled(slope: F64?) -> Bool { slope is some(number) and not number.is_finite() }

spec fn is_widely_spoiled(slope: Wide?) -> Bool {
  slope is some(number) and number.exponent == 0 and not number.fraction.is_finite()
}

proof fn spoiled_term_spoils_sum(sum: Wide, partial: F64, factor: Wide) {
  claim if is_widely_spoiled(sum) or not partial.is_finite() or is_widely_spoiled(factor) {
    is_widely_spoiled(sum.plus_product(partial, factor))
  }
}

proof fn feeds_by_first_edge(first: Edge, later: [Edge], start: Int, end: Int) {
  claim feeds([first] + later, start, end)
    == (feeds(later, start, end) or (first.operand == start and feeds(later, first.target, end)))

  if later.last() is some(last) {
    feeds_by_first_edge(first, later[..later.size - 1], start, end)
    feeds_by_first_edge(first, later[..later.size - 1], start, last.operand)
  }
}

proof fn forward_has_terms(edges: [Edge], input: Int, output: Int) {
  claim (rounded(forward(edges, input, output)) is not none) == feeds(edges, input, output)

  if edges.last() is some(last) {
    forward_has_terms(edges[..edges.size - 1], input, output)
    forward_has_terms(edges[..edges.size - 1], input, last.operand)
  }
}

proof fn backward_has_terms(edges: [Edge], input: Int, output: Int) {
  claim (widely_rounded(backward(edges, input, output)) is not none) == feeds(edges, input, output)

  if edges.first() is some(first) {
    backward_has_terms(edges[1..], input, output)
    backward_has_terms(edges[1..], first.target, output)
    feeds_by_first_edge(first, edges[1..], input, output)
  }
}

proof fn forward_through(before: [Edge], edge: Edge, after: [Edge], input: Int, output: Int) {
  spec slope = rounded(forward(before + [edge] + after, input, output))
  claim if feeds(before, input, edge.operand) and feeds(after, edge.target, output) {
    edge.partial.is_finite() or is_spoiled(slope)
  } else {
    identical(slope, rounded(forward(before + after, input, output)))
  }

  forward_has_terms(before, input, edge.operand)
  if after.last() is some(last) {
    forward_through(before, edge, after[..after.size - 1], input, output)
    forward_through(before, edge, after[..after.size - 1], input, last.operand)
  }
}

proof fn backward_through(before: [Edge], edge: Edge, after: [Edge], input: Int, output: Int) {
  spec slope = widely_rounded(backward(before + [edge] + after, input, output))
  claim if feeds(before, input, edge.operand) and feeds(after, edge.target, output) {
    edge.partial.is_finite() or is_widely_spoiled(slope)
  } else {
    identical(slope, widely_rounded(backward(before + after, input, output)))
  }

  backward_has_terms(after, edge.target, output)
  if before.first() is some(first) {
    backward_through(before[1..], edge, after, input, output)
    backward_through(before[1..], edge, after, first.target, output)
    feeds_by_first_edge(first, before[1..], input, edge.operand)

    // Without this step, the proof needs the longer search.
    spec later = before[1..] + [edge] + after
    if widely_rounded(backward(later, first.target, output)) is some(factor) {
      spec sum = widely_rounded(backward(later, input, output)) else wide.zero
      spoiled_term_spoils_sum(sum, first.partial, factor)
    }
  }
}
