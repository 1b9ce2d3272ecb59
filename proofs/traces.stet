// A run of a function as data, so that the claims on slopes can cover every function.
//
// A function makes its numbers with `constant`, `primitive` and `primitive_with_curvature`, since
// the built-in functions are written in terms of those. Forward and Tape ignore the curvature, so
// to them the third is just `primitive`. Any run in those modes, whatever its branches and loops,
// is then a list of the first two calls, which is its trace. Its numbers are its inputs, followed
// by the result of each call.
//
// A function can ask a number for its `value`, and whether it `is_known_constant`. Forward and Tape
// give the same answers to both, so they get one trace. Other modes may not: a plain F64 never
// knows that it's a constant, and a CurvedTape uses the curvature. No trace speaks for those.

import ../autodiff { Dual, Forward, Mode, Tape, Variable, chained_rate }
import ./chain_rule { Edge, backward, edges_to, forward, narrowed, rounded, widely_rounded }

// Each Size is the position of an earlier number.
pub type Call = constant(F64) | primitive(F64, List<(Size, F64)>)

// `nodes` has each number's node, or none for a constant.
pub spec data Graph { size: Int, nodes: List<Int?>, edges: List<Edge> }

pub spec fn graph_of(trace: [Call], inputs: Size) -> Graph {
  claim result.nodes.size == inputs + trace.size and result.size >= inputs
  claim every i in 0..inputs { result.nodes[i] == i }
  claim every node in result.nodes {
    if node is some(n) { 0 <= n < result.size }
  }

  claim every edge in result.edges { edge.target < result.size }

  last = trace.last()
    else return Graph { size: inputs, nodes: range_list(0, inputs).map(i => some(i)), edges: [] }
  graph = graph_of(trace[..trace.size - 1], inputs)
  added = edges_of(last, graph)
  if added.is_empty() { return Graph { ..graph, nodes: graph.nodes + [none] } }
  Graph {
    size: graph.size + 1,
    nodes: graph.nodes + [some(graph.size)],
    edges: graph.edges + added,
  }
}

spec fn edges_of(call: Call, graph: Graph) -> [Edge] {
  :primitive(value, partials) = call else return []
  edges_to(graph.size, value, operands_in(graph, partials))
}

// A replay panics on a position that's out of range, so no claim sees that case.
spec fn operands_in(graph: Graph, partials: [(Size, F64)]) -> [(Int?, F64)] {
  partials.map(
    ((at, partial)) => (if at < graph.nodes.size { graph.nodes[at] } else { none }, partial)
  )
}

// The slope of a number with respect to an input, by the chain rule from the inputs on.
pub spec fn Graph.forward_slope(self, input: Int, number: Int) -> F64? {
  require 0 <= number < @nodes.size

  slope_of(@edges, input, @nodes[number])
}

spec fn slope_of(edges: [Edge], input: Int, node: Int?) -> F64? {
  rounded(forward(edges, input, try node))
}

// The same, from the output back.
pub spec fn Graph.backward_slope(self, input: Int, number: Int) -> F64? {
  require 0 <= number < @nodes.size

  narrowed(widely_rounded(backward(@edges, input, try @nodes[number])))
}

fn looked_up<N: Plain>(numbers: [N], partials: [(Size, F64)]) -> List<(N, F64)> {
  partials.map(((at, partial)) => (numbers[at], partial))
}

// Makes a trace's calls on a tape that has only its inputs, and returns all of its numbers.
pub fn replay_on_tape(edit tape: Tape, trace: [Call], inputs: [Variable]) -> List<Variable> {
  proved require tape.size() == inputs.size and tape.edges().is_empty()
  proved require every i, input in inputs { input.node() == i }

  claim is_recorded(graph_of(trace, inputs.size), tape, result)

  var numbers = copy inputs
  for done, call in trace {
    numbers.push(record(edit tape, call, numbers, proof_only(graph_of(trace[..done], inputs.size))))
  }

  numbers
}

fn record(edit tape: Tape, call: Call, numbers: [Variable], graph: ProofOnly<Graph>) -> Variable {
  proved require is_recorded(graph, tape, numbers)

  spec added = edges_of(call, graph)
  claim identical(tape.edges(), graph.edges + added)
  claim result.node() == if added.is_empty() { none } else { graph.size }
  claim tape.size() == graph.size + if added.is_empty() { 0 } else { 1 }

  match call {
    :constant(value) => tape.constant(value)
    :primitive(value, partials) => tape.primitive(value, looked_up(numbers, partials))
  }
}

spec fn is_recorded(graph: Graph, tape: Tape, numbers: [Variable]) -> Bool {
  tape.size() == graph.size
    and identical(tape.edges(), graph.edges)
    and numbers.size == graph.nodes.size
    and every i, number in numbers { number.node() == graph.nodes[i] }
}

// The same, on dual numbers.
pub fn replay_forward(edit m: Forward, trace: [Call], inputs: [Dual]) -> List<Dual> {
  spec graph = graph_of(trace, inputs.size)
  claim result.size == inputs.size + trace.size
  claim every input in 0..inputs.size {
    if moves_only(inputs, input) { has_slopes(graph, input, result) }
  }

  var numbers = copy inputs
  for done, call in trace {
    // The numbers so far have the slopes that the graph so far gives them.
    invariant every input in 0..inputs.size {
      if moves_only(inputs, input) {
        has_slopes(graph_of(trace[..done], inputs.size), input, numbers)
      }
    }

    spec before = numbers
    number = carry_out(edit m, call, numbers)
    numbers.push(number)
    prove every input in 0..inputs.size {
      if moves_only(inputs, input) {
        has_slopes(graph_of(trace[..done + 1], inputs.size), input, numbers)
      }
    } by {
      one_more_call(trace[..done + 1], inputs.size, input, before, number)
    }
  }

  numbers
}

fn carry_out(edit m: Forward, call: Call, numbers: [Dual]) -> Dual {
  claim is_in_range(call, numbers.size)
  claim identical(result.raw_rate(), rate_of(call, numbers))

  match call {
    :constant(value) => m.constant(value)
    :primitive(value, partials) => m.primitive(value, looked_up(numbers, partials))
  }
}

spec fn is_in_range(call: Call, size: Int) -> Bool {
  :primitive(_, partials) = call else return true
  every (at, _) in partials { at < size }
}

spec fn rate_of(call: Call, numbers: [Dual]) -> F64? {
  require is_in_range(call, numbers.size)

  :primitive(value, partials) = call else return none
  chained_rate(value, duals_in(numbers, partials))
}

spec fn duals_in(numbers: [Dual], partials: [(Size, F64)]) -> [(Dual, F64)] {
  require every (at, _) in partials { at < numbers.size }

  partials.map(((at, partial)) => (numbers[at], partial))
}

pub spec fn moves_only(inputs: [Dual], input: Int) -> Bool {
  every i, dual in inputs {
    identical(dual.raw_rate(), if i == input { some(1.0) } else { none })
  }
}

pub spec fn has_slopes(graph: Graph, input: Int, numbers: [Dual]) -> Bool {
  numbers.size == graph.nodes.size
    and every i, number in numbers { identical(number.raw_rate(), graph.forward_slope(input, i)) }
}

// The rest are lemmas for `replay_forward`.

proof fn one_more_call(trace: [Call], inputs: Size, input: Int, numbers: [Dual], number: Dual) {
  require trace.size > 0, 0 <= input < inputs

  spec graph = graph_of(trace[..trace.size - 1], inputs)
  spec call = trace[trace.size - 1]

  require has_slopes(graph, input, numbers), is_in_range(call, numbers.size)
  require identical(number.raw_rate(), rate_of(call, numbers))

  claim has_slopes(graph_of(trace, inputs), input, numbers + [number])

  added = edges_of(call, graph)
  prove every node in 0..graph.size {
    identical(forward(graph.edges + added, input, node), forward(graph.edges, input, node))
  }

  if call is :primitive(value, partials) {
    (nodes, duals) = (operands_in(graph, partials), duals_in(numbers, partials))
    new_node_has_chained_rate(graph.edges, input, graph.size, value, nodes, duals)
    if added.is_empty() {
      later_edges_change_nothing([], graph.edges, input, graph.size)
    }
  }
}

proof fn later_edges_change_nothing(edges: [Edge], added: [Edge], input: Int, node: Int) {
  require every edge in added { edge.target != node }
  claim identical(forward(edges + added, input, node), forward(edges, input, node))

  if not added.is_empty() {
    later_edges_change_nothing(edges, added[..added.size - 1], input, node)
  }
}

proof fn new_node_has_chained_rate(
  edges: [Edge],
  input: Int,
  target: Int,
  value: F64,
  nodes: [(Int?, F64)],
  duals: [(Dual, F64)],
) {
  require input != target, every edge in edges { edge.target != target }
  require nodes.size == duals.size
  require every i, (node, partial) in nodes {
    node != target
      and identical(duals[i].1, partial)
      and identical(duals[i].0.raw_rate(), slope_of(edges, input, node))
  }

  claim identical(
    chained_rate(value, duals),
    rounded(forward(edges + edges_to(target, value, nodes), input, target)),
  )

  if nodes.last() is some((node, _)) {
    earlier = nodes[..nodes.size - 1]
    new_node_has_chained_rate(edges, input, target, value, earlier, duals[..duals.size - 1])
    if node is some(operand) {
      later_edges_change_nothing(edges, edges_to(target, value, earlier), input, operand)
    }
  }
}
