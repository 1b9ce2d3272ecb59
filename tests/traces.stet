// All that a function can do with a mode is to call `constant` and `primitive`, since the built-in
// functions are written in terms of those. So any run of any function, whatever its branches and
// loops, is a list of such calls, which is its trace. Its numbers are its inputs, followed by the
// result of each call.

import ../autodiff { Mode, Tape, Variable, as_nodes }
import ../chain_rule { Edge, backward, edges_to, rounded }

// Each Size is the position of an earlier number.
pub type Call = constant(F64) | primitive(F64, List<(Size, F64)>)

// `nodes` has each number's node, or none for a constant.
pub spec data Graph { size: Int, nodes: List<Int?>, edges: List<Edge> }

pub spec fn graph_of(trace: [Call], inputs: Size) -> Graph {
  claim result.nodes.size == inputs + trace.size and result.size >= inputs
  claim every i in 0..inputs { result.nodes[i] == i }
  claim every node in result.nodes {
    if node is some(n) { 0 <= n < result.size }
  }

  claim every edge in result.edges { edge.target < result.size }

  last = trace.last()
    else return Graph { size: inputs, nodes: range_list(0, inputs).map(i => some(i)), edges: [] }
  graph = graph_of(trace[..trace.size - 1], inputs)
  added = edges_of(last, graph)
  if added.is_empty() { return Graph { ..graph, nodes: graph.nodes + [none] } }
  Graph {
    size: graph.size + 1,
    nodes: graph.nodes + [some(graph.size)],
    edges: graph.edges + added,
  }
}

spec fn edges_of(call: Call, graph: Graph) -> [Edge] {
  :primitive(value, partials) = call else return []
  edges_to(graph.size, value, operands_in(graph, partials))
}

// A replay panics on a position that's out of range, so no claim sees that case.
spec fn operands_in(graph: Graph, partials: [(Size, F64)]) -> [(Int?, F64)] {
  partials.map(
    ((at, partial)) => (if at < graph.nodes.size { graph.nodes[at] } else { none }, partial)
  )
}

// The slope of a number with respect to an input, by the chain rule from the output back.
pub spec fn Graph.backward_slope(self, input: Int, number: Int) -> F64? {
  require 0 <= number < @nodes.size

  rounded(backward(@edges, input, try @nodes[number]))
}

pub fn replay_on_tape(edit tape: Tape, trace: [Call], inputs: [Variable]) -> List<Variable> {
  proved require tape.size() == inputs.size and tape.edges().is_empty()
  proved require every i, input in inputs { input.node() == i }

  claim is_recorded(graph_of(trace, inputs.size), tape, result)

  var numbers = copy inputs
  for done, call in trace {
    invariant is_recorded(graph_of(trace[..done], inputs.size), tape, numbers)

    numbers.push(record(edit tape, call, numbers, proof_only(graph_of(trace[..done], inputs.size))))
  }

  numbers
}

fn record(edit tape: Tape, call: Call, numbers: [Variable], graph: ProofOnly<Graph>) -> Variable {
  proved require is_recorded(graph, tape, numbers)

  spec added = edges_of(call, graph)
  claim identical(tape.edges(), graph.edges + added)
  claim result.node() == if added.is_empty() { none } else { graph.size }
  claim tape.size() == graph.size + if added.is_empty() { 0 } else { 1 }

  match call {
    :constant(value) => tape.constant(value)
    :primitive(value, partials) => {
      operands = partials.map(((at, partial)) => (numbers[at], partial))
      prove identical(as_nodes(operands), operands_in(graph, partials))
      tape.primitive(value, operands)
    }
  }
}

spec fn is_recorded(graph: Graph, tape: Tape, numbers: [Variable]) -> Bool {
  tape.size() == graph.size
    and identical(tape.edges(), graph.edges)
    and numbers.size == graph.nodes.size
    and every i, number in numbers { number.node() == graph.nodes[i] }
}
