// Reverse mode. A tape records how each number was made from earlier ones, and one sweep back over
// it gives an output's slope with respect to every input.

part of autodiff

// A number on a tape. A constant has no position, since it isn't recorded.
pub type Variable { primal: F64, position: Size?, history: History = 0, mark: Mark = unmarked }

// A constant belongs to every tape.
spec fn Variable.belongs_to(self, tape: Mark) -> Bool { @position is none or @mark == tape }

// A hash of how a number was made: its value and position, and each operand's partial and history,
// back to the inputs. Two numbers that have the same history have the same slopes. It tells apart
// the numbers of tapes that have the same mark.
type History = u64

fn history_of(value: F64, position: Size) -> History {
  extended(0, value.bits(), u64(position + 1) *% splitmix.increment)
}

// b has to be scrambled already, or a change in it could cancel one in a. This runs for each link,
// so it has one multiplication, where `splitmix.mix` has two.
fn extended(history: History, a: u64, b: u64) -> History {
  sum = (history ^ a) +% b
  (sum *% splitmix.increment) ^ sum.mul_high(splitmix.increment)
}

pub Variable is Scalar {
  fn value(self) -> F64 { @primal }
  fn is_known_constant(self) -> Bool { @position is none }
}

// The partial derivative of the number at position `target` with respect to one of its operands.
type Link { target: Size, operand: Size, partial: F64 }

// The mode whose numbers are Variables. The links are in the order of their targets. The histories
// and the mark are kept only to recognize a Variable that belongs to another tape.
pub type Tape {
  histories: List<History>,
  links: List<Link>,
  mark: Mark,
  has_extreme_link: Bool = false,
}
  claim every link in @links { link.operand < link.target < @histories.size }
  claim @has_extreme_link or every link in @links { not wide.is_extreme(link.partial) }

// The graph that's been recorded, and a number's place in it, in the chain rule's terms.
internal spec fn Tape.edges(self) -> [Edge] { as_edges(@links) }

internal spec fn Variable.node(self) -> Int? { @position }

spec fn as_edges(links: [Link]) -> [Edge] {
  links.map(link => Edge { target: link.target, operand: link.operand, partial: link.partial })
}

spec fn as_nodes(partials: [(Variable, F64)]) -> [(Int?, F64)] {
  partials.map(((variable, partial)) => (variable.node(), partial))
}

// The chain rule's slope, or none if the output is a constant.
internal spec fn slope_by_hand(edges: [Edge], input: Int, output: Variable) -> Wide? {
  chain_rule.widely_rounded(chain_rule.backward(edges, input, try output.node()))
}

pub fn Tape.new() -> Tape { Tape.marked(unmarked) }

fn Tape.marked(mark: Mark) -> Tape { Tape { histories: [], links: [], mark } }

// The number of inputs and operations that have been recorded.
pub fn Tape.size(self) -> Size { @histories.size }

// Records a number to differentiate with respect to.
pub fn Tape.input(edit self, value: F64) -> Variable {
  position = @histories.size
  history = history_of(value, position)
  @histories.push(history)
  Variable { primal: value, position, history, mark: @mark }
}

pub fn Tape.inputs(edit self, values: [F64]) -> List<Variable> {
  claim identical(result.map(variable => variable.value()), values)
  claim @size() == old @size() + values.size and identical(@edges(), old @edges())
  claim every i, variable in result { variable.node() == old @size() + i }

  values.map(value => @input(value))
}

pub Tape is Mode {
  Number = Variable

  fn constant(self, value: F64) -> Variable { Variable { primal: value, position: none } }

  // Inlining this takes a third off a gradient's time.
  inline fn primitive(edit self, value: F64, partials: [(Variable, F64)]) -> Variable {
    // An operation takes memory for its own operands, however long the tape is.
    claim @histories.size <= old @histories.size + 1
      and @links.size <= old @links.size + partials.size

    // It records every operand that isn't a constant, and changes nothing that's already there.
    spec added = chain_rule.edges_to(old @size(), value, as_nodes(partials))
    claim identical(@edges(), old @edges() + added)
    claim result.node() == if added.is_empty() { none } else { old @size() }
    claim @size() == old @size() + if added.is_empty() { 0 } else { 1 }
    claim result.is_known_constant() == partials.all(((operand, _)) => operand.is_known_constant())

    // Its operands and its result all have this tape's mark, whatever their hashes are.
    claim every (operand, _) in partials { operand.belongs_to(@mark) }
    claim result.belongs_to(@mark) and @mark == old @mark

    target = @histories.size
    links_before = @links.size
    var history = history_of(value, target)
    for (variable, partial) in partials {
      operand = variable.position_in(@histories, @mark) else continue
      if wide.is_extreme(partial) { @has_extreme_link = true }
      @links.push(Link { target, operand, partial: partial_within_domain(value, partial) })
      history = extended(history, partial.bits(), variable.history)
    }

    if @links.size == links_before { return @constant(value) }
    @histories.push(history)
    Variable { primal: value, position: target, history, mark: @mark }
  }
}

// Returns the output's partial derivative with respect to each of the inputs, in one sweep. The
// tape is unchanged, so you can ask about another output, or record more.
pub fn Tape.slopes(self, output: Variable, inputs: [Variable]) -> List<F64> {
  claim Tape.sweep.calls.size == 1
  claim output.belongs_to(@mark) and every input in inputs { input.belongs_to(@mark) }
  claim result.size == inputs.size
  claim every i, input in inputs {
    input.node() is some(node)
      and identical(
        result[i],
        chain_rule.reported(chain_rule.narrowed(slope_by_hand(@edges(), node, output))),
      )
  }

  adjoints = @sweep(output)
  inputs.map(input => {
    position = input.position_in(@histories, @mark)
      else panic("a slope is with respect to an input, not a constant")
    finite_or_nan(adjoints[position] else 0.0)
  })
}

// Returns the output's slope with respect to each recorded number, or none if the output wasn't
// made from it. That differs from 0, which would turn the infinite partial of unused work into a
// NaN.
fn Tape.sweep(self, output: Variable) -> List<F64?> {
  claim pass_back.calls.size + pass_back_wide.calls.size == @links.size
  claim output.belongs_to(@mark)
  claim result.size == @histories.size
  claim every node, adjoint in result {
    identical(adjoint, chain_rule.narrowed(slope_by_hand(@edges(), node, output)))
  }

  if @has_extreme_link {
    return @wide_sweep(output).map(adjoint => adjoint?.narrowed())
  }

  var adjoints = List<F64?>.filled(@histories.size, none)
  if output.position_in(@histories, @mark) is some(position) { adjoints[position] = 1.0 }

  for done, link in reverse @links {
    invariant every node, adjoint in adjoints {
      identical(as_wide(adjoint), slope_by_hand(@edges()[done..], node, output))
    }

    pass_back(edit adjoints, link)
  }

  adjoints
}

spec fn as_wide(slope: F64?) -> Wide? { Wide { fraction: try slope } }

// One step of a sweep. It's a function so that a claim can count the steps.
fn pass_back(edit adjoints: [F64?], link: Link) {
  require link.operand < link.target < adjoints.size

  adjoint = adjoints[link.target] else return
  adjoints[link.operand] = (adjoints[link.operand] else 0.0) + link.partial * adjoint
}

// The sweep for a tape that has an extreme link. On any other, it would only be slower.
fn Tape.wide_sweep(self, output: Variable) -> List<Wide?> {
  claim pass_back_wide.calls.size == @links.size
  claim output.belongs_to(@mark)
  claim result.size == @histories.size
  claim every node, adjoint in result { identical(adjoint, slope_by_hand(@edges(), node, output)) }

  var adjoints = List<Wide?>.filled(@histories.size, none)
  if output.position_in(@histories, @mark) is some(position) { adjoints[position] = wide.one }

  for done, link in reverse @links {
    invariant every node, adjoint in adjoints {
      identical(adjoint, slope_by_hand(@edges()[done..], node, output))
    }

    pass_back_wide(edit adjoints, link)
  }

  adjoints
}

fn pass_back_wide(edit adjoints: [Wide?], link: Link) {
  require link.operand < link.target < adjoints.size

  adjoint = adjoints[link.target] else return
  adjoints[link.operand] =
    (adjoints[link.operand] else wide.zero).plus_product(link.partial, adjoint)
}

// Returns where a variable is among a tape's numbers, or none for a constant.
fn Variable.position_in(self, histories: [History], mark: Mark) -> Size? {
  claim if result is some(position) { position < histories.size }
  claim @belongs_to(mark)

  position = try @position
  if @mark != mark or position >= histories.size or histories[position] != @history {
    panic("this Variable was recorded on another tape")
  }

  position
}

// `slopes[i]` is the partial derivative with respect to input i.
pub data Gradient { value: F64, slopes: List<F64> }

// Differentiates a function of many numbers, with one call of it and one sweep.
pub fn gradient<E>(f: fn(edit Tape, [Variable]) -> Variable fails E, at: [F64]) -> Gradient
    fails E {
  with_mark_at(at, mark => {
    var tape = Tape.marked(mark)
    inputs = tape.inputs(at)
    output = f(edit tape, inputs)
    Gradient { value: output.value(), slopes: tape.slopes(output, inputs) }
  })
}
