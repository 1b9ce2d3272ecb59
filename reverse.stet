// Reverse mode. A tape records how each number was made from earlier ones, and one sweep back over
// it gives an output's slope with respect to every input.

part of autodiff

// A number on a tape. A constant has no position, since it isn't recorded.
pub type Variable { primal: F64, position: Size?, mark: Mark = unmarked }

pub Variable is Scalar {
  fn value(self) -> F64 { @primal }
}

// The partial derivative of the number at position `target` with respect to one of its operands.
type Link { target: Size, operand: Size, partial: F64 }

// The mode whose numbers are Variables. The links are in the order of their targets. The values and
// the mark are kept only to recognize a Variable that belongs to another tape.
pub type Tape { values: List<F64>, links: List<Link>, mark: Mark }
  claim every link in @links { link.operand < link.target < @values.size }

pub fn Tape.new() -> Tape { Tape.marked(unmarked) }

fn Tape.marked(mark: Mark) -> Tape { Tape { values: [], links: [], mark } }

// The number of inputs and operations that have been recorded.
pub fn Tape.size(self) -> Size { @values.size }

// Records a number to differentiate with respect to.
pub fn Tape.input(edit self, value: F64) -> Variable {
  @values.push(value)
  Variable { primal: value, position: @values.size - 1, mark: @mark }
}

pub fn Tape.inputs(edit self, values: [F64]) -> List<Variable> {
  claim identical(result.map(variable => variable.value()), values)

  values.map(value => @input(value))
}

pub Tape is Mode {
  Number = Variable

  fn constant(self, value: F64) -> Variable { Variable { primal: value, position: none } }

  // Inlining this takes a third off a gradient's time.
  inline fn primitive(edit self, value: F64, partials: [(Variable, F64)]) -> Variable {
    // An operation takes memory for its own operands, however long the tape is.
    claim @values.size <= old @values.size + 1 and @links.size <= old @links.size + partials.size

    target = @values.size
    links_before = @links.size
    for (variable, partial) in partials {
      operand = variable.position_in(@values, @mark) else continue
      @links.push(Link { target, operand, partial: partial_within_domain(value, partial) })
    }

    if @links.size == links_before { return @constant(value) }
    @values.push(value)
    Variable { primal: value, position: target, mark: @mark }
  }
}

// Returns the output's partial derivative with respect to each of the inputs, in one sweep. The
// tape is unchanged, so you can ask about another output, or record more.
pub fn Tape.slopes(self, output: Variable, inputs: [Variable]) -> List<F64> {
  claim result.size == inputs.size

  adjoints = @sweep(output)
  inputs.map(input => {
    position = input.position_in(@values, @mark)
      else panic("a slope is with respect to an input, not a constant")
    finite_or_nan(adjoints[position] else 0.0)
  })
}

// Returns the output's slope with respect to each recorded number, or none if the output wasn't
// made from it. That differs from 0, which would turn the infinite partial of unused work into a
// NaN.
fn Tape.sweep(self, output: Variable) -> List<F64?> {
  claim result.size == @values.size

  var adjoints = List<F64?>.filled(@values.size, none)
  if output.position_in(@values, @mark) is some(position) { adjoints[position] = 1.0 }

  for link in reverse @links {
    adjoint = adjoints[link.target] else continue
    adjoints[link.operand] = (adjoints[link.operand] else 0.0) + link.partial * adjoint
  }

  adjoints
}

// Returns where a variable is among a tape's values, or none for a constant.
fn Variable.position_in(self, values: [F64], mark: Mark) -> Size? {
  claim if result is some(position) { position < values.size }

  position = try @position
  if @mark != mark or position >= values.size or values[position].bits() != @primal.bits() {
    panic("this Variable was recorded on another tape")
  }

  position
}

// `slopes[i]` is the partial derivative with respect to input i.
pub data Gradient { value: F64, slopes: List<F64> }

// Differentiates a function of many numbers, with one call of it and one sweep.
pub fn gradient<E>(f: fn(edit Tape, [Variable]) -> Variable fails E, at: [F64]) -> Gradient
    fails E {
  with_new_mark(mark => {
    var tape = Tape.marked(mark)
    inputs = tape.inputs(at)
    output = f(edit tape, inputs)
    Gradient { value: output.value(), slopes: tape.slopes(output, inputs) }
  })
}
