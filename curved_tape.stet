// The mode for second derivatives. It records on an ordinary Tape, which gives a gradient's slopes
// and refuses what a gradient does, and keeps each step's first and second partials beside that.

part of autodiff

// A Link whose partial needn't fit in an F64.
type WideLink { target: Size, operand: Size, partial: Wide }

// A second partial. The partial of `target` with respect to `operand` changes at this rate, as the
// number at `along` moves. So a pair of different operands is two bends.
type Bend { target: Size, operand: Size, along: Size, partial: Wide }

// The mode that `hessian` and `hessian_product` run a function in.
pub type CurvedTape { tape: Tape, links: List<WideLink>, bends: List<Bend> }
  claim every link in @links { max(link.target, link.operand) < @tape.size() }
  claim every bend in @bends {
    max(bend.target, max(bend.operand, bend.along)) < @tape.size()
  }

pub CurvedTape is Mode {
  Number = Variable

  fn constant(self, value: F64) -> Variable { @tape.constant(value) }

  fn primitive(edit self, value: F64, partials: [(Variable, F64)]) -> Variable {
    @primitive_with_curvature(value, partials, Curvature { second_partials: :unknown })
  }

  fn primitive_with_curvature(
    edit self,
    value: F64,
    partials: [(Variable, F64)],
    curvature: Curvature,
  ) -> Variable {
    // Whatever the curvature, the tape gets just what a gradient's would.
    spec added = chain_rule.edges_to(old @tape.size(), value, as_nodes(partials))
    claim identical(@tape.edges(), old @tape.edges() + added)
    claim result.node() == if added.is_empty() { none } else { old @tape.size() }
    claim @tape.size() == old @tape.size() + if added.is_empty() { 0 } else { 1 }
    claim every (operand, _) in partials { operand.belongs_to(@tape.mark) }
    claim result.belongs_to(@tape.mark) and @tape.mark == old @tape.mark

    // A step takes memory for its operands and the pairs that it lists, and not for every pair.
    claim @links.size <= old @links.size + partials.size
    claim @bends.size <= old @bends.size + 2 * (partials.size + listed(curvature.second_partials))

    if curvature.second_partials is :pairs(pairs) { check_pairs(pairs, partials.size) }
    output = @tape.primitive(value, partials)
    target = output.position else return output
    (links_before, bends_before) = (@links.size, @bends.size)
    @record(target, output, partials, curvature.second_partials)

    // Two numbers that have the same history have to have the same second derivatives too.
    history = history_with_curvature(output.history, @links[links_before..], @bends[bends_before..])
    @tape.histories[target] = history
    Variable { ..output, history }
  }
}

spec fn listed(second_partials: SecondPartials) -> Int {
  if second_partials is :pairs(pairs) { pairs.size } else { 0 }
}

// Hashes a step's links and bends into the history that the Tape gave it.
fn history_with_curvature(start: History, links: [WideLink], bends: [Bend]) -> History {
  var history = start
  for link in links {
    history = history_with_partial(history, link.operand, link.partial)
  }

  for bend in bends {
    history =
      extended(history_with_partial(history, bend.operand, bend.partial), u64(bend.along), start)
  }

  history
}

// Hashes in one partial, and the position of the operand that it's for.
fn history_with_partial(history: History, operand: Size, partial: Wide) -> History {
  place = extended(0, u64(operand), splitmix.mix(u64.wrap(partial.exponent)))
  extended(history, partial.fraction.bits(), place)
}

fn check_pairs(pairs: [(Int, Int, F64)], operands: Size) {
  claim every (i, j, _) in pairs { 0 <= i < operands and 0 <= j < operands }

  if pairs.any(((i, j, _)) => not (0 <= i < operands and 0 <= j < operands)) {
    panic("a second partial names an operand that its primitive lacks")
  }

  // Most steps have one pair at most, and shouldn't pay for a Set.
  if pairs.size > 1 and Set.of(pairs.map(((i, j, _)) => (min(i, j), max(i, j)))).size < pairs.size {
    panic("a primitive gives a pair of its operands twice")
  }
}

// Adds the links and bends of the step that made `output`, which is at the position `target`.
fn CurvedTape.record(
  edit self,
  target: Size,
  output: Variable,
  partials: [(Variable, F64)],
  second_partials: SecondPartials,
) {
  require target < @tape.size()
  proved require if second_partials is :pairs(pairs) {
    every (i, j, _) in pairs { 0 <= i < partials.size and 0 <= j < partials.size }
  }

  claim identical(@tape, old @tape)
  claim old @links.size <= @links.size <= old @links.size + partials.size
  claim old @bends.size
    <= @bends.size
    <= old @bends.size + 2 * (partials.size + listed(second_partials))

  // A step that's outside its domain has no second partials, even if it's a sum.
  match if output.value().is_nan() { :unknown } else { second_partials } {
    :unknown => for (x, partial) in partials {
      @link(target, x, wide.of(partial_within_domain(output.value(), partial)))

      // The output moves whenever any operand does, so this one bend stands for all of x's pairs.
      @bend(target, x, output, wide.of(F64.nan()))
    }
    :pairs(pairs) => {
      for (x, partial) in partials { @link(target, x, wide.of(partial)) }
      for (i, j, partial) in pairs {
        @bend(target, partials[i].0, partials[j].0, wide.of(partial))
        if i != j {
          @bend(target, partials[j].0, partials[i].0, wide.of(partial))
        }
      }
    }
    :by_rule(rule) => match partials {
      [(a, _)] => @record_rule(target, rule, a, none)
      [(a, _), (b, _)] => @record_rule(target, rule, a, b)
      else => panic("a built-in function has one or two operands")
    }
    :of_shares => @record_shares(target, output, partials)
  }
}

// Records a log-sum-exp, whose partials are its terms' shares.
fn CurvedTape.record_shares(edit self, target: Size, output: Variable, shares: [(Variable, F64)]) {
  require target < @tape.size()

  for (x, share) in shares {
    @link(target, x, wide.of(share))

    // A share is exp(x - output), so these two bends stand for all of x's pairs.
    @bend(target, x, x, wide.of(share))
    @bend(target, x, output, wide.of(-share))
  }
}

// Records a step of one or two operands, with the rule's partials in place of the F64s that it
// gave.
fn CurvedTape.record_rule(edit self, target: Size, rule: Rule, a: Variable, second: Variable?) {
  require target < @tape.size()

  found = rule.partials()
  @link(target, a, found.by_a)
  if found.by_aa is some(partial) { @bend(target, a, a, partial) }

  b = second else return
  @link(target, b, found.by_b)
  if found.by_bb is some(partial) { @bend(target, b, b, partial) }
  if found.by_ab is some(partial) {
    @bend(target, a, b, partial)
    @bend(target, b, a, partial)
  }
}

// A constant has no links or bends.
fn CurvedTape.link(edit self, target: Size, x: Variable, partial: Wide) {
  require target < @tape.size()

  operand = @position_of(x) else return
  @links.push(WideLink { target, operand, partial })
}

fn CurvedTape.bend(edit self, target: Size, x: Variable, y: Variable, partial: Wide) {
  require target < @tape.size()

  operand = @position_of(x) else return
  along = @position_of(y) else return
  @bends.push(Bend { target, operand, along, partial })
}

fn CurvedTape.position_of(self, x: Variable) -> Size? { x.position_in(@tape.histories, @tape.mark) }

// In these sweeps, as in a Tape's, none is a sum of no terms. It differs from 0, which a missing
// partial would turn into a NaN.

// Returns the output's slope with respect to each recorded number.
fn CurvedTape.adjoints(self, output: Variable) -> List<Wide?> {
  claim result.size == @tape.size() and add_term.calls.size <= @links.size

  var adjoints = List<Wide?>.filled(@tape.size(), none)
  if @position_of(output) is some(at) { adjoints[at] = wide.one }
  @sweep_back(edit adjoints)
  adjoints
}

// Returns the rate at which each input's slope changes, as the inputs move in this direction.
fn CurvedTape.slope_rates(self, adjoints: [Wide?], direction: [F64]) -> List<F64> {
  require direction.size <= @tape.size() and adjoints.size == @tape.size()

  claim result.size == direction.size and every rate in result { is_reportable(rate) }
  claim add_term.calls.size <= 2 * @links.size + @bends.size

  var rates = List<Wide?>.filled(@tape.size(), none)
  for input, rate in direction {
    if rate != 0.0 { rates[input] = wide.of(rate) }
  }

  for link in @links {
    rate = rates[link.operand] else continue
    add_term(edit rates[link.target], link.partial.times(rate))
  }

  var adjoint_rates = List<Wide?>.filled(@tape.size(), none)
  for bend in @bends {
    adjoint = adjoints[bend.target] else continue
    rate = rates[bend.along] else continue
    add_term(edit adjoint_rates[bend.operand], adjoint.times(bend.partial).times(rate))
  }

  @sweep_back(edit adjoint_rates)
  adjoint_rates[..direction.size].map(rate => finite_or_nan(rate?.narrowed() else 0.0))
}

spec fn is_reportable(x: F64) -> Bool { x.is_finite() or x.is_nan() }

fn CurvedTape.sweep_back(self, edit sums: [Wide?]) {
  require sums.size == @tape.size()

  claim add_term.calls.size <= @links.size

  for link in reverse @links {
    sum = sums[link.target] else continue
    add_term(edit sums[link.operand], link.partial.times(sum))
  }
}

fn add_term(edit sum: Wide?, term: Wide) { sum = (sum else wide.zero).plus(term) }
