// The built-in functions. Each is a primitive like one that a user would write.

part of autodiff

pub fn Mode.add(edit self, a: Self.Number, b: Self.Number) -> Self.Number {
  @primitive(a.value() + b.value(), [(a, 1.0), (b, 1.0)])
}

pub fn Mode.sub(edit self, a: Self.Number, b: Self.Number) -> Self.Number {
  @primitive(a.value() - b.value(), [(a, 1.0), (b, -1.0)])
}

pub fn Mode.mul(edit self, a: Self.Number, b: Self.Number) -> Self.Number {
  @primitive(a.value() * b.value(), [(a, b.value()), (b, a.value())])
}

pub fn Mode.div(edit self, a: Self.Number, b: Self.Number) -> Self.Number {
  // The textbook's -a / b² would overflow or underflow long before the slope itself does.
  quotient = a.value() / b.value()
  @primitive(quotient, [(a, 1.0 / b.value()), (b, -quotient / b.value())])
}

pub fn Mode.neg(edit self, x: Self.Number) -> Self.Number { @primitive(-x.value(), [(x, -1.0)]) }

// Adds a plain number to x.
pub fn Mode.offset(edit self, x: Self.Number, amount: F64) -> Self.Number {
  @primitive(x.value() + amount, [(x, 1.0)])
}

// Multiplies x by a plain number.
pub fn Mode.scale(edit self, x: Self.Number, factor: F64) -> Self.Number {
  @primitive(x.value() * factor, [(x, factor)])
}

pub fn Mode.square(edit self, x: Self.Number) -> Self.Number {
  @primitive(x.value() * x.value(), [(x, 2.0 * x.value())])
}

// Adds the terms from first to last. The sum of none is 0.
pub fn Mode.sum(edit self, terms: [Self.Number]) -> Self.Number {
  var total = @constant(0.0)
  for term in terms { total = @add(total, term) }
  total
}
