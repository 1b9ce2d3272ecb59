// What the built-in functions share: the rules on overflow, and on cancelling by a constant 0.

part of autodiff

// A primitive of one or two operands, and perhaps a plain number. It has no partials if it
// overflows, since a later step that's flat at infinity would turn them into a plausible 0.
inline fn Mode.built_in_step(
  edit self,
  value: F64,
  partials: [(Self.Number, F64)],
  second_partials: SecondPartials,
  plain: F64 = 0.0,
) -> Self.Number {
  if not (is_infinite(value) and plain.is_finite() and partials.all(((x, _)) => is_finite(x))) {
    return @primitive_with_curvature(value, partials, Curvature { second_partials })
  }

  // A `map` would slow down the steps that don't overflow, even in plain evaluation.
  match partials {
    [(a, _)] => @primitive(value, [(a, F64.nan())])
    [(a, _), (b, _)] => @primitive(value, [(a, F64.nan()), (b, F64.nan())])
    else => panic("a built-in function has one or two operands")
  }
}

fn is_infinite(value: F64) -> Bool { not (value.is_finite() or value.is_nan()) }

fn is_finite<N: Scalar>(x: N) -> Bool { x.value().is_finite() }

// A step that lists its second partials, as `curved_primitive` does.
inline fn Mode.by_pairs(
  edit self,
  value: F64,
  partials: [(Self.Number, F64)],
  pairs: [(Int, Int, F64)],
) -> Self.Number {
  @built_in_step(value, partials, :pairs(pairs))
}

// A step whose partials, for second derivatives, are in wide_partials.stet.
inline fn Mode.by_rule(
  edit self,
  value: F64,
  partials: [(Self.Number, F64)],
  rule: Rule,
) -> Self.Number {
  @built_in_step(value, partials, :by_rule(rule))
}

// Whether `zero` is a constant 0 that cancels `other`, in a step that has this value. The value is
// then 0 wherever `other` moves nearby, so it's a constant, and `other` is unused work.
fn cancels<N: Scalar>(zero: N, other: N, value: F64) -> Bool {
  value == 0.0 and zero.value() == 0.0 and zero.is_known_constant() and is_finite(other)
}

fn is_normal(x: F64) -> Bool { x.is_finite() and x.abs() >= F64.smallest_normal() }
