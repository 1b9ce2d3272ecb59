// What the built-in functions share: the rules on overflow, on missing partials, and on cancelling
// by a constant 0.

part of autodiff

// How a built-in function of one or two operands hands its result to the mode. It's a primitive
// that has no partials if it overflows, since a later step that's flat at infinity would turn them
// into a plausible 0. `plain` is the F64 that `offset` or `scale` takes, which counts as an
// operand.
inline fn Mode.built_in_step(
  edit self,
  value: F64,
  partials: [(Self.Number, F64)],
  second_partials: SecondPartials,
  plain: F64? = none,
) -> Self.Number {
  overflows =
    is_infinite(value) and is_finite_if_given(plain) and partials.all(((x, _)) => is_finite(x))
  if not overflows {
    return @primitive_with_curvature(value, partials, Curvature { second_partials })
  }

  // A `map` would slow down the steps that don't overflow, even in plain evaluation.
  match partials {
    [(a, _)] => @primitive(value, [no_partial(a)])
    [(a, _), (b, _)] => @primitive(value, [no_partial(a), no_partial(b)])
    else => panic("a built-in function has one or two operands")
  }
}

// A step that has no partials is a `primitive` whose operands are each paired by this. Its second
// partials are then unknown too, so every derivative through it is NaN. Each caller makes its own
// list, since one function for both short and long lists slows down the steps around it.
inline fn no_partial<N: Plain>(operand: N) -> (N, F64) { (operand, F64.nan()) }

// A 0 that can't move cancels a finite number. The step's value is then 0 wherever that number
// moves nearby, so the step is a constant, and the number is unused work.
fn plain_cancels<N: Scalar>(zero: F64, other: N) -> Bool { zero == 0.0 and is_finite(other) }

// The same for a mode's number, which has to be a constant. The step's value has to be 0 too, which
// 0 / 0 and 0⁰ aren't. That's tested first, since it rules out most steps.
fn cancels<N: Scalar>(zero: N, other: N, value: F64) -> Bool {
  value == 0.0 and zero.is_known_constant() and plain_cancels(zero.value(), other)
}

fn is_finite<N: Scalar>(x: N) -> Bool { x.value().is_finite() }

fn is_finite_if_given(x: F64?) -> Bool {
  if x is some(given) { given.is_finite() } else { true }
}

fn is_infinite(x: F64) -> Bool { not (x.is_finite() or x.is_nan()) }

fn is_normal(x: F64) -> Bool { x.is_finite() and x.abs() >= F64.smallest_normal() }
