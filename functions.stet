// The formulas of the built-in functions that have one or two operands. The others are in
// sums.stet.
//
// To add one, work out its value and its partials, and end with `built_in_step`, which deals with
// overflow. Give its second partials as `:pairs`, in the form that `curved_primitive` takes. If
// they may not fit in an F64 where an answer does, add a Rule to wide_partials.stet, and give
// `:by_rule`. Then add it to proofs/operations.stet, and the compiler will name the tables that
// need it.
//
// The cheap ones are inline, which takes a third off a gradient's time. So is `pow`, which would
// otherwise take twice as long in plain evaluation.

part of autodiff

pub inline fn Mode.add(edit self, a: Self.Number, b: Self.Number) -> Self.Number {
  @built_in_step(a.value() + b.value(), [(a, 1.0), (b, 1.0)], :pairs([]))
}

pub inline fn Mode.sub(edit self, a: Self.Number, b: Self.Number) -> Self.Number {
  @built_in_step(a.value() - b.value(), [(a, 1.0), (b, -1.0)], :pairs([]))
}

pub inline fn Mode.mul(edit self, a: Self.Number, b: Self.Number) -> Self.Number {
  product = a.value() * b.value()
  if cancels(a, b, product) or cancels(b, a, product) { return @constant(product) }
  @built_in_step(product, [(a, b.value()), (b, a.value())], :pairs([(0, 1, 1.0)]))
}

pub inline fn Mode.div(edit self, a: Self.Number, b: Self.Number) -> Self.Number {
  quotient = a.value() / b.value()
  if cancels(a, b, quotient) { return @constant(quotient) }

  // The textbook's -a / b² would overflow or underflow long before the slope itself does.
  by_b = @split_if_needed(b, -1.0, quotient, -quotient / b.value())
  @built_in_step(quotient, [(a, 1.0 / b.value()), by_b], :by_rule(:quotient(a.value(), b.value())))
}

pub inline fn Mode.neg(edit self, x: Self.Number) -> Self.Number {
  @built_in_step(-x.value(), [(x, -1.0)], :pairs([]))
}

// Adds a plain number to x.
pub inline fn Mode.offset(edit self, x: Self.Number, amount: F64) -> Self.Number {
  @built_in_step(x.value() + amount, [(x, 1.0)], :pairs([]), plain: amount)
}

// Multiplies x by a plain number. A factor of 0 cancels a finite x, as a constant 0 does.
pub inline fn Mode.scale(edit self, x: Self.Number, factor: F64) -> Self.Number {
  product = x.value() * factor
  if plain_cancels(factor, x) { return @constant(product) }
  @built_in_step(product, [(x, factor)], :pairs([]), plain: factor)
}

pub inline fn Mode.square(edit self, x: Self.Number) -> Self.Number {
  @built_in_step(x.value() * x.value(), [(x, 2.0 * x.value())], :by_rule(:square(x.value())))
}

// Powers and logarithms.

pub fn Mode.sqrt(edit self, x: Self.Number) -> Self.Number {
  root = x.value().sqrt()
  @built_in_step(root, [(x, 0.5 / root)], :by_rule(:square_root(x.value())))
}

// Raises x, which may be negative, to a whole power.
pub fn Mode.powi(edit self, x: Self.Number, exponent: Int) -> Self.Number {
  power = x.value().powi(exponent)

  // Dividing by x would lose the slope at 0, and subtracting from the least Int would overflow.
  one_power_less = match exponent {
    0 => 0.0
    1.. => x.value().powi(exponent - 1)
    else => power / x.value()
  }

  by_x = @split_if_needed(x, F64(exponent), power, F64(exponent) * one_power_less)
  @built_in_step(power, [by_x], :by_rule(:power(x.value(), F64(exponent), power)))
}

// The base may be negative only if the exponent is a whole number, and a constant.
pub inline fn Mode.pow(edit self, base: Self.Number, exponent: Self.Number) -> Self.Number {
  (x, y) = (base.value(), exponent.value())
  power = x.pow(y)
  if cancels(base, exponent, power) { return @constant(power) }

  // 0 to any positive power is 0, where the formula would give 0 times infinity.
  by_exponent = if x == 0.0 and y > 0.0 { 0.0 } else { power * x.ln() }
  by_base = @split_if_needed(base, y, power, power_slope(x, y, power))
  @built_in_step(power, [by_base, (exponent, by_exponent)], :by_rule(:power(x, y, power)))
}

// y xʸ⁻¹, where `power` is xʸ.
fn power_slope(x: F64, y: F64, power: F64) -> F64 {
  if y == 0.0 { return 0.0 }

  // y - 1 is rounded, which costs digits, and the sign if it's rounded to an even number. So it's
  // better to divide, unless the power is out of range and x could have brought it back.
  if not is_normal(power) and not (0.5 < x.abs() < 2.0) { return y * x.pow(y - 1.0) }

  one_power_less = power / x
  if one_power_less.is_finite() { y * one_power_less } else { y * power / x }
}

pub fn Mode.exp(edit self, x: Self.Number) -> Self.Number {
  power = x.value().exp()
  @built_in_step(power, [(x, power)], :pairs([(0, 0, power)]))
}

// exp(x) - 1, which stays accurate near 0.
pub fn Mode.expm1(edit self, x: Self.Number) -> Self.Number {
  power = x.value().exp()
  @built_in_step(x.value().expm1(), [(x, power)], :pairs([(0, 0, power)]))
}

pub fn Mode.ln(edit self, x: Self.Number) -> Self.Number {
  @built_in_step(x.value().ln(), [(x, 1.0 / x.value())], :by_rule(:logarithm(x.value())))
}

// ln(1 + x), which stays accurate near 0.
pub fn Mode.log1p(edit self, x: Self.Number) -> Self.Number {
  @built_in_step(
    x.value().log1p(),
    [(x, 1.0 / (1.0 + x.value()))],
    :by_rule(:logarithm(1.0 + x.value())),
  )
}

// Trigonometry, in radians.

pub fn Mode.sin(edit self, x: Self.Number) -> Self.Number {
  sine = x.value().sin()
  @built_in_step(sine, [(x, x.value().cos())], :pairs([(0, 0, -sine)]))
}

pub fn Mode.cos(edit self, x: Self.Number) -> Self.Number {
  cosine = x.value().cos()
  @built_in_step(cosine, [(x, -x.value().sin())], :pairs([(0, 0, -cosine)]))
}

pub fn Mode.tan(edit self, x: Self.Number) -> Self.Number {
  tangent = x.value().tan()
  slope = 1.0 + tangent * tangent
  @built_in_step(tangent, [(x, slope)], :pairs([(0, 0, 2.0 * tangent * slope)]))
}

pub fn Mode.asin(edit self, x: Self.Number) -> Self.Number {
  (angle, slope) = (x.value().asin(), asin_slope(x.value()))
  @built_in_step(angle, [(x, slope)], :pairs([(0, 0, x.value() * slope.powi(3))]))
}

pub fn Mode.acos(edit self, x: Self.Number) -> Self.Number {
  (angle, slope) = (x.value().acos(), -asin_slope(x.value()))
  @built_in_step(angle, [(x, slope)], :pairs([(0, 0, x.value() * slope.powi(3))]))
}

// 1 - x² is factored, since it would lose digits near 1 and -1.
fn asin_slope(x: F64) -> F64 { 1.0 / ((1.0 - x) * (1.0 + x)).sqrt() }

pub fn Mode.atan(edit self, x: Self.Number) -> Self.Number {
  (angle, slope) = (x.value().atan(), 1.0 / (1.0 + x.value() * x.value()))
  @built_in_step(angle, [(x, slope)], :pairs([(0, 0, -2.0 * (x.value() * slope) * slope)]))
}

// The angle of the point (x, y), from -pi to pi.
pub fn Mode.atan2(edit self, y: Self.Number, x: Self.Number) -> Self.Number {
  (factor, radius) = normalized(x.value(), y.value(), x.value().hypot(y.value()))

  // Dividing twice avoids the radius's square, which could overflow or underflow.
  by_y = x.value() * factor / radius / radius * factor
  by_x = -y.value() * factor / radius / radius * factor

  // The mixed partial, (y² - x²) / radius⁴, is factored, since it would lose digits on a diagonal.
  by_difference = (y.value() - x.value()) * factor / radius / radius * factor
  by_sum = (y.value() + x.value()) * factor / radius / radius * factor
  by_yy = 2.0 * by_y * by_x
  @built_in_step(y.value().atan2(x.value()), [(y, by_y), (x, by_x)], :pairs([
    (0, 0, by_yy),
    (0, 1, by_difference * by_sum),
    (1, 1, -by_yy),
  ]))
}

pub fn Mode.sinh(edit self, x: Self.Number) -> Self.Number {
  sinh = x.value().sinh()
  @built_in_step(sinh, [(x, x.value().cosh())], :pairs([(0, 0, sinh)]))
}

pub fn Mode.cosh(edit self, x: Self.Number) -> Self.Number {
  cosh = x.value().cosh()
  @built_in_step(cosh, [(x, x.value().sinh())], :pairs([(0, 0, cosh)]))
}

pub fn Mode.tanh(edit self, x: Self.Number) -> Self.Number {
  // The textbook's 1 - tanh² would round to 0 beyond about 19.
  sech = 1.0 / x.value().cosh()
  tanh = x.value().tanh()
  @built_in_step(tanh, [(x, sech * sech)], :pairs([(0, 0, -2.0 * tanh * sech * sech)]))
}

// Functions with a kink.

// The slope at 0 is 0, so that a search for a minimum can rest there. It has no second partial at
// 0, and is linear everywhere else.
pub inline fn Mode.abs(edit self, x: Self.Number) -> Self.Number {
  at_kink = [(0, 0, F64.nan())]
  @built_in_step(
    x.value().abs(),
    [(x, x.value().sign())],
    :pairs(if x.value() == 0.0 { at_kink[..] } else { [] }),
  )
}

// The distance of the point (x, y) from the origin. As with abs, its slopes at the origin are 0.
pub fn Mode.hypot(edit self, x: Self.Number, y: Self.Number) -> Self.Number {
  radius = x.value().hypot(y.value())
  (factor, scaled) = normalized(x.value(), y.value(), radius)
  (by_x, by_y) = if radius == 0.0 {
    (0.0, 0.0)
  } else {
    (x.value() * factor / scaled, y.value() * factor / scaled)
  }

  // At the origin these are 0 / 0, so it has no second partials.
  (x_turn, y_turn) = (by_x / radius, by_y / radius)
  @built_in_step(radius, [(x, by_x), (y, by_y)], :pairs([
    (0, 0, by_y * y_turn),
    (0, 1, -by_x * y_turn),
    (1, 1, by_x * x_turn),
  ]))
}

// A radius that has overflowed, or is too small to have all its digits, is no good to divide by.
// This returns a power of 2 to scale the point by, which is usually 1, and the scaled point's
// radius.
fn normalized(x: F64, y: F64, radius: F64) -> (F64, F64) {
  if is_normal(radius) { return (1.0, radius) }
  factor = if radius < 1.0 { 1.0 / F64.epsilon() } else { 0.5 }
  (factor, (x * factor).hypot(y * factor))
}

// The smaller operand's value, with its derivatives. A tie goes to a, and a NaN gives NaN.
pub inline fn Mode.min(edit self, a: Self.Number, b: Self.Number) -> Self.Number {
  if a.value() <= b.value() { return @chosen(a) }
  if b.value() < a.value() { @chosen(b) } else { @unordered(a, b) }
}

// The larger operand's value, with its derivatives. A tie goes to a, and a NaN gives NaN.
pub inline fn Mode.max(edit self, a: Self.Number, b: Self.Number) -> Self.Number {
  if a.value() >= b.value() { return @chosen(a) }
  if b.value() > a.value() { @chosen(b) } else { @unordered(a, b) }
}

// Returning x itself would give it and the result one slope on a tape. The other operand is left
// out, since even a partial of 0 would let it spoil a derivative.
inline fn Mode.chosen(edit self, x: Self.Number) -> Self.Number {
  @built_in_step(x.value(), [(x, 1.0)], :pairs([]))
}

// Choosing the NaN would report a slope of 0 for the other operand.
fn Mode.unordered(edit self, a: Self.Number, b: Self.Number) -> Self.Number {
  @primitive(F64.nan(), [no_partial(a), no_partial(b)])
}
