// The built-in functions. Each is made of primitives like those that a user would write.
//
// The cheap ones are inline, which takes a third off a gradient's time. So is `pow`, which would
// otherwise take twice as long in plain evaluation.

part of autodiff

// A primitive of one or two operands, and perhaps a plain number. It has no partials if it
// overflows, since a later step that's flat at infinity would turn them into a plausible 0.
inline fn Mode.built_in_step(
  edit self,
  value: F64,
  partials: [(Self.Number, F64)],
  second_partials: SecondPartials,
  plain: F64 = 0.0,
) -> Self.Number {
  if not (is_infinite(value) and plain.is_finite() and partials.all(((x, _)) => is_finite(x))) {
    return @primitive_with_curvature(value, partials, Curvature { second_partials })
  }

  // A `map` would slow down the steps that don't overflow, even in plain evaluation.
  match partials {
    [(a, _)] => @primitive(value, [(a, F64.nan())])
    [(a, _), (b, _)] => @primitive(value, [(a, F64.nan()), (b, F64.nan())])
    else => panic("a built-in function has one or two operands")
  }
}

fn is_infinite(value: F64) -> Bool { not (value.is_finite() or value.is_nan()) }

fn is_finite<N: Scalar>(x: N) -> Bool { x.value().is_finite() }

// A step that lists its second partials, as `curved_primitive` does.
inline fn Mode.by_pairs(
  edit self,
  value: F64,
  partials: [(Self.Number, F64)],
  pairs: [(Int, Int, F64)],
) -> Self.Number {
  @built_in_step(value, partials, :pairs(pairs))
}

// A step whose partials, for second derivatives, are in wide_partials.stet.
inline fn Mode.by_rule(
  edit self,
  value: F64,
  partials: [(Self.Number, F64)],
  rule: Rule,
) -> Self.Number {
  @built_in_step(value, partials, :by_rule(rule))
}

// Whether `zero` is a constant 0 that cancels `other`, in a step that has this value. The value is
// then 0 wherever `other` moves nearby, so it's a constant, and `other` is unused work.
fn cancels<N: Scalar>(zero: N, other: N, value: F64) -> Bool {
  value == 0.0 and zero.value() == 0.0 and zero.is_known_constant() and is_finite(other)
}

pub inline fn Mode.add(edit self, a: Self.Number, b: Self.Number) -> Self.Number {
  @by_pairs(a.value() + b.value(), [(a, 1.0), (b, 1.0)], [])
}

pub inline fn Mode.sub(edit self, a: Self.Number, b: Self.Number) -> Self.Number {
  @by_pairs(a.value() - b.value(), [(a, 1.0), (b, -1.0)], [])
}

pub inline fn Mode.mul(edit self, a: Self.Number, b: Self.Number) -> Self.Number {
  product = a.value() * b.value()
  if cancels(a, b, product) or cancels(b, a, product) { return @constant(product) }
  @by_pairs(product, [(a, b.value()), (b, a.value())], [(0, 1, 1.0)])
}

pub inline fn Mode.div(edit self, a: Self.Number, b: Self.Number) -> Self.Number {
  quotient = a.value() / b.value()
  if cancels(a, b, quotient) { return @constant(quotient) }

  // The textbook's -a / b² would overflow or underflow long before the slope itself does.
  by_b = @split_if_extreme(b, -1.0, quotient, -quotient / b.value())
  @by_rule(quotient, [(a, 1.0 / b.value()), by_b], :quotient(a.value(), b.value()))
}

pub inline fn Mode.neg(edit self, x: Self.Number) -> Self.Number {
  @by_pairs(-x.value(), [(x, -1.0)], [])
}

// Adds a plain number to x.
pub inline fn Mode.offset(edit self, x: Self.Number, amount: F64) -> Self.Number {
  @built_in_step(x.value() + amount, [(x, 1.0)], :pairs([]), plain: amount)
}

// Multiplies x by a plain number. A factor of 0 cancels a finite x, as a constant 0 does.
pub inline fn Mode.scale(edit self, x: Self.Number, factor: F64) -> Self.Number {
  product = x.value() * factor
  if factor == 0.0 and is_finite(x) { return @constant(product) }
  @built_in_step(product, [(x, factor)], :pairs([]), plain: factor)
}

pub inline fn Mode.square(edit self, x: Self.Number) -> Self.Number {
  @by_rule(x.value() * x.value(), [(x, 2.0 * x.value())], :square(x.value()))
}

// Adds the terms from first to last. The sum of none is 0.
pub fn Mode.sum(edit self, terms: [Self.Number]) -> Self.Number {
  var total = @constant(0.0)
  for term in terms {
    total = @curved_primitive(total.value() + term.value(), [(total, 1.0), (term, 1.0)], [])
  }

  // It overflows as a whole. With `add`, the terms after the overflow would keep their partials.
  if is_infinite(total.value()) and terms.all(is_finite) {
    return @primitive(total.value(), terms.map(term => (term, F64.nan())))
  }

  total
}

// Powers and logarithms.

pub fn Mode.sqrt(edit self, x: Self.Number) -> Self.Number {
  root = x.value().sqrt()
  @by_rule(root, [(x, 0.5 / root)], :square_root(x.value()))
}

// Raises x, which may be negative, to a whole power.
pub fn Mode.powi(edit self, x: Self.Number, exponent: Int) -> Self.Number {
  power = x.value().powi(exponent)

  // Dividing by x would lose the slope at 0, and subtracting from the least Int would overflow.
  one_power_less = match exponent {
    0 => 0.0
    1.. => x.value().powi(exponent - 1)
    else => power / x.value()
  }

  by_x = @split_if_extreme(x, F64(exponent), power, F64(exponent) * one_power_less)
  @by_rule(power, [by_x], :power(x.value(), F64(exponent), power))
}

// The base may be negative only if the exponent is a whole number, and a constant.
pub inline fn Mode.pow(edit self, base: Self.Number, exponent: Self.Number) -> Self.Number {
  (x, y) = (base.value(), exponent.value())
  power = x.pow(y)
  if cancels(base, exponent, power) { return @constant(power) }

  // 0 to any positive power is 0, where the formula would give 0 times infinity.
  by_exponent = if x == 0.0 and y > 0.0 { 0.0 } else { power * x.ln() }
  by_base = @split_if_extreme(base, y, power, power_slope(x, y, power))
  @by_rule(power, [by_base, (exponent, by_exponent)], :power(x, y, power))
}

// y xʸ⁻¹, where `power` is xʸ.
fn power_slope(x: F64, y: F64, power: F64) -> F64 {
  if y == 0.0 { return 0.0 }

  // y - 1 is rounded, which costs digits, and the sign if it's rounded to an even number. So it's
  // better to divide, unless the power is out of range and x could have brought it back.
  if not is_normal(power) and not (0.5 < x.abs() < 2.0) { return y * x.pow(y - 1.0) }

  one_power_less = power / x
  if one_power_less.is_finite() { y * one_power_less } else { y * power / x }
}

fn is_normal(x: F64) -> Bool { x.is_finite() and x.abs() >= F64.smallest_normal() }

// A quotient's or a power's partial, y value / x, can be from 1e-580 to 1e580 in size while x and
// the value are in range. One that's beyond `huge` or its reciprocal is applied as two factors.
//
// The two functions for that are inline, and use only arithmetic, so plain evaluation drops them.
const huge = F64(1).ldexp(1000)

// Pairs x with its partial, where the value varies as xʸ. If that's extreme, this applies the first
// factor, and pairs the result with the second. Second derivatives need no factors, so to them the
// first step does nothing.
inline fn Mode.split_if_extreme(
  edit self,
  x: Self.Number,
  y: F64,
  value: F64,
  partial: F64,
) -> (Self.Number, F64) {
  (first, second) = slope_factors(x.value(), y, value) else return (x, partial)
  (@by_rule(x.value(), [(x, first)], :identity), second)
}

// Both factors shrink a slope, or both enlarge it, so the slope between them is in range if those
// on either side are. A sweep meets the second one first, and that's extreme enough for wide.stet.
inline fn slope_factors(x: F64, y: F64, value: F64) -> (F64, F64)? {
  (above, below) = ((y * value).abs(), x.abs())
  is_tiny = above * huge < below
  if not (is_tiny or above > below * huge) { return none }

  // There's no slope to save at a pole, or if the value itself has left F64's range.
  if not (is_normal(x) and is_normal(y) and is_normal(value)) { return none }
  if is_tiny { (y * value * huge / x, 1.0 / huge) } else { (y * (value / (x * huge)), huge) }
}

pub fn Mode.exp(edit self, x: Self.Number) -> Self.Number {
  power = x.value().exp()
  @by_pairs(power, [(x, power)], [(0, 0, power)])
}

// exp(x) - 1, which stays accurate near 0.
pub fn Mode.expm1(edit self, x: Self.Number) -> Self.Number {
  power = x.value().exp()
  @by_pairs(x.value().expm1(), [(x, power)], [(0, 0, power)])
}

pub fn Mode.ln(edit self, x: Self.Number) -> Self.Number {
  @by_rule(x.value().ln(), [(x, 1.0 / x.value())], :logarithm(x.value()))
}

// ln(1 + x), which stays accurate near 0.
pub fn Mode.log1p(edit self, x: Self.Number) -> Self.Number {
  @by_rule(x.value().log1p(), [(x, 1.0 / (1.0 + x.value()))], :logarithm(1.0 + x.value()))
}

// ln(exp(x1) + … + exp(xn)), for terms of any size. A term's partial is its share of that sum, so
// minus infinity masks a term out. With no terms, or only masked ones, it's minus infinity.
pub fn Mode.log_sum_exp(edit self, terms: [Self.Number]) -> Self.Number {
  claim identical(result.value(), plain_log_sum_exp(terms.map(term => term.value())))

  if terms.is_empty() { return @constant(-F64.infinity()) }

  peak = peak_of(terms)
  curvature = Curvature { second_partials: :of_shares }
  if peak == -F64.infinity() {
    // This isn't a constant, which would hide a slope that a term is missing.
    return @primitive_with_curvature(peak, terms.map(term => (term, 0.0)), curvature)
  }

  if not peak.is_finite() {
    return @primitive(peak, terms.map(term => (term, F64.nan())))
  }

  // A share isn't taken as exp(term - value), since a large value has rounded the logarithm away.
  var shares = terms.map(term => (term, (term.value() - peak).exp()))
  prove identical(shares.map(share => share.1), weights_of(terms.map(term => term.value())))
  rest = total_less_one(shares)
  for edit share in shares { share.1 /= 1.0 + rest }
  @primitive_with_curvature(peak + rest.log1p(), shares, curvature)
}

// The largest value, or NaN if any is.
fn peak_of<N: Scalar>(terms: [N]) -> F64 {
  claim identical(result, largest(terms.map(term => term.value())))

  var peak = -F64.infinity()
  for term in terms { peak = max(peak, term.value()) }
  peak
}

// Adds up the terms' weights, apart from the peak's own 1, which would round a small total away.
fn total_less_one<N: Scalar>(weights: [(N, F64)]) -> F64 {
  spec plain = weights.map(((_, weight)) => weight)
  claim identical(result, total_of(plain).less_one())

  var ones = 0.0, sum = 0.0, excess = 0.0
  for done, (_, weight) in weights {
    invariant identical(TotalWeight { ones, sum, excess }, total_of(plain[..done]))

    if weight == 1.0 {
      ones += 1.0
      continue
    }

    // This is Kahan's summation. A plain sum of a million terms can lose five digits.
    added = weight - excess
    excess = (sum + added) - sum - added
    sum += added
  }

  (ones - 1.0) + sum
}

// Trigonometry, in radians.

pub fn Mode.sin(edit self, x: Self.Number) -> Self.Number {
  sine = x.value().sin()
  @by_pairs(sine, [(x, x.value().cos())], [(0, 0, -sine)])
}

pub fn Mode.cos(edit self, x: Self.Number) -> Self.Number {
  cosine = x.value().cos()
  @by_pairs(cosine, [(x, -x.value().sin())], [(0, 0, -cosine)])
}

pub fn Mode.tan(edit self, x: Self.Number) -> Self.Number {
  tangent = x.value().tan()
  slope = 1.0 + tangent * tangent
  @by_pairs(tangent, [(x, slope)], [(0, 0, 2.0 * tangent * slope)])
}

pub fn Mode.asin(edit self, x: Self.Number) -> Self.Number {
  (angle, slope) = (x.value().asin(), asin_slope(x.value()))
  @by_pairs(angle, [(x, slope)], [(0, 0, x.value() * slope.powi(3))])
}

pub fn Mode.acos(edit self, x: Self.Number) -> Self.Number {
  (angle, slope) = (x.value().acos(), -asin_slope(x.value()))
  @by_pairs(angle, [(x, slope)], [(0, 0, x.value() * slope.powi(3))])
}

// 1 - x² is factored, since it would lose digits near 1 and -1.
fn asin_slope(x: F64) -> F64 { 1.0 / ((1.0 - x) * (1.0 + x)).sqrt() }

pub fn Mode.atan(edit self, x: Self.Number) -> Self.Number {
  (angle, slope) = (x.value().atan(), 1.0 / (1.0 + x.value() * x.value()))
  @by_pairs(angle, [(x, slope)], [(0, 0, -2.0 * (x.value() * slope) * slope)])
}

// The angle of the point (x, y), from -pi to pi.
pub fn Mode.atan2(edit self, y: Self.Number, x: Self.Number) -> Self.Number {
  (factor, radius) = normalized(x.value(), y.value(), x.value().hypot(y.value()))

  // Dividing twice avoids the radius's square, which could overflow or underflow.
  by_y = x.value() * factor / radius / radius * factor
  by_x = -y.value() * factor / radius / radius * factor

  // The mixed partial, (y² - x²) / radius⁴, is factored, since it would lose digits on a diagonal.
  by_difference = (y.value() - x.value()) * factor / radius / radius * factor
  by_sum = (y.value() + x.value()) * factor / radius / radius * factor
  by_yy = 2.0 * by_y * by_x
  @by_pairs(
    y.value().atan2(x.value()),
    [(y, by_y), (x, by_x)],
    [(0, 0, by_yy), (0, 1, by_difference * by_sum), (1, 1, -by_yy)],
  )
}

pub fn Mode.sinh(edit self, x: Self.Number) -> Self.Number {
  sinh = x.value().sinh()
  @by_pairs(sinh, [(x, x.value().cosh())], [(0, 0, sinh)])
}

pub fn Mode.cosh(edit self, x: Self.Number) -> Self.Number {
  cosh = x.value().cosh()
  @by_pairs(cosh, [(x, x.value().sinh())], [(0, 0, cosh)])
}

pub fn Mode.tanh(edit self, x: Self.Number) -> Self.Number {
  // The textbook's 1 - tanh² would round to 0 beyond about 19.
  sech = 1.0 / x.value().cosh()
  tanh = x.value().tanh()
  @by_pairs(tanh, [(x, sech * sech)], [(0, 0, -2.0 * tanh * sech * sech)])
}

// Functions with a kink.

// The slope at 0 is 0, so that a search for a minimum can rest there. It has no second partial at
// 0, and is linear everywhere else.
pub inline fn Mode.abs(edit self, x: Self.Number) -> Self.Number {
  at_kink = [(0, 0, F64.nan())]
  @by_pairs(
    x.value().abs(),
    [(x, x.value().sign())],
    if x.value() == 0.0 { at_kink[..] } else { [] },
  )
}

// The distance of the point (x, y) from the origin. As with abs, its slopes at the origin are 0.
pub fn Mode.hypot(edit self, x: Self.Number, y: Self.Number) -> Self.Number {
  radius = x.value().hypot(y.value())
  (factor, scaled) = normalized(x.value(), y.value(), radius)
  (by_x, by_y) = if radius == 0.0 {
    (0.0, 0.0)
  } else {
    (x.value() * factor / scaled, y.value() * factor / scaled)
  }

  // At the origin these are 0 / 0, so it has no second partials.
  (x_turn, y_turn) = (by_x / radius, by_y / radius)
  @by_pairs(
    radius,
    [(x, by_x), (y, by_y)],
    [(0, 0, by_y * y_turn), (0, 1, -by_x * y_turn), (1, 1, by_x * x_turn)],
  )
}

// A radius that has overflowed, or is too small to have all its digits, is no good to divide by.
// This returns a power of 2 to scale the point by, which is usually 1, and the scaled point's
// radius.
fn normalized(x: F64, y: F64, radius: F64) -> (F64, F64) {
  if is_normal(radius) { return (1.0, radius) }
  factor = if radius < 1.0 { 1.0 / F64.epsilon() } else { 0.5 }
  (factor, (x * factor).hypot(y * factor))
}

// The smaller operand's value, with its derivatives. A tie goes to a, and a NaN gives NaN.
pub inline fn Mode.min(edit self, a: Self.Number, b: Self.Number) -> Self.Number {
  if a.value() <= b.value() { return @chosen(a) }
  if b.value() < a.value() { @chosen(b) } else { @unordered(a, b) }
}

// The larger operand's value, with its derivatives. A tie goes to a, and a NaN gives NaN.
pub inline fn Mode.max(edit self, a: Self.Number, b: Self.Number) -> Self.Number {
  if a.value() >= b.value() { return @chosen(a) }
  if b.value() > a.value() { @chosen(b) } else { @unordered(a, b) }
}

// Returning x itself would give it and the result one slope on a tape. The other operand is left
// out, since even a partial of 0 would let it spoil a derivative.
inline fn Mode.chosen(edit self, x: Self.Number) -> Self.Number {
  @curved_primitive(x.value(), [(x, 1.0)], [])
}

// Choosing the NaN would report a slope of 0 for the other operand.
fn Mode.unordered(edit self, a: Self.Number, b: Self.Number) -> Self.Number {
  @primitive(F64.nan(), [(a, F64.nan()), (b, F64.nan())])
}
