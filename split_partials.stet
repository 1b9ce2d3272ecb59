// A quotient's or a power's partial, y value / x, can be from 1e-580 to 1e580 in size while x and
// the value are in range. One that may not fit in an F64 is split into two factors, each in a step
// of its own.
//
// The functions here are inline, and use only arithmetic, so plain evaluation drops them.

part of autodiff

// A partial is split if it's beyond this or its reciprocal, and that's then its second factor. It's
// a power of 2, so it rounds nothing, and it's large enough that the first factor fits. It has to
// be beyond the 1e290 at which wide.stet calls a partial extreme, so that a sweep, which meets the
// second factor first, gives the slope an exponent. A partial between the two limits is extreme
// too, but fits as it is.
const huge = F64(1).ldexp(1000)

// Pairs x with its partial, where the value varies as xʸ. If that's split, this applies the first
// factor, and pairs the result with the second.
inline fn Mode.split_if_needed(
  edit self,
  x: Self.Number,
  y: F64,
  value: F64,
  partial: F64,
) -> (Self.Number, F64) {
  (first, second) = slope_factors(x.value(), y, value) else return (x, partial)
  (@built_in_step(x.value(), [(x, first)], :by_rule(:first_factor)), second)
}

// Both factors shrink a slope, or both enlarge it, so the slope between them is in range if those
// on either side are.
inline fn slope_factors(x: F64, y: F64, value: F64) -> (F64, F64)? {
  (above, below) = ((y * value).abs(), x.abs())
  is_tiny = above * huge < below
  if not (is_tiny or above > below * huge) { return none }

  // There's no slope to save at a pole, or if the value itself has left F64's range.
  if not (is_normal(x) and is_normal(y) and is_normal(value)) { return none }
  if is_tiny { (y * value * huge / x, 1.0 / huge) } else { (y * (value / (x * huge)), huge) }
}
