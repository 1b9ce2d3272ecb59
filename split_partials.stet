// Slopes through a quotient or a power whose own partial may not fit in an F64.

part of autodiff

// A quotient's or a power's partial, y value / x, can be from 1e-580 to 1e580 in size while x and
// the value are in range. One that's beyond `huge` or its reciprocal is applied as two factors.
//
// The two functions for that are inline, and use only arithmetic, so plain evaluation drops them.
const huge = F64(1).ldexp(1000)

// Pairs x with its partial, where the value varies as xʸ. If that's extreme, this applies the first
// factor, and pairs the result with the second. Second derivatives need no factors, so to them the
// first step does nothing.
inline fn Mode.split_if_extreme(
  edit self,
  x: Self.Number,
  y: F64,
  value: F64,
  partial: F64,
) -> (Self.Number, F64) {
  (first, second) = slope_factors(x.value(), y, value) else return (x, partial)
  (@built_in_step(x.value(), [(x, first)], :by_rule(:identity)), second)
}

// Both factors shrink a slope, or both enlarge it, so the slope between them is in range if those
// on either side are. A sweep meets the second one first, and that's extreme enough for wide.stet.
inline fn slope_factors(x: F64, y: F64, value: F64) -> (F64, F64)? {
  (above, below) = ((y * value).abs(), x.abs())
  is_tiny = above * huge < below
  if not (is_tiny or above > below * huge) { return none }

  // There's no slope to save at a pole, or if the value itself has left F64's range.
  if not (is_normal(x) and is_normal(y) and is_normal(value)) { return none }
  if is_tiny { (y * value * huge / x, 1.0 / huge) } else { (y * (value / (x * huge)), huge) }
}
