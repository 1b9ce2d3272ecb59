// The built-in functions that take any number of terms. They don't use `built_in_step`, since a sum
// overflows as a whole, and a log-sum-exp never does.

part of autodiff

// Adds the terms from first to last. The sum of none is 0.
pub fn Mode.sum(edit self, terms: [Self.Number]) -> Self.Number {
  var total = @constant(0.0)
  for term in terms {
    total = @curved_primitive(total.value() + term.value(), [(total, 1.0), (term, 1.0)], [])
  }

  // It overflows as a whole. With `add`, the terms after the overflow would keep their partials.
  if is_infinite(total.value()) and terms.all(is_finite) {
    return @primitive(total.value(), terms.map(no_partial))
  }

  total
}

// ln(exp(x1) + … + exp(xn)), for terms of any size. A term's partial is its share of that sum, so
// minus infinity masks a term out. With no terms, or only masked ones, it's minus infinity.
pub fn Mode.log_sum_exp(edit self, terms: [Self.Number]) -> Self.Number {
  claim identical(result.value(), plain_log_sum_exp(terms.map(term => term.value())))

  if terms.is_empty() { return @constant(-F64.infinity()) }

  peak = peak_of(terms)
  curvature = Curvature { second_partials: :of_shares }
  if peak == -F64.infinity() {
    // This isn't a constant, which would hide a slope that a term is missing.
    return @primitive_with_curvature(peak, terms.map(term => (term, 0.0)), curvature)
  }

  if not peak.is_finite() { return @primitive(peak, terms.map(no_partial)) }

  // A share isn't taken as exp(term - value), since a large value has rounded the logarithm away.
  var shares = terms.map(term => (term, (term.value() - peak).exp()))
  prove identical(shares.map(share => share.1), weights_of(terms.map(term => term.value())))
  rest = total_less_one(shares)
  for edit share in shares { share.1 /= 1.0 + rest }
  @primitive_with_curvature(peak + rest.log1p(), shares, curvature)
}

// The largest value, or NaN if any is.
fn peak_of<N: Scalar>(terms: [N]) -> F64 {
  claim identical(result, largest(terms.map(term => term.value())))

  var peak = -F64.infinity()
  for term in terms { peak = max(peak, term.value()) }
  peak
}

// Adds up the terms' weights, apart from the peak's own 1, which would round a small total away.
fn total_less_one<N: Scalar>(weights: [(N, F64)]) -> F64 {
  spec plain = weights.map(((_, weight)) => weight)
  claim identical(result, total_of(plain).less_one())

  var ones = 0.0, sum = 0.0, excess = 0.0
  for done, (_, weight) in weights {
    invariant identical(TotalWeight { ones, sum, excess }, total_of(plain[..done]))

    if weight == 1.0 {
      ones += 1.0
      continue
    }

    // This is Kahan's summation. A plain sum of a million terms can lose five digits.
    added = weight - excess
    excess = (sum + added) - sum - added
    sum += added
  }

  (ones - 1.0) + sum
}
