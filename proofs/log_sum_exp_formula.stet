// Log-sum-exp, written out for the claims. It's never built, and calls nothing of the package's.

// What a log-sum-exp should give, rounded as the package rounds it.
pub spec fn plain_log_sum_exp(terms: [F64]) -> F64 {
  peak = largest(terms)
  if peak.is_finite() { peak + total_of(weights_of(terms)).less_one().log1p() } else { peak }
}

pub spec fn largest(terms: [F64]) -> F64 {
  claim result.is_nan() == terms.any(term => term.is_nan())
  claim result.is_nan() or every term in terms { term <= result }
  claim result.is_nan() or result == -F64.infinity() or terms.any(term => term == result)

  last = terms.last() else return -F64.infinity()
  max(largest(terms[..terms.size - 1]), last)
}

pub spec fn weights_of(terms: [F64]) -> [F64] { terms.map(term => (term - largest(terms)).exp()) }

// Weights of 1 are counted, and the others are added up by Kahan's method.
pub spec data TotalWeight { ones: F64, sum: F64, excess: F64 }

pub spec fn TotalWeight.less_one(self) -> F64 { @ones - 1.0 + @sum }

pub spec fn total_of(weights: [F64]) -> TotalWeight {
  last = weights.last() else return TotalWeight { ones: 0.0, sum: 0.0, excess: 0.0 }
  earlier = total_of(weights[..weights.size - 1])
  if last == 1.0 { return TotalWeight { ..earlier, ones: earlier.ones + 1.0 } }
  added = last - earlier.excess
  sum = earlier.sum + added
  TotalWeight { ..earlier, sum, excess: sum - earlier.sum - added }
}
