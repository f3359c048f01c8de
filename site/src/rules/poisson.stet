// How many people ask for a paper in one month, when `mean` of them do on average and each decides
// alone. The chances are given as logarithms, since those of a wild count are too small for a
// float.

// The chance that exactly `count` people ask.
pub fn log_exactly(count: Int, mean: F64) -> F64 {
  F64(count) * mean.ln() - mean - F64(count + 1).ln_gamma()
}

// The chance that `count` or more ask, which is that of selling out a bundle of that size.
pub fn log_at_least(count: Int, mean: F64) -> F64 {
  if count <= 0 { return 0.0 }

  // Only the side that falls away from the mean is added up, as its terms soon vanish.
  if F64(count) > mean {
    return log_exactly(count, mean) + series(step => mean / F64(count + step)).ln()
  }

  fewer = log_exactly(count - 1, mean).exp() * series(step => F64(count - step) / mean)
  (-fewer).log1p()
}

// How many people were turned away, on average, in a month when `count` copies sold out.
pub fn turned_away(count: Int, mean: F64) -> F64 {
  was_just_enough = (log_exactly(count, mean) - log_at_least(count, mean)).exp()
  max(0.0, mean - F64(count) * (1.0 - was_just_enough))
}

// Adds up 1 and the terms after it, each of which is the last one times a `ratio` below 1.
fn series(ratio: fn(Int) -> F64) -> F64 {
  var total = 1.0, term = 1.0, step = 1
  while term > 1e-12 {
    term *= ratio(step)
    total += term
    step += 1
  }

  total
}
