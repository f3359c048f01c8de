// Estimates one shop's demand from its readings, by Bayes' rule.
//
// It tries a ladder of levels around the shop's average sale, and weighs each by how well it
// explains the counts. A month with returns says that exactly so many people asked. A sellout says
// that at least so many did, so it counts against the low levels and never against the high ones.
import time { Month }
import ./demand { Demand, Level }
import ./entry { Sale }
import ./poisson
import ./readings { Reading }

// Each rung is 4% above the last, and the ladder reaches about seven times the average each way.
const rung_ratio = 1.04
const rungs_each_way = 50

// A reading counts half as much as one that's this many months newer.
const half_life = 12.0

// What's assumed of a ratio before any counts: that it's about `typical`, give or take `spread` in
// its logarithm. The lower its `firmness`, the sooner clear counts overrule it.
pub data Hunch { typical: F64, spread: F64, firmness: F64 = 12.0 }

// This one is firm, since nothing else limits the estimate for a shop that always sells out.
const near_average_sale = Hunch { typical: 1.0, spread: 0.3, firmness: 100.0 }

const summer_with_visitors = Hunch { typical: 1.5, spread: 0.3 }
const summer_without_visitors = Hunch { typical: 1.0, spread: 0.08, firmness: 3.0 }

// This is Student's curve, with `firmness` degrees of freedom.
pub fn Hunch.weight(self, ratio: F64) -> F64 {
  distance = (ratio / @typical).ln() / @spread
  (1.0 + distance * distance / @firmness).pow(-(@firmness + 1.0) / 2.0)
}

// What all shops share. `typical_sale` is the guess for a shop that has no readings.
pub data Background { summer: List<Month>, special_lift: F64, typical_sale: F64 }

pub fn Background.lift(self, is_special: Bool) -> F64 {
  if is_special { @special_lift } else { 1.0 }
}

// A shop's demand for an ordinary issue, in each season.
pub data Estimate { usual: Demand, summer: Demand }

pub fn estimate(readings: [Reading], has_visitors: Bool, background: Background) -> Estimate {
  means = ladder(average_sale(readings, background) else background.typical_sale)
  prior = means.map(mean => near_average_sale.weight(mean / means[rungs_each_way]))
  usual = times(prior, fits(means, readings, false, background))
  summer = fits(means, readings, true, background)

  // Summer is believed to be near the rest of the year, so each season borrows from the other.
  hunch = if has_visitors { summer_with_visitors } else { summer_without_visitors }
  gaps = List.filled_by(2 * means.size - 1, i => hunch.weight(rung_ratio.powi(i + 1 - means.size)))
  Estimate {
    usual: demand(means, times(usual, spread(summer, gaps))),
    summer: demand(means, times(summer, spread(usual, gaps.reversed()))),
  }
}

// Special issues count without their lift.
pub fn average_sale(readings: [Reading], background: Background) -> F64? {
  if readings.is_empty() { return none }
  total = readings.sum(reading => F64(reading.sale.sold) / background.lift(reading.is_special))
  total / F64(readings.size)
}

// The logarithm of the chance of this sale, if demand averages `mean`.
pub fn log_chance(sale: Sale, mean: F64) -> F64 {
  if sale.is_sellout {
    poisson.log_at_least(sale.sold, mean)
  } else {
    poisson.log_exactly(sale.sold, mean)
  }
}

// Turns logarithms into weights, of which the greatest is 1.
pub fn weights_from_logs(logs: [F64]) -> List<F64> {
  best = logs.max() else return []
  logs.map(log => (log - best).exp())
}

// Even a shop that has never sold a copy may sell one.
fn ladder(middle: F64) -> List<F64> {
  List.filled_by(
    2 * rungs_each_way + 1,
    i => max(middle, 0.5) * rung_ratio.powi(i - rungs_each_way),
  )
}

// How well each level explains one season's readings.
fn fits(means: [F64], readings: [Reading], is_summer: Bool, background: Background) -> List<F64> {
  var logs = List.filled(means.size, 0.0)
  newest = readings.map(reading => reading.month).max() else return weights_from_logs(logs)
  for reading in readings {
    if background.summer.has(reading.month.month) != is_summer { continue }
    freshness = (-F64(reading.month.months_until(newest)) / half_life).exp2()
    lift = background.lift(reading.is_special)
    for i, mean in means { logs[i] += freshness * log_chance(reading.sale, mean * lift) }
  }

  weights_from_logs(logs)
}

// Gives each rung the weights of all the rungs, scaled by how far off they are. The middle of
// `gaps` is for the rung itself.
fn spread(weights: [F64], gaps: [F64]) -> List<F64> {
  List.filled_by(weights.size, i => times(weights, gaps[weights.size - 1 - i..]).sum())
}

fn times(weights: [F64], others: [F64]) -> List<F64> {
  List.filled_by(weights.size, i => weights[i] * others[i])
}

fn demand(means: [F64], weights: [F64]) -> Demand {
  Demand(List.filled_by(means.size, i => Level { mean: means[i], weight: weights[i] }))
}
