// Estimates one shop's demand from its readings, by Bayes' rule.
//
// It tries a ladder of levels around a first guess, and weighs each by how well it explains the
// counts. A month with returns says that exactly so many people asked. A sellout says that at least
// so many did, so it counts against the low levels and never against the high ones.
import time { Month }
import ./demand { Demand, Level }
import ./entry { Sale }
import ./poisson
import ./readings { Reading, is_guess }

// Each rung is 4% above the last.
const rung_ratio = 1.04

// Even a shop that has never sold a copy may sell one.
const least_sale = 0.5

// A reading counts half as much as one that's this many months newer.
const half_life = 12.0

// What's assumed of a ratio before any counts: that it's about `typical`, give or take `spread` in
// its logarithm. The lower its `firmness`, the sooner clear counts overrule it.
pub data Hunch { typical: F64, spread: F64, firmness: F64 = 12.0 }

// This one is firm, since nothing else limits the estimate for a shop that always sells out.
const near_first_guess = Hunch { typical: 1.0, spread: 0.3, firmness: 100.0 }

const summer_with_visitors = Hunch { typical: 1.5, spread: 0.3 }
const summer_without_visitors = Hunch { typical: 1.0, spread: 0.08, firmness: 3.0 }

// This is Student's curve, with `firmness` degrees of freedom.
pub fn Hunch.weight(self, ratio: F64) -> F64 {
  distance = (ratio / @typical).ln() / @spread
  (1.0 + distance * distance / @firmness).pow(-(@firmness + 1.0) / 2.0)
}

// What all shops share. `typical_sale` is the guess for a shop that has no readings.
pub data Background { summer: List<Month>, special_lift: F64, typical_sale: F64 }

pub fn Background.lift(self, is_special: Bool) -> F64 {
  if is_special { @special_lift } else { 1.0 }
}

fn Background.is_summer(self, reading: Reading) -> Bool { @summer.has(reading.month.month) }

// What would have sold if the issue had been an ordinary one.
fn Background.ordinary_sale(self, reading: Reading) -> F64 {
  F64(reading.sale.sold) / @lift(reading.is_special)
}

// A shop's demand for an ordinary issue, in each season.
pub data Estimate { usual: Demand, summer: Demand }

// Sellouts can't show that a shop is small. So until some copies have come back, it's taken to be
// at least what a shop with no counts would be.
pub fn estimate(readings: [Reading], has_visitors: Bool, background: Background) -> Estimate {
  spec least = from_counts([], has_visitors, background)
  claim if every reading in readings { reading.sale.is_sellout } {
    not (result.usual.mean() < least.usual.mean() or result.summer.mean() < least.summer.mean())
  } else {
    identical(result, from_counts(readings, has_visitors, background))
  }

  own = from_counts(readings, has_visitors, background)
  if not is_guess(readings) { return own }
  average = from_counts([], has_visitors, background)
  Estimate { usual: greater(own.usual, average.usual), summer: greater(own.summer, average.summer) }
}

fn greater(a: Demand, b: Demand) -> Demand {
  if a.mean() < b.mean() { b } else { a }
}

// What the readings say by themselves, however few they are.
pub fn from_counts(readings: [Reading], has_visitors: Bool, background: Background) -> Estimate {
  hunch = if has_visitors { summer_with_visitors } else { summer_without_visitors }
  guess = max(first_guess(readings, hunch.typical, background), least_sale)
  means = ladder(guess, readings, background)
  prior = means.map(mean => near_first_guess.weight(mean / guess))
  usual = times(prior, fits(means, readings, false, background))
  summer = fits(means, readings, true, background)

  // Summer is believed to be near the rest of the year, so each season borrows from the other.
  gaps = List.filled_by(2 * means.size - 1, i => hunch.weight(rung_ratio.powi(i + 1 - means.size)))
  Estimate {
    usual: demand(means, times(usual, spread(summer, gaps))),
    summer: demand(means, times(summer, spread(usual, gaps.reversed()))),
  }
}

pub fn average_sale(readings: [Reading], background: Background) -> F64? {
  if readings.is_empty() { return none }
  readings.sum(reading => background.ordinary_sale(reading)) / F64(readings.size)
}

// Roughly what the shop sells outside summer. Its summers are only used until some copies have come
// back in another month.
fn first_guess(readings: [Reading], summer_lift: F64, background: Background) -> F64 {
  if readings.is_empty() { return background.typical_sale }
  usual = readings.filter(reading => not background.is_summer(reading))
  guess = rough_demand(usual, background)
  if usual.any(reading => not reading.sale.is_sellout) { return guess }
  summer = readings.filter(reading => background.is_summer(reading))
  max(guess, rough_demand(summer, background) / summer_lift)
}

// The average sale, or 0 if there's none. A sellout is only the least that people wanted, so it's
// left out unless it raises that.
fn rough_demand(readings: [Reading], background: Background) -> F64 {
  counted = readings.filter(reading => not reading.sale.is_sellout)
  var average = average_sale(counted, background) else 0.0, count = counted.size
  sellouts = readings.filter(reading => reading.sale.is_sellout)
  for sale in reverse sellouts.map(reading => background.ordinary_sale(reading)).sorted() {
    if sale <= average { break }
    count += 1
    average += (sale - average) / F64(count)
  }

  average
}

// The logarithm of the chance of this sale, if demand averages `mean`.
pub fn log_chance(sale: Sale, mean: F64) -> F64 {
  if sale.is_sellout {
    poisson.log_at_least(sale.sold, mean)
  } else {
    poisson.log_exactly(sale.sold, mean)
  }
}

// Turns logarithms into weights, of which the greatest is 1.
pub fn weights_from_logs(logs: [F64]) -> List<F64> {
  best = logs.max() else return []
  logs.map(log => (log - best).exp())
}

// It reaches seven times the guess each way, and three times beyond any count, so that a season
// that's nothing like the guess still has its levels. A sellout gives no reason to look lower.
fn ladder(guess: F64, readings: [Reading], background: Background) -> List<F64> {
  var low = guess / 7.0, high = guess * 7.0
  for reading in readings {
    sale = max(background.ordinary_sale(reading), least_sale)
    high = max(high, sale * 3.0)
    if not reading.sale.is_sellout { low = min(low, sale / 3.0) }
  }

  lowest = rung_near(low)
  List.filled_by(rung_near(high) - lowest + 1, i => rung_ratio.powi(lowest + i))
}

// All ladders have their rungs at the same levels, so that no estimate wobbles as its ladder moves.
fn rung_near(level: F64) -> Int { (level.ln() / rung_ratio.ln()).round().to_int_clamped() }

// How well each level explains one season's readings.
fn fits(means: [F64], readings: [Reading], is_summer: Bool, background: Background) -> List<F64> {
  var logs = List.filled(means.size, 0.0)
  newest = readings.map(reading => reading.month).max() else return weights_from_logs(logs)
  for reading in readings {
    if background.is_summer(reading) != is_summer { continue }
    freshness = (-F64(reading.month.months_until(newest)) / half_life).exp2()
    lift = background.lift(reading.is_special)
    for i, mean in means { logs[i] += freshness * log_chance(reading.sale, mean * lift) }
  }

  weights_from_logs(logs)
}

// Gives each rung the weights of all the rungs, scaled by how far off they are. The middle of
// `gaps` is for the rung itself.
fn spread(weights: [F64], gaps: [F64]) -> List<F64> {
  List.filled_by(weights.size, i => times(weights, gaps[weights.size - 1 - i..]).sum())
}

fn times(weights: [F64], others: [F64]) -> List<F64> {
  List.filled_by(weights.size, i => weights[i] * others[i])
}

fn demand(means: [F64], weights: [F64]) -> Demand {
  Demand(List.filled_by(means.size, i => Level { mean: means[i], weight: weights[i] }))
}
