// The estimates for all the shops, and the lift that a special issue gives them.
import time { Month, YearMonth }
import ./demand { Demand }
import ./estimate { Background, Estimate, Hunch, average_sale, log_chance, weights_from_logs }
import ./issue { Edition, Issue, ShopId }
import ./ledger { Ledger }
import ./odds { Odds }
import ./readings { Reading, readings_of }

// What a shop is guessed to sell when no shop at all has been counted yet.
const first_guess = 10.0

const special_hunch = Hunch { typical: 1.2, spread: 0.15 }

pub type Forecast { estimates: Map<ShopId, Estimate>, background: Background }

// One shop has too few special issues to measure their lift. So that's measured across all the
// shops, against their ordinary issues, and then each shop is estimated from all its readings.
pub fn Forecast.new(ledger: Ledger, summer: [Month]) -> Forecast {
  claim result.background.summer == summer

  // Every shop is estimated from its own readings.
  claim every id, shop in ledger.shops {
    result.estimates.get(id) is some(found)
      and identical(
        found,
        estimate.estimate(readings_of(ledger, id), shop.has_visitors, result.background),
      )
  }

  readings = Map.of(ledger.shops.keys(), id => (id, readings_of(ledger, id)))
  var background = Background { summer, special_lift: 1.0, typical_sale: first_guess }
  background.special_lift = measure_lift(ledger, readings, background)
  if average_sale(readings.values().flat_map(found => found), background) is some(average) {
    background.typical_sale = average
  }

  var estimates = Map<ShopId, Estimate>()
  for id, shop in ledger.shops {
    estimates[id] = estimate.estimate(readings[id], shop.has_visitors, background)
  }

  Forecast { estimates, background }
}

fn measure_lift(
  ledger: Ledger,
  readings: Map<ShopId, List<Reading>>,
  background: Background,
) -> F64 {
  lifts = List.filled_by(100, i => 0.5 * 1.02.powi(i))
  var logs = lifts.map(lift => special_hunch.weight(lift).ln())
  for id, shop in ledger.shops {
    ordinary = readings[id].filter(reading => not reading.is_special)
    special = readings[id].filter(reading => reading.is_special)
    if ordinary.is_empty() or special.is_empty() { continue }

    // A small shop that's guessed to be average would make its special issues seem to sell badly.
    found = estimate.from_counts(ordinary, shop.has_visitors, background)
    for reading in special {
      mean = in_season(found, reading.month, background).mean()
      for i, lift in lifts { logs[i] += log_chance(reading.sale, mean * lift) }
    }
  }

  weights = weights_from_logs(logs)
  List.filled_by(lifts.size, i => lifts[i] * weights[i]).sum() / weights.sum()
}

fn in_season(found: Estimate, month: YearMonth, background: Background) -> read Demand {
  if background.summer.has(month.month) { found.summer } else { found.usual }
}

pub fn Forecast.special_lift(self) -> F64 { @background.special_lift }

pub fn Forecast.estimate(self, id: ShopId) -> read Estimate { @estimates[id] }

// A shop's demand for an issue, past or to come, allowing for its season and whether it's special.
pub fn Forecast.demand(self, id: ShopId, edition: Edition) -> Demand {
  // A special issue in summer gets both lifts.
  spec is_summer = @background.summer.has(edition.month.month)
  spec ordinary = if is_summer { @estimates[id].summer } else { @estimates[id].usual }
  spec lift = if edition.is_special { @background.special_lift } else { 1.0 }
  claim identical(result, ordinary.times(lift))

  in_season(@estimates[id], edition.month, @background).times(@background.lift(edition.is_special))
}

pub fn Forecast.odds(self, edition: Edition) -> Map<ShopId, Odds> {
  claim every id, _ in @estimates { result.get(id) == @demand(id, edition).odds() }

  Map.of(@estimates.keys(), id => (id, @demand(id, edition).odds()))
}

// How many more copies a shop would probably have sold. It's 0 unless the shop sold out, and it's
// rounded here so that the grid's totals match its squares.
pub fn Forecast.missed(self, id: ShopId, issue: Issue) -> Int {
  claim result == 0 or issue.entries.get(id)?.returned == 0

  entry = issue.entries.get(id) else return 0
  if not entry.is_sellout() { return 0 }
  @demand(id, issue.edition).turned_away(entry.delivered).round().to_int_clamped()
}

pub fn Forecast.missed_in_all(self, issue: Issue) -> Int {
  issue.entries.keys().sum(id => @missed(id, issue))
}
