import ./entry { Copies, Entry }
import ./ledger { Shop }

fn edition(month: Month, is_special: Bool = false) -> Edition {
  Edition { month: YearMonth { year: 2026, month }, is_special }
}

// Ten shops each sell 20 from January to May, and `in_march` of March's special issue.
fn spring(in_march: Entry) -> Ledger {
  var ledger = Ledger()
  for _ in 0..10 { ledger.add_shop(Shop { name: "Siop" }) }
  for month in 1..=5 {
    entry = if month == 3 { in_march } else { Entry { delivered: 25, returned: 5 } }
    ledger.add_issue(Issue {
      edition: edition(month, is_special: month == 3),
      entries: Map.of(ledger.shops.keys(), id => (id, entry)),
    })
  }

  ledger
}

test "a special issue's lift is measured, and given only to special issues" {
  forecast = Forecast(spring(Entry { delivered: 40, returned: 8 }), [7, 8])
  expect forecast.special_lift().is_near(1.6, 0.06)
  expect forecast.demand(1, edition(6)).mean().is_near(20.0, 0.3)
  expect forecast.demand(1, edition(6, is_special: true)).mean().is_near(32.0, 1.0)
}

test "a special issue that sold out is thought to have had more lift than its sales show" {
  expect Forecast(spring(Entry { delivered: 25, returned: 0 }), [7, 8]).special_lift() > 1.45
}

test "only the summer months get a shop's visitors" {
  var ledger = spring(Entry { delivered: 25 })
  ledger.change_shop(1, Shop { name: "Siop y Traeth", has_visitors: true })
  forecast = Forecast(ledger, [6, 7])
  expect forecast.demand(1, edition(6)).mean() > 28.0
  expect forecast.demand(1, edition(8)).mean() < 21.0
  expect forecast.demand(2, edition(6)).mean() < 21.0
}

fn missed_in_march(entry: Entry) -> Int {
  ledger = spring(entry)
  Forecast(ledger, []).missed(1, ledger.issues[edition(3).month])
}

test "only a sellout hides any demand" {
  expect missed_in_march(Entry { delivered: 22, returned: 0 }) > 1
  expect missed_in_march(Entry { delivered: 22, returned: 1 }) == 0
  expect missed_in_march(Entry { delivered: 22 }) == 0
}

test "an uncollected bundle changes no estimate" (delivered: Copies, is_special: Bool) {
  var ledger = spring(Entry { delivered: 25, returned: 0 })
  before = Forecast(ledger, [7, 8])
  ledger.add_issue(Issue { edition: edition(7, is_special) })
  ledger.set_entry(1, edition(7).month, Entry { delivered: max(delivered, 1) })
  expect Forecast(ledger, [7, 8]) == before
}
