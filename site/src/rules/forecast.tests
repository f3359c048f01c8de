import ./entry { Copies, Entry }
import ./ledger { Shop }

fn edition(month: Month, is_special: Bool = false) -> Edition {
  Edition { month: YearMonth { year: 2026, month }, is_special }
}

// Ten shops each sell 20 from January to May, and `in_march` of March's special issue.
fn spring(in_march: Entry) -> Ledger {
  var ledger = Ledger()
  for _ in 0..10 { ledger.add_shop(Shop { name: "Siop" }) }
  for month in 1..=5 {
    entry = if month == 3 { in_march } else { Entry { delivered: 25, returned: 5 } }
    ledger.add_issue(Issue {
      edition: edition(month, is_special: month == 3),
      entries: Map.of(ledger.shops.keys(), id => (id, entry)),
    })
  }

  ledger
}

test "a special issue's lift is measured, and given only to special issues" {
  forecast = Forecast(spring(Entry { delivered: 40, returned: 8 }), [7, 8])
  expect forecast.special_lift().is_near(1.6, 0.06)
  expect forecast.demand(1, edition(6)).mean().is_near(20.0, 0.3)
  expect forecast.demand(1, edition(6, is_special: true)).mean().is_near(32.0, 1.0)
}

test "a special issue that sold out is thought to have had more lift than its sales show" {
  expect Forecast(spring(Entry { delivered: 25, returned: 0 }), [7, 8]).special_lift() > 1.45
}

test "only the summer months get a shop's visitors" {
  var ledger = spring(Entry { delivered: 25 })
  ledger.change_shop(1, copy ledger.shops[1], Shop { name: "Siop y Traeth", has_visitors: true })
  forecast = Forecast(ledger, [6, 7])
  expect forecast.demand(1, edition(6)).mean() > 28.0
  expect forecast.demand(1, edition(8)).mean() < 21.0
  expect forecast.demand(2, edition(6)).mean() < 21.0
}

fn missed_in_march(entry: Entry) -> Int {
  ledger = spring(entry)
  Forecast(ledger, []).missed(1, ledger.issues[edition(3).month])
}

test "only a sellout hides any demand" {
  expect missed_in_march(Entry { delivered: 22, returned: 0 }) > 1
  expect missed_in_march(Entry { delivered: 22, returned: 1 }) == 0
  expect missed_in_march(Entry { delivered: 22 }) == 0
}

test "an uncollected bundle changes no estimate" (delivered: Copies, is_special: Bool) {
  var ledger = spring(Entry { delivered: 25, returned: 0 })
  before = Forecast(ledger, [7, 8])
  ledger.add_issue(Issue { edition: edition(7, is_special) })
  ledger.set_entry(1, edition(7).month, Entry { delivered: max(delivered, 1) })
  expect Forecast(ledger, [7, 8]) == before
}

// Ten shops each sell 200 a month in 2026, and twice that in summer. The issue of `special` sells
// half as many again. Counts this large outweigh the hunches.
fn seaside_year(special: Month) -> Ledger {
  var ledger = Ledger()
  for _ in 0..10 { ledger.add_shop(Shop { name: "Siop", has_visitors: true }) }
  for month in 1..=12 {
    sold = (if month is 7 | 8 { 400 } else { 200 }) * (if month == special { 3 } else { 2 }) / 2
    ledger.add_issue(Issue {
      edition: edition(month, is_special: month == special),
      entries: Map.of(
        ledger.shops.keys(),
        id => (id, Entry { delivered: 700, returned: 700 - sold }),
      ),
    })
  }

  ledger
}

test "an August Eisteddfod issue gets both lifts, whenever the last special issue was" {
  forecast = Forecast(seaside_year(Month(each(3, 8))), [7, 8])
  (month, is_special, expected) =
    each((5, false, 200.0), (5, true, 300.0), (8, false, 400.0), (8, true, 600.0))
  planned = edition(month, is_special)
  expect forecast.demand(1, planned).mean().is_near(expected, 0.02 * expected)

  // A pile that can't run out sells all of the demand.
  sales = forecast.odds(planned)[1].sales(1_000)
  expect (F64(sales) / F64(odds.certain)).is_near(expected, 0.02 * expected)
}

test "the demand behind a sellout is that of its own season and kind" {
  forecast = Forecast(seaside_year(3), [7, 8])
  (month, is_special, wanted) =
    each((5, false, 200), (5, true, 300), (8, false, 400), (8, true, 600))
  entries = Map.of([1], id => (id, Entry { delivered: 100, returned: 0 }))
  missed = forecast.missed(1, Issue { edition: edition(month, is_special), entries })
  expect (100 + missed - wanted).abs() <= wanted / 50
}

test "a shop that stops changes no estimate, since its counts are still true" {
  var ledger = spring(Entry { delivered: 40, returned: 8 })
  before = Forecast(ledger, [7, 8])
  ledger.change_shop(1, copy ledger.shops[1], Shop { name: "Siop", is_open: false })
  expect Forecast(ledger, [7, 8]) == before
}

test "a square that's waiting for its returns counts for no more than a blank one" (
  squares: List<(Entry, Bool)>,
) {
  var waiting = spring(Entry { delivered: 25, returned: 0 })
  var blank = copy waiting
  for i, (entry, is_collected) in squares[..min(squares.size, 50)] {
    (id, month) = (1 + i / 5, edition(1 + i % 5).month)
    waiting.set_entry(
      id,
      month,
      if is_collected { entry } else { Entry { ..entry, returned: none } },
    )
    blank.set_entry(
      id,
      month,
      if is_collected and entry.returned is not none { entry } else { none },
    )
  }

  expect Forecast(waiting, [7, 8]) == Forecast(blank, [7, 8])
}

test "a new shop is taken to be average, however little the others sell" {
  sold = each(2, 60)
  var ledger = spring(Entry { delivered: 25 })
  for month in ledger.months() {
    for id in 1..=10 {
      ledger.set_entry(id, month, Entry { delivered: sold + 1, returned: 1 })
    }
  }

  ledger.remove_issue(edition(3).month)
  id = ledger.add_shop(Shop { name: "Siop Newydd" })
  expect (Forecast(ledger, []).demand(id, edition(6)).mean() / F64(sold)).is_near(1.0, 0.1)
}

test "a shop that has only had special issues says nothing about their lift" {
  var ledger = spring(Entry { delivered: 40, returned: 8 })
  before = Forecast(ledger, []).special_lift()
  id = ledger.add_shop(Shop { name: "Stondin yr Eisteddfod" })
  ledger.set_entry(id, edition(3).month, Entry { delivered: 300, returned: 1 })
  expect Forecast(ledger, []).special_lift() == before
}

test "an issue's missed sales are those of all its shops" {
  ledger = spring(Entry { delivered: 22, returned: 0 })
  (forecast, march) = (Forecast(ledger, []), ledger.issues[edition(3).month])
  expect forecast.missed_in_all(march) == 10 * forecast.missed(1, march)
}

type Sellouts = List<(Month, Copies)> where it.size <= 4

test "selling out never makes a shop seem smaller than one with no counts, in any kind of issue" (
  in_march: Entry,
  sellouts: Sellouts,
  has_visitors: Bool,
  is_special: Bool,
) {
  var ledger = spring(in_march)
  sold_out = ledger.add_shop(Shop { name: "Y Garej", has_visitors })
  uncounted = ledger.add_shop(Shop { name: "Y Caffi", has_visitors })
  for month in 6..=12 { ledger.add_issue(Issue { edition: edition(month) }) }
  for (month, copies) in sellouts {
    ledger.set_entry(sold_out, edition(month).month, Entry {
      delivered: max(copies, 1),
      returned: 0,
    })
  }

  forecast = Forecast(ledger, [7, 8])
  for month in [6, 7] {
    planned = edition(month, is_special)
    expect forecast.demand(sold_out, planned).mean() >= forecast.demand(uncounted, planned).mean()
  }
}

// The numbers are from before such a shop was taken to be average.
test "a small shop's sellouts don't change the estimates of shops that have had copies back" {
  var ledger = spring(Entry { delivered: 40, returned: 8 })
  for in_march in [Entry { delivered: 4, returned: 0 }, Entry { delivered: 9, returned: 4 }] {
    id = ledger.add_shop(Shop { name: "Siop Fach" })
    ledger.set_entry(id, edition(1).month, Entry { delivered: 3, returned: 0 })
    ledger.set_entry(id, edition(3).month, in_march)
  }

  forecast = Forecast(ledger, [7, 8])
  expect forecast.special_lift().is_near(1.552588, 1e-6)
  expect forecast.demand(1, edition(6)).mean().is_near(20.174520, 1e-6)
  expect forecast.demand(12, edition(6)).mean().is_near(3.469134, 1e-6)
}
