import time { YearMonth }
import ./ledger { Shop }

const march = Edition { month: YearMonth { year: 2026, month: 3 }, subscriptions: 10, reserved: 2 }

fn three_shops() -> Ledger {
  var ledger = Ledger()
  ledger.add_shop(Shop { name: "Busy" })
  ledger.add_shop(Shop { name: "Closed", minimum: 50, is_open: false })
  ledger.add_shop(Shop { name: "Quiet", minimum: 3 })
  ledger
}

fn bundles_for(run: Copies) -> List<Int> {
  odds = Map.of([1, 2, 3], id => (id, Odds(if id == 3 { [100] } else { [900, 800, 700] })))
  issue = divide(three_shops(), march, run, odds)
  [1, 2, 3].map(id => Int(issue.bundle(id)))
}

test "promises come first, and a closed shop gets nothing" {
  expect bundles_for(15) == [0, 0, 3]
  expect bundles_for(17) == [2, 0, 3]
}

test "a run that can't keep the promises is refused" { expect bundles_for(14) fails :too_short(15) }

test "the longest run is all shared out" { expect bundles_for(9_999).sum() == 9_987 }

test "a run can't be divided among no shops" {
  expect divide(Ledger(), march, 100, Map()) fails :no_shops
}
