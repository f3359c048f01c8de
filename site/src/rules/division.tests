import time { YearMonth }
import ./ledger { Shop }

const march = Edition { month: YearMonth { year: 2026, month: 3 }, subscriptions: 10, reserved: 2 }

fn three_shops() -> Ledger {
  var ledger = Ledger()
  ledger.add_shop(Shop { name: "Busy" })
  ledger.add_shop(Shop { name: "Closed", minimum: 50, is_open: false })
  ledger.add_shop(Shop { name: "Quiet", minimum: 3 })
  ledger
}

fn bundles_for(run: Copies, figures: [(ShopId, Copies)] = []) -> List<Int> {
  odds = Map.of([1, 2, 3], id => (id, Odds(if id == 3 { [100] } else { [900, 800, 700] })))
  issue = divide(three_shops(), march, Map.of(figures, pair => pair), run, odds)
  [1, 2, 3].map(id => Int(issue.bundle(id)))
}

test "promises come first, and a closed shop gets nothing" {
  expect bundles_for(15) == [0, 0, 3]
  expect bundles_for(17) == [2, 0, 3]
}

test "a run that can't keep the promises is refused" { expect bundles_for(14) fails :too_short(15) }

test "the longest run is all shared out" { expect bundles_for(9_999).sum() == 9_987 }

test "a run can't be divided among no shops" {
  expect divide(Ledger(), march, Map(), 100, Map()) fails :no_shops
}

test "a shop gets the figure that's set by hand, and the others share the rest" {
  expect bundles_for(20, figures: [(1, 1)]) == [1, 0, 7]
  expect bundles_for(20, figures: [(1, 0)]) == [0, 0, 8]
  expect bundles_for(20, figures: [(3, 6)]) == [2, 0, 6]
}

test "a figure takes the place of its shop's promise, and can't be less" {
  expect bundles_for(15, figures: [(3, 3)]) == [0, 0, 3]
  expect bundles_for(20, figures: [(3, each(0, 2))]) fails :below_promise(3)
}

test "no figure is cut or raised to fit the run" {
  expect bundles_for(20, figures: [(1, 6)]) fails :too_short(21)
  expect bundles_for(9_999, figures: [(1, 9_999), (3, 9_999)]) fails :too_short(20_010)
  expect bundles_for(20, figures: [(1, 4), (3, 4)]) == [4, 0, 4]
  expect bundles_for(21, figures: [(1, 4), (3, 4)]) fails :too_long(20)
}

test "a figure for a closed shop, or for no shop, counts for nothing" {
  expect bundles_for(17, figures: [(2, 1), (4, 1)]) == [2, 0, 3]
}
