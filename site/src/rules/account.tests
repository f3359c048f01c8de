import ../fixture { month, paid, paid_paper, priced_paper }
import ./entry { Entry }

fn Sums.pence(self) -> List<Int> {
  [@brought, @charged, @paid, @written_off, @carried].map(sum => sum.units)
}

fn totals(ledger: Ledger, first: YearMonth, last: YearMonth) -> List<Int> {
  total_of([1, 2, 3].map(id => account_of(ledger, id, Period { first, last }))).pence()
}

test "a charge is in its issue's month, and a payment in its date's" {
  (ledger, december, january) = (paid_paper().ledger, month(2026, 12), month(2027, 1))
  expect totals(ledger, december, december) == [2560, 4920, 2600, 0, 4880]
  expect totals(ledger, january, january) == [4880, 1020, 2000, 160, 3740]
  expect totals(ledger, month(2020, 1), month(2020, 1)) == [0, 0, 0, 0, 0]
  expect totals(ledger, month(2030, 1), month(2030, 1)) == [3740, 0, 0, 0, 3740]
}

test "an issue is cleared once its last penny is paid, whenever that was" {
  var ledger = priced_paper().ledger
  date = each("0000-01-01", "9999-12-31")
  ledger.add_payment(paid(1, 7.99, date))
  expect oldest_uncleared(ledger, 1) == month(2026, 11)
  ledger.add_payment(paid(1, 0.01, date))
  expect oldest_uncleared(ledger, 1) == month(2026, 12)
  ledger.add_payment(paid(1, 22.90, date))
  expect oldest_uncleared(ledger, 1) is none and sums_of(ledger, 1, all_months).carried == 0
}

test "an issue that charged a shop nothing isn't waiting to be cleared" {
  var ledger = priced_paper().ledger
  ledger.set_entry(
    1,
    month(2026, 11),
    each(Entry { delivered: 9 }, Entry { delivered: 9, returned: 9 }),
  )
  expect oldest_uncleared(ledger, 1) == month(2026, 12)
}
