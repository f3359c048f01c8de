import ../fixture { month, paid, priced_paper, written_off }
import ./issue { Edition }
import ./period { all_months }

fn changes(ledger: Ledger) -> List<Int> {
  lines_of(ledger, 1, all_months).map(line => line.item.change().units)
}

test "a month's charge comes first, and ties keep the order they were added in" {
  var ledger = priced_paper().ledger
  first = ledger.add_payment(paid(2, 0.01, "2026-12-01"))
  second = ledger.add_payment(paid(1, 0.05, "2026-12-02"))
  ledger.add_payment(written_off(1, 0.03, "2026-12-01"))
  ledger.add_payment(paid(1, 0.02, "2026-11-30"))
  ledger.add_payment(paid(1, 0.04, "2026-12-01"))
  expect changes(ledger) == [800, -2, 1440, -3, -4, -5, 850]

  // Neither a removal nor a correction moves one to the back.
  ledger.remove_payment(first)
  ledger.change_payment(second, copy ledger.payments[second], paid(1, 0.05, "2026-12-01"))
  expect changes(ledger) == [800, -2, 1440, -5, -3, -4, 850]
}

test "an issue with no price has no line" {
  var ledger = priced_paper().ledger
  seen = copy ledger.issues[month(2026, 12)].edition
  ledger.change_edition(seen, Edition { ..seen, price: none })
  expect changes(ledger) == [800, 850]
}
