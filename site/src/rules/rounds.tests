import ../fixture { edition, issue, month, small_paper, stop_shop }

// Each round's volunteer, with each stop's shop, copies and months to collect.
fn outline(ledger: Ledger, issued: YearMonth) -> List<Text> {
  rounds_of(ledger, ledger.issues[issued]).flat_map(
    round => round.stops.map(
      stop => "{round.volunteer}: {stop.shop.name} {stop.copies} {stop.to_collect.map(due => "{due.month}").join(" ")}".trim()
    )
  )
}

test "a shop that has since stopped still gets its recorded bundle" {
  var ledger = small_paper().ledger
  stop_shop(edit ledger, 3)
  expect outline(ledger, month(2027, 1))
    == ["Mair: Y Becws 10", "Mair: Y Neuadd 8", "Huw: Siop y Cei 25"]
}

test "returns are collected from the three months before, oldest first, across a new year" {
  var ledger = Ledger()
  ledger.add_shop(Shop { name: "Y Post", volunteer: "Nia", is_open: each(true, false) })
  for (year, name) in [(2027, 3), (2027, 1), (2026, 10), (2026, 12), (2027, 2), (2026, 11)] {
    ledger.add_issue(issue(edition(year, name), [(9, none)]))
  }

  expect outline(ledger, month(2027, 2)) == ["Nia: Y Post 9 2026-11 2026-12 2027-01"]
}

test "a shop that owes nothing has a balance of 0 on a round that collects money, and none otherwise" {
  ledger = small_paper().ledger
  january = ledger.issues[month(2027, 1)]
  (plain, with_money) = (rounds_of(ledger, january)[0], money_rounds_of(ledger, january)[0])
  expect plain.stops.all(stop => stop.balance is none) and plain.debt() is none
  expect with_money.stops.all(stop => stop.balance == 0) and with_money.debt() == 0
}
