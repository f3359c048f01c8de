import ./entry { Entry }
import ./issue { Edition, Issue }
import ./ledger { Shop }

fn in_2026(month: time.Month) -> YearMonth { YearMonth { year: 2026, month } }

test "each collected bundle is read once, with its own issue's kind" {
  var ledger = Ledger()
  id = ledger.add_shop(Shop { name: "Y Post", is_open: each(true, false) })
  other = ledger.add_shop(Shop { name: "Y Becws" })
  for month in [4, 1, 2, 3] {
    ledger.add_issue(Issue { edition: Edition { month: in_2026(month), is_special: month >= 3 } })
    ledger.set_entry(other, in_2026(month), Entry { delivered: 50, returned: 1 })
  }

  ledger.set_entry(id, in_2026(1), Entry { delivered: 10, returned: 0 })
  ledger.set_entry(id, in_2026(3), Entry { delivered: 11 })
  ledger.set_entry(id, in_2026(4), Entry { delivered: 12, returned: 5 })
  expect readings_of(ledger, id).sorted_by(reading => reading.month) == [
    Reading { month: in_2026(1), is_special: false, sale: Sale { sold: 10, is_sellout: true } },
    Reading { month: in_2026(4), is_special: true, sale: Sale { sold: 7, is_sellout: false } },
  ]
}
