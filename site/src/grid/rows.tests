import fields
import ../fixture { edition, issue, small_paper, stop_shop }
import ../rules/ledger { Shop }

test "each month's column is read from its own issue, and saved to it" {
  var ledger = small_paper().ledger
  for name in 1..=12 {
    ledger.add_issue(issue(edition(2024, name), [(100 + name, 0)]))
  }

  sheet = sheets_of(ledger)[1]
  row = rows_of(ledger, sheet)[0]
  expect sheet.size == 12
  for shown in sheet {
    left = fields.values(row).first_where(field => field.name == "{field_of(shown)}.left")
    expect left?.text == "{100 + shown.month}"
    expect row.squares()[shown.month - 1].month == shown
  }
}

test "a shop that has stopped is only on the sheets where it has counts" {
  var ledger = small_paper().ledger
  stop_shop(edit ledger, 3)
  ledger.add_issue(issue(edition(2028, 6), []))
  expect sheets_of(ledger).map(sheet => rows_of(ledger, sheet).size) == [2, 3]
}

type Age = Int where 0 <= it <= 40

test "with any gaps between issues, each is on one sheet, and shows its own counts" (
  ages: Set<Age>,
) {
  var ledger = Ledger()
  ledger.add_shop(Shop { name: "Y Post" })
  for age in ages {
    ledger.add_issue(issue(edition(2024 + age / 12, 1 + age % 12), [(100 + age, age)]))
  }

  sheets = sheets_of(ledger)
  expect sheets.flat_map(sheet => sheet) == ledger.months().reversed()
  for sheet in sheets {
    filled = rows_of(ledger, sheet)[0].squares().filter(square => square.left is not none)
    expect filled.map(square => square.month).sorted() == sheet.sorted()
    expect filled.all(square => square.entry() == ledger.entry(1, square.month))
  }
}

test "a square isn't saved once another tab has removed its shop or its issue" {
  var ledger = small_paper().ledger
  before = rows_of(ledger, sheets_of(ledger)[0])[1]
  after = ShopRow { ..before, jan: Square { ..before.jan, back: 3 } }
  if each(true, false) { ledger.remove_shop(2) } else { ledger.remove_issue(before.jan.month) }
  removed = copy ledger
  expect save_row(edit ledger, before, after) fails :changed_meanwhile
  expect ledger == removed
}

test "only a changed bundle of the latest issue, at an open shop, can go below a promise" {
  var ledger = small_paper().ledger
  ledger.add_issue(issue(edition(2026, 1), [(9, 1), (9, 1), (9, 1)]))
  (minimum, is_open) = (Copies(each(0, 7, 8, 12)), each(true, false))
  ledger.change_shop(3, copy ledger.shops[3], Shop { name: "Y Neuadd", minimum, is_open })
  [now, year_before] = sheets_of(ledger).map(sheet => row_of(ledger, 3, sheet)) else {
    panic("January 2026 has a sheet of its own")
  }

  expect is_below_promise(ledger, now, ShopRow { ..now, jan: Square { ..now.jan, left: 7 } })
    == (is_open and minimum > 7)
  expect not is_below_promise(ledger, now, ShopRow { ..now, jan: Square { ..now.jan, back: 1 } })
  expect not is_below_promise(ledger, now, ShopRow { ..now, dec: Square { ..now.dec, left: 5 } })
  expect not is_below_promise(ledger, year_before, ShopRow {
    ..year_before,
    jan: Square { ..year_before.jan, left: 5 },
  })
}
