import fields
import ../fixture { edition, issue, small_paper }
import ../rules/ledger { Shop }

test "each month's column is read from its own issue, and saved to it" {
  var ledger = small_paper().ledger
  for name in 1..=12 {
    ledger.add_issue(issue(edition(2024, name), [(100 + name, 0)]))
  }

  sheet = sheets_of(ledger)[1]
  row = rows_of(ledger, sheet)[0]
  expect sheet.size == 12
  for shown in sheet {
    left = fields.values(row).first_where(field => field.name == "{field_of(shown)}.left")
    expect left?.text == "{100 + shown.month}"
    expect row.squares()[shown.month - 1].month == shown
  }
}

test "a shop that has stopped is only on the sheets where it has figures" {
  var ledger = small_paper().ledger
  ledger.change_shop(3, Shop { name: "Y Neuadd", is_open: false })
  ledger.add_issue(issue(edition(2028, 6), []))
  expect sheets_of(ledger).map(sheet => rows_of(ledger, sheet).size) == [2, 3]
}
