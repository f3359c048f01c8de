import csv
import ../fixture { edition, issue, small_paper, stop_shop }

fn rows_of(ledger: Ledger) -> List<List<Text>> {
  text = to_csv(ledger, Forecast(ledger, []))
  csv.rows(text.strip_prefix("\u{feff}") else panic("there's no mark for Excel"), ',')
}

test "a shop that has stopped keeps its history" {
  var ledger = small_paper().ledger
  stop_shop(edit ledger, 3)
  expect rows_of(ledger).filter(cells => cells[1] == "Y Neuadd") == [
    ["2026-11", "Y Neuadd", "Bwlch Du", "8", "6", "2", "0"],
    ["2026-12", "Y Neuadd", "Bwlch Du", "8", "5", "3", "0"],
    ["2027-01", "Y Neuadd", "Bwlch Du", "8", "6", "2", "0"],
  ]
}

test "the oldest issue comes first, and a blank square has no line" {
  var ledger = small_paper().ledger
  ledger.add_issue(issue(edition(2026, 10), [(9, 9)]))
  rows = rows_of(ledger)
  expect rows[0] == ["Issue", "Shop", "Village", "Left", "Back", "Sold", "Probably missed"]
  expect rows[1] == ["2026-10", "Y Becws", "Trefelin", "9", "9", "0", "0"]
  expect rows.size == 11 and rows[2][0] == "2026-11"
}

test "any shop's name and counts read back from their own cells" (shop: Shop, entry: Entry) {
  var ledger = Ledger()
  ledger.add_shop(shop)
  ledger.add_issue(issue(edition(2026, 10), [(entry.delivered, entry.returned)]))
  [_, cells] = rows_of(ledger) else panic("there should be a heading and one line")
  expect cells[1..3].map(cell => csv.unescape_formula(cell)) == [shop.name, shop.village]
  expect cells[3].to_int() == Int(entry.delivered)
  expect cells[4].to_int() == entry.returned.map(back => Int(back))
}

test "a name can't run as a formula" {
  var ledger = small_paper().ledger
  ledger.change_shop(1, copy ledger.shops[1], Shop { name: "=1+1" })
  expect rows_of(ledger)[1][1] == "'=1+1"
}
