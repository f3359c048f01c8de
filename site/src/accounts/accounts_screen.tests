import test_tabs { css, open_tab }
import ../fixture { month, paid, paid_paper, priced_paper }
import ../helpers {
  cell, choose_months, choose_volunteer, click_all, column, enter, named, open_paper, owed, row,
  set_price, totals,
}
import ../rules/entry { Entry }
import ../rules/issue { Edition, Issue }
import ../rules/ledger { Shop }
import ../rules/paper { Paper }

with test_tabs

test "issues charge nothing until they're priced, and then Settings doesn't change them" {
  tab = open_paper("/accounts")
  expect owed(tab) == ["£0.00", "£0.00", "£0.00"] and column(tab, 8) == ["0", "0", "0"]
  expect tab.has_text(css(".unpriced"), "3 issues have no price")
  tab.click("Grid")
  for (issue, price) in [("Nov 2026", "0.80"), ("Dec 2026", "1.20"), ("Jan 2027", "0.85")] {
    set_price(tab, issue, price)
  }

  tab.click("Settings")
  tab.type(named("takings"), "2.00")
  tab.click("Accounts")
  expect owed(tab) == ["£30.90", "£47.20", "£6.90"] and column(tab, 8) == ["0", "25", "0"]
  expect totals(tab) == ["£0.00", "£85.00", "£0.00", "£0.00", "£85.00"]
  expect tab.is_visible("Every issue has a price.")
}

test "a correction in the grid carries through" {
  tab = open_paper("/", priced_paper())
  enter(tab, 2, 2, "4")
  tab.click("Accounts")
  expect row(tab, 2)[6..8] == ["£65.05", "0"]
  tab.click("Grid")
  tab.click(cell(2, 2))
  tab.press("delete")
  tab.click("Accounts")
  expect row(tab, 2)[6..8] == ["£47.20", "25"]
}

test "each range starts from the last, and the totals are those of the listed shops" {
  tab = open_paper("/accounts", paid_paper())
  choose_months(tab, "December 2026", "December 2026")
  expect totals(tab) == ["£25.60", "£49.20", "£26.00", "£0.00", "£48.80"]
  expect row(tab, 2) == [
    "Siop y Cei Abergwylan",
    "Huw",
    "£16.00",
    "£31.20",
    "£16.00",
    "£0.00",
    "£31.20",
    "25",
    "December 2026",
  ]
  choose_months(tab, "January 2027", "January 2027")
  expect totals(tab) == ["£48.80", "£10.20", "£20.00", "£1.60", "£37.40"]
  choose_volunteer(tab, "Mair")
  expect totals(tab) == ["£17.60", "£10.20", "£0.00", "£1.60", "£26.20"]
  expect owed(tab) == ["£20.90", "£5.30"]
}

test "one end of the range takes the other along, and either can be opened again" {
  tab = open_paper("/accounts?from=2027-01&to=2027-01", paid_paper())
  tab.type("To", "November 2026")
  expect totals(tab) == ["£0.00", "£25.60", "£0.00", "£0.00", "£25.60"]
  tab.type("From", "December 2026")
  expect tab.address() == "/accounts?from=2026-12&to=2026-12"
  choose_months(tab, "The beginning", "The end")
  expect totals(tab) == ["£0.00", "£85.00", "£46.00", "£1.60", "£37.40"]
}

test "an issue's charges move with its month" {
  tab = open_paper("/", priced_paper())
  tab.click("Nov 2026")
  tab.type("Month", "October")
  tab.click("Save")
  tab.click("Accounts")
  choose_months(tab, "October 2026", "October 2026")
  expect totals(tab)[1] == "£25.60"
  choose_months(tab, "November 2026", "November 2026")
  expect totals(tab) == ["£25.60", "£0.00", "£0.00", "£0.00", "£25.60"]
}

test "removing an issue says what charges go with it, and leaves the payments" {
  var paper = priced_paper()
  paper.ledger.add_payment(paid(1, 30.90))
  tab = open_paper("/", paper)
  click_all(tab, ["Dec 2026", "Remove"])
  expect tab.is_visible("£49.20 in charges goes with it. Payments and write-offs stay.")
  click_all(tab, ["Remove issue", "Accounts"])
  expect owed(tab) == ["£14.40 in credit", "£16.00", "£3.30"]
  tab.click("Undo")
  expect owed(tab) == ["£0.00", "£47.20", "£6.90"]
  click_all(tab, ["Grid", "Jan 2027", "Remove"])
  expect tab.is_visible("£10.20 in charges goes with it. Payments and write-offs stay.")
}

test "a shop that has stopped, or has no volunteer, is listed, and a credit is called one" {
  var paper = priced_paper()
  paper.ledger.change_shop(3, copy paper.ledger.shops[3], Shop { name: "Y Neuadd", is_open: false })
  paper.ledger.add_payment(paid(3, 10, "9999-12-31"))
  tab = open_paper("/accounts", paper)
  expect row(tab, 3)[0] == "Y Neuadd Stopped"
    and row(tab, 3)[6..] == ["£3.10 in credit", "0", "All cleared"]
  expect totals(tab)[4] == "£75.00"
}

test "a paper with no shops has no accounts" {
  tab = open_paper("/accounts", Paper.blank("Y Gloch", month(2027, 4)))
  expect tab.is_visible("There are no shops yet.") and totals(tab) == List.filled(5, "£0.00")
}

test "every shop is listed, however many there are" {
  var paper = priced_paper()
  for number in 4..=130 { paper.ledger.add_shop(Shop { name: "Siop {number}" }) }
  expect owed(open_paper("/accounts", paper)).size == 130
}

test "a printout of the table has all its columns" {
  tab = open_tab("/accounts")
  tab.resize(718, 1000)
  tab.set_printing(true)
  last = tab.bounding_box(css("thead th:last-child"))
  expect last.x + last.width <= 718.0 and tab.is_visible("From")
}

test "ten years of thirty shops come right to the penny" {
  set_time_limit(120s)
  var paper = Paper.blank("Y Llais", month(2027, 1))
  ids = List.filled_by(30, i => paper.ledger.add_shop(Shop { name: "Siop {i + 1}" }))
  entries = Map.of(ids, id => (id, Entry { delivered: 25, returned: 4 }))
  for issued in month(2017, 1).through(month(2026, 12)) {
    paper.ledger.add_issue(Issue { edition: Edition { month: issued, price: 0.85 }, entries })
    for id in ids { paper.ledger.add_payment(paid(id, 17.84, "{issued}-15")) }
  }

  tab = open_paper("/accounts", paper)
  expect totals(tab) == ["£0.00", "£64,260.00", "£64,224.00", "£0.00", "£36.00"]
  expect owed(tab) == List.filled(30, "£1.20")
    and column(tab, 9) == List.filled(30, "December 2026")
}
