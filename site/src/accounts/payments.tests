import json
import test_tabs { BrowserTab, css, open_tab, role, wait }
import ../fixture { paid, paid_paper, priced_paper, written_off }
import ../helpers {
  amount_field, choose_backup, choose_months, choose_volunteer, click_all, column, open_paper, owed,
  row, totals, type_payment,
}
import ../rules/payment { Payment }

with test_tabs

const address = "/accounts?show=payments"
const bakery_payment = "Correct £10.00 for Y Becws, Trefelin, 5 December 2026"

fn balances(tab: BrowserTab) -> List<Text> {
  tab.click("Balances")
  owed(tab)
}

test "payments are listed latest first, for the chosen months and volunteers" {
  tab = open_paper(address, paid_paper())
  expect column(tab, 4) == ["£1.60", "£20.00", "£16.00", "£10.00"]
  expect row(tab, 1)
    == ["Y Neuadd, Bwlch Du", "2 January 2027", "Write-off", "£1.60", "", "Correct"]
  choose_months(tab, "January 2027", "The end")
  expect column(tab, 4) == ["£1.60", "£20.00"]
  choose_volunteer(tab, "Huw")
  expect column(tab, 4) == ["£20.00"]
  tab.type("From", "February 2027")
  expect tab.is_visible("There are no payments or write-offs for these shops and months.")
}

fn found_by(tab: BrowserTab, search: Str) -> List<Text> {
  tab.type(css("input[type=search]"), search)
  wait(1s)
  column(tab, 4)
}

test "a date or an amount is found as it's shown, whole or in part, and still sorts by its value" {
  var paper = priced_paper()
  paper.ledger.add_payment(paid(1, 10, "2027-01-09"))
  paper.ledger.add_payment(paid(2, 1_250, "2027-02-21"))
  tab = open_paper(address, paper)
  for search in ["£10.00", "£10", "10.00", "January", "Jan", "9 January 2027"] {
    expect found_by(tab, search) == ["£10.00"]
  }

  for search in ["£1,250.00", "February", "1250", "2027-02"] {
    expect found_by(tab, search) == ["£1,250.00"]
  }

  expect found_by(tab, "") == ["£1,250.00", "£10.00"]
  tab.click("Amount")
  expect column(tab, 4) == ["£10.00", "£1,250.00"]
}

test "whatever a payment's cell shows finds that payment" {
  set_time_limit(120s)
  var paper = priced_paper()
  paper.ledger.add_payment(paid(1, 9_999.99, "2026-09-30"))
  paper.ledger.add_payment(Payment { ..paid(2, 20, "2027-05-01"), note: "Siec Siân" })
  paper.ledger.add_payment(written_off(3, 0.05, "2026-12-25"))
  tab = open_paper(address, paper)
  for cells in [1, 2, 3].map(line => row(tab, line)) {
    for shown in cells[..cells.size - 1] {  // The last is its button.
      expect found_by(tab, shown).has(cells[3])
    }
  }
}

test "every part of a payment can be corrected, as one step of Undo" {
  tab = open_paper(address, paid_paper())
  tab.click(bakery_payment)
  tab.click("Save")
  expect tab.is_disabled("Undo")
  tab.click(bakery_payment)
  type_payment(tab, "Neuadd", "5.31")
  for (field, text) in [
    (css("#payment-date"), "2027-01-03"), ("Note", " Flood "), ("Kind", "Write-off"),
  ] {
    tab.type(field, text)
  }

  tab.click("Save")
  expect tab.has_text(role(:alert), "would put it in credit")
  tab.type(amount_field, "5.30")
  tab.click("Save")
  expect row(tab, 1)[..5] == ["Y Neuadd, Bwlch Du", "3 January 2027", "Write-off", "£5.30", "Flood"]
  expect balances(tab) == ["£30.90", "£11.20", "£0.00"]
  tab.click("Undo")
  expect owed(tab) == ["£20.90", "£11.20", "£5.30"]
}

test "removing a payment asks first, takes just that one, and can be undone" {
  var paper = paid_paper()
  paper.ledger.add_payment(paid(1, 10, "2026-12-05"))
  tab = open_paper(address, paper)
  tab.click(css("tbody tr:nth-of-type(5) button"))
  tab.click("Remove")
  expect tab.is_visible(
    "Remove the payment of £10.00 for Y Becws, Trefelin, dated 5 December 2026?"
  )
  tab.click("Cancel")
  expect column(tab, 4).size == 5
  tab.click("Remove")
  tab.click("Remove payment")
  expect tab.count(role(:dialog)) == 0 and balances(tab) == ["£20.90", "£11.20", "£5.30"]
  tab.click("Undo")
  expect owed(tab)[0] == "£10.90"
}

test "a form that was left open doesn't take back another tab's correction" {
  var paper = priced_paper()
  paper.ledger.add_payment(paid(1, 10, "2026-12-05"))
  first = open_paper(address, paper)
  second = open_tab(address)
  for (tab, amount) in [(first, "11"), (second, "12")] {
    tab.click(bakery_payment)
    tab.type(amount_field, amount)
  }

  for tab in [second, first] { tab.click("Save") }
  expect first.has_text(role(:alert), "Another tab has changed this, so nothing was saved.")
  first.click("Close")
  expect balances(first)[0] == "£18.90" and first.is_disabled("Undo")
}

test "a payment's form stays closed when another tab removes it and undoes that" {
  first = open_paper(address, paid_paper())
  first.click(bakery_payment)
  second = open_tab(address)
  click_all(second, [bakery_payment, "Remove", "Remove payment", "Undo"])
  expect column(first, 4).size == 4 and first.count(role(:dialog)) == 0
}

test "a backup gives the same accounts in another browser" {
  tab = open_paper("/settings", paid_paper())
  tab.click("Download a backup")
  other = open_tab("/settings", browser: "laptop")
  choose_backup(other, tab.downloads()[0].body)
  click_all(other, ["Restore", "Accounts"])
  expect totals(other) == ["£0.00", "£85.00", "£46.00", "£1.60", "£37.40"]
  expect owed(other) == ["£20.90", "£11.20", "£5.30"]
}

test "a backup with a payment for a shop that it doesn't have is refused as damaged" {
  tab = open_paper("/settings")
  choose_backup(tab, json.encode(paid_paper()).replace(`"shop":1`, `"shop":4`))
  expect tab.is_visible("That file isn't a backup, or it's damaged. Nothing was changed.")
  expect tab.is_disabled("Undo")
}
