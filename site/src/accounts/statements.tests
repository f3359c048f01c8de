import test_tabs { BrowserTab, css }
import ../fixture { paid, paid_paper, priced_paper, written_off }
import ../helpers { choose_months, choose_volunteer, open_paper, row }
import ../rules/payment { Payment }

with test_tabs

const address = "/accounts?show=statements"

fn shops(tab: BrowserTab) -> List<Text> { tab.texts(css("article h3")) }

test "a shop's statement runs from what's brought forward to what's carried forward" {
  tab = open_paper("/accounts", paid_paper())
  choose_months(tab, "December 2026", "January 2027")
  tab.click("Siop y Cei")
  expect tab.texts(css("article :is(h2, h3, .months)")) == [
    "Cyfriflen / Statement",
    "Siop y Cei, Abergwylan",
    "Rhagfyr 2026 – Ionawr 2027 / December 2026 – January 2027",
  ]
  expect tab.texts(css("article td")) == [
    "Dygwyd ymlaen / Brought forward",
    "£16.00",
    "December 2026",
    "Rhifyn Rhagfyr 2026: 30 left, 4 back, 26 at £1.20",
    "£31.20",
    "£47.20",
    "31 December 2026",
    "Taliad / Payment",
    "−£16.00",
    "£31.20",
    "1 January 2027",
    "Taliad / Payment",
    "−£20.00",
    "£11.20",
    "Cariwyd ymlaen / Carried forward",
    "£11.20",
  ]
  expect tab.texts(css(".still-out strong")) == ["25"]
}

test "a shop that owes nothing still has a statement of its own, with its notes and its credit" {
  var paper = priced_paper()
  paper.ledger.add_payment(Payment { ..written_off(3, 1.60), note: "Flood" })
  paper.ledger.add_payment(paid(3, 10))
  tab = open_paper(address, paper)
  tab.type("Statements for", "Y Neuadd, Bwlch Du")
  expect row(tab, 5) == ["8 January 2027", "Dileu dyled / Write-off: Flood", "−£1.60", "£5.30"]
  expect tab.texts(css(".balance"))[5..] == ["£4.70 in credit", "£4.70 in credit"]
  expect tab.texts(css(".months")) == ["Pob mis / All months"]
}

test "the statements of all who owe are for the listed shops, as the range ends" {
  var paper = priced_paper()
  paper.ledger.add_payment(paid(1, 8, "2026-11-30"))
  paper.ledger.add_payment(paid(3, 10))
  tab = open_paper(address, paper)
  expect shops(tab) == ["Y Becws, Trefelin", "Siop y Cei, Abergwylan"]
  tab.type("To", "November 2026")
  expect shops(tab) == ["Siop y Cei, Abergwylan", "Y Neuadd, Bwlch Du"]
  choose_volunteer(tab, "Mair")
  expect tab.texts(css("article :is(h3, .months)"))
    == ["Y Neuadd, Bwlch Du", "Hyd at ddiwedd Tachwedd 2026 / To the end of November 2026"]
  tab.type("To", "October 2026")
  expect tab.is_visible("No listed shop owes anything at the end of these months.")
  expect tab.is_disabled("Print 0 statements")
}

test "a printout has just the statements" {
  tab = open_paper(address, priced_paper())
  around = ["Print 3 statements", "Balances", "From", css("h1"), "Undo"]
  expect around.all(target => tab.is_visible(target))
  tab.set_printing(true)
  expect not around.any(target => tab.is_visible(target)) and shops(tab).size == 3
}

test "a statement of one month, or from one month on, is headed so" {
  (from, to, heading, brought, carried) = each(
    ("January 2027", "The end", "Ionawr 2027 ymlaen / January 2027 onwards", "£22.40", "£30.90"),
    ("December 2026", "December 2026", "Rhagfyr 2026 / December 2026", "£8.00", "£22.40"),
  )
  tab = open_paper("/accounts", priced_paper())
  choose_months(tab, from, to)
  tab.click("Y Becws")
  expect tab.texts(css(".months")) == [heading]
  expect tab.texts(css(".forward .balance")) == [brought, carried]
}
