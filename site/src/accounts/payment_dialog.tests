import json
import test_tabs { BrowserTab, css, open_tab, role, wait }
import ../fixture { paid_paper, priced_paper }
import ../helpers {
  add_payments, amount_field, click_all, enter, open_paper, owed, pay, press_all, record, row, set,
  totals, type_payment,
}
import ../rules/ledger { Shop }
import ../rules/paper { Paper }

with test_tabs

fn bakery(tab: BrowserTab) -> List<Text> { [row(tab, 1)[6], row(tab, 1)[8]] }

test "payments clear the oldest issues first, and a credit goes towards the next" {
  tab = open_paper("/accounts", priced_paper())
  pay(tab, "Y Becws", "10", "2026-12-05")
  expect bakery(tab) == ["£20.90", "December 2026"]
  pay(tab, "Y Becws", "£12.40", "2027-01-04")
  expect bakery(tab) == ["£8.50", "January 2027"]
  pay(tab, "Y Becws", "10.5", "2027-01-08")
  expect bakery(tab) == ["£2.00 in credit", "All cleared"]
  click_all(tab, ["Next issue", record, "Grid"])
  enter(tab, 1, 2, "0")
  tab.click("Accounts")
  expect bakery(tab) == ["£8.00", "February 2027"]
}

test "a payment needs one shop, whole pence within the limits, and a date" {
  tab = open_paper("/accounts", priced_paper())
  tab.click(add_payments)
  tab.type(css("#payment-shop"), "y")
  set(tab, amount_field, "5")
  expect tab.texts(role(:alert)) == ["Choose a shop from the list."]
  for amount in ["0", "-3", "12.505", "1o", "10000", ""] {
    type_payment(tab, "Y Becws", amount)
    tab.click("Add payment")
    expect tab.has_text(role(:alert), "from £0.01 to £9,999.99")
      and tab.value(amount_field) == amount
  }

  tab.type(amount_field, "5")
  tab.type("Date", "")
  tab.click("Add payment")
  expect tab.texts(role(:alert)) == ["Give it a date."]
  tab.click("Close")
  expect tab.is_disabled("Undo")
}

test "a write-off can leave a shop owing nothing, but not in credit" {
  tab = open_paper("/accounts", priced_paper())
  tab.click(add_payments)
  tab.type("Kind", "Write-off")
  type_payment(tab, "Y Neuadd", "6.91")
  expect tab.texts(css(".standing")) == ["Y Neuadd, Bwlch Du owes £6.90."]
  tab.click("Add write-off")
  expect tab.has_text(role(:alert), "would put it in credit")
  tab.type(amount_field, "6.90")
  tab.click("Add write-off")
  tab.click("Close")
  expect owed(tab)[2] == "£0.00" and totals(tab)[2..4] == ["£0.00", "£6.90"]
}

test "a double click adds a payment once, and typing it again adds another" {
  tab = open_paper("/accounts", priced_paper())
  tab.click(add_payments)
  button = tab.bounding_box("Add payment")
  for left in ["£25.90", "£20.90"] {
    type_payment(tab, "Y Becws", "5")
    tab.double_click("Add payment")
    expect tab.count(role(:alert)) == 0 and tab.bounding_box("Add payment") == button
    expect owed(tab)[0] == left
  }

  tab.click("Close")
  tab.click("Undo")
  expect owed(tab)[0] == "£25.90"
}

test "a round's payments are typed one after another, by keyboard alone" {
  tab = open_paper("/accounts", priced_paper())
  tab.press_in(add_payments, "enter")
  for (shop, next, amount) in [
    ("bec", "enter", "0.01"), ("cei", "tab", "9999.99"), ("bwlch", "enter", "3"),
  ] {
    for key in shop.chars { tab.press("{key}") }
    tab.press(next)
    for key in amount.chars { tab.press("{key}") }
    tab.press("enter")
  }

  expect tab.has_text(css(".outcome"), "Added the payment of £3.00 for Y Neuadd, Bwlch Du")
  tab.press("escape")
  tab.reload()
  expect owed(tab) == ["£30.89", "£9,952.79 in credit", "£3.90"]
}

fn with_post_offices() -> Paper {
  var paper = priced_paper()
  for village in ["Llanfair Uchaf", "Llanfair"] {
    paper.ledger.add_shop(Shop { name: "Y Post", village })
  }

  paper
}

test "a shop's whole name and Enter pick that shop, and part of a name picks the first that has it" {
  tab = open_paper("/accounts", with_post_offices())
  tab.click(add_payments)
  for (name, amount) in [
    ("Y Post, Llanfair", "10"), (" y post, llanfair ", "2"), ("Llanfair", "5"),
  ] {
    type_payment(tab, name, amount)
    tab.press("enter")
  }

  expect owed(tab)[3..] == ["£5.00 in credit", "£12.00 in credit"]
}

test "a shop whose whole name is typed is highlighted, and another can still be chosen" {
  tab = open_paper("/accounts", with_post_offices())
  tab.click(add_payments)
  tab.type(css("#payment-shop"), "Y Post, Llanfair")
  highlighted = tab.attribute(css("#payment-shop"), "aria-activedescendant") else ""
  expect tab.texts(css("[id='{highlighted}']")) == ["Y Post, Llanfair"]
  press_all(tab, "down enter 3 enter")
  expect owed(tab)[3..] == ["£3.00 in credit", "£0.00"]
}

test "the date is today's when the form opens, and then stays as it's typed" {
  tab = open_paper("/accounts", priced_paper())
  wait(48h)
  tab.click(add_payments)
  expect tab.value("Date") == "{time.date(Clock.now())}"
  tab.type("Date", "2026-12-05")
  type_payment(tab, "Y Becws", "5")
  set(tab, "Note", "Cheque")
  expect ["Date", amount_field, "Note"].map(field => tab.value(field)) == ["2026-12-05", "", ""]
}

test "two tabs that both have the form open each add their own payment" {
  first = open_paper("/accounts", priced_paper())
  second = open_tab("/accounts")
  for tab in [first, second] {
    tab.click(add_payments)
    type_payment(tab, "Y Becws", "5")
  }

  for tab in [second, first] { tab.click("Add payment") }
  expect owed(first)[0] == "£20.90" and owed(second)[0] == "£20.90"
}

test "a payment that an out-of-date tab couldn't add is kept in the form, and isn't said to be added" {
  tab = open_paper("/accounts", priced_paper())
  tab.click(add_payments)
  type_payment(tab, "Y Becws", "5")
  tab.press("enter")
  expect tab.has_text(css(".outcome"), "Added")
  tab.store(:unsent, "paper", json.encode(paid_paper()), is_heard: false)
  type_payment(tab, "Y Becws", "5")
  tab.press("enter")
  expect not tab.has_text(css(".outcome"), "Added") and owed(tab)[0] == "£20.90"
  tab.press("enter")
  expect owed(tab)[0] == "£15.90"
}
