// Steps and questions that the tests of the Accounts screen share.
import test_tabs { BrowserTab, css }

// What each listed shop has carried forward.
pub fn owed(tab: BrowserTab) -> List<Text> { column(tab, 7) }

// A column of the table that's showing, counting from 1.
pub fn column(tab: BrowserTab, number: Int) -> List<Text> {
  tab.texts(css("tbody td:nth-of-type({number})"))
}

pub fn totals(tab: BrowserTab) -> List<Text> { tab.texts(css(".stats dd")) }

pub fn choose_months(tab: BrowserTab, from: Str, to: Str) {
  tab.type("From", from)
  tab.type("To", to)
}

pub fn choose_volunteer(tab: BrowserTab, name: Str) {
  tab.click("Filter by Volunteer")
  tab.click(css("label", showing: name))
  tab.press("escape")
}

pub const add_payments = "Add payments or write-offs"
pub const amount_field = "Amount, in pounds"

// Fills in the form that's open.
pub fn type_payment(tab: BrowserTab, shop: Str, amount: Str) {
  tab.type(css("#payment-shop"), shop)
  tab.press("enter")
  tab.type(amount_field, amount)
}

pub fn pay(tab: BrowserTab, shop: Str, amount: Str, date: Str) {
  tab.click(add_payments)
  type_payment(tab, shop, amount)
  tab.type(css("#payment-date"), date)
  tab.click("Add payment")
  tab.click("Close")
}
