// The steps and questions that page tests share: those for any screen, and then each screen's.
import json
import test_tabs { BrowserTab, css, open_tab }
import ./fixture { priced_paper, small_paper }
import ./rules/paper { Paper }

pub fn open_paper(address: Str, paper: Paper = small_paper()) -> BrowserTab {
  tab = open_tab(address)
  tab.store(:unsent, "paper", json.encode(paper))
  tab.reload()
  tab
}

// Types in a field, and presses Enter.
pub fn set(tab: BrowserTab, field: Str, text: Str) {
  tab.type(field, text)
  tab.press("enter")
}

pub fn click_all(tab: BrowserTab, targets: [Str]) {
  for target in targets { tab.click(target) }
}

// Presses keys such as "1 down 2 enter", wherever the focus is.
pub fn press_all(tab: BrowserTab, keys: Str) {
  for key in keys.split(' ') { tab.press(key) }
}

// The cells of one row of a table's body, counting from 1.
pub fn row(tab: BrowserTab, number: Int) -> List<Text> {
  tab.texts(css("tbody tr:nth-of-type({number}) td"))
}

pub fn choose_volunteer(tab: BrowserTab, name: Str) {
  tab.click("Filter by Volunteer")
  tab.click(css("label", showing: name))
  tab.press("escape")
}

pub fn choose_backup(tab: BrowserTab, contents: [u8]) {
  tab.add_file("backup.json", "application/json", contents)
  tab.type(css("input[type=file]"), "backup.json")
}

// From a shop's screen, stops the shop, or has it take the paper again.
pub fn toggle_stopped(tab: BrowserTab) {
  click_all(tab, ["Change", "Still takes the paper", "Save"])
}

// The grid

// A cell of the grid. Rows count from 1, and so do the columns after the shop's name.
pub fn cell(line: Int, column: Int) -> Text {
  css("tbody tr:nth-of-type({line}) td:nth-of-type({column + 1})")
}

pub fn enter(tab: BrowserTab, line: Int, column: Int, text: Str) {
  tab.click(cell(line, column))
  for key in text.chars { tab.press("{key}") }
  tab.press("enter")
}

pub const price_field = "Price per copy (£)"

// Prices an issue from the grid, by its form.
pub fn set_price(tab: BrowserTab, issue: Str, price: Str) {
  tab.click(issue)
  tab.type(price_field, price)
  tab.click("Save")
}

pub fn price_of(tab: BrowserTab, issue: Str) -> Text {
  tab.click("Grid")
  tab.click(issue)
  price = tab.value(price_field)
  tab.click("Close")
  price
}

// The Left and the Back of the newest issue, which in the small paper is January.
pub fn january(tab: BrowserTab, line: Int) -> List<Text> { row(tab, line)[1..3] }

// Each shop's counts, in the grid's order, as they're saved.
pub fn counts_in(tab: BrowserTab) -> List<List<Int?>> {
  ledger = json.decode<Paper>(tab.stored(:unsent, "paper") else "").ledger
  ledger.shops.keys().map(id => {
    var counts = List<Int?>()
    for month in reverse ledger.months() {
      entry = ledger.entry(id, month)
      counts.push(entry.map(it => Int(it.delivered)))
      counts.push(entry?.returned.map(it => Int(it)))
    }

    counts
  })
}

// Next issue

pub const record = "Record and make labels"

// The fields for the small paper's figures.
pub const becws = "Your figure for Y Becws, Trefelin"
pub const cei = "Your figure for Siop y Cei, Abergwylan"
pub const neuadd = "Your figure for Y Neuadd, Bwlch Du"

pub fn open_plan() -> BrowserTab { open_paper("/plan", priced_paper()) }

pub fn bundles(tab: BrowserTab) -> List<Text> { tab.texts(css(".bundle")) }

// The Bundle column, with its marks.
pub fn marked(tab: BrowserTab) -> List<Text> { tab.texts(css("td:has(.bundle)")) }

pub fn verdict(tab: BrowserTab) -> Text { tab.texts(css(".verdict")).join("") }

// Records the paper's next issue, which leads to its labels.
pub fn open_recorded(paper: Paper = small_paper()) -> BrowserTab {
  tab = open_paper("/plan", paper)
  tab.click(record)
  tab
}

// Accounts

// What each listed shop has carried forward.
pub fn owed(tab: BrowserTab) -> List<Text> { column(tab, 7) }

// Goes to Accounts, and gives the same.
pub fn debts(tab: BrowserTab) -> List<Text> {
  tab.click("Accounts")
  owed(tab)
}

// A column of the table that's showing, counting from 1.
pub fn column(tab: BrowserTab, number: Int) -> List<Text> {
  tab.texts(css("tbody td:nth-of-type({number})"))
}

pub fn totals(tab: BrowserTab) -> List<Text> { tab.texts(css(".stats dd")) }

pub fn choose_months(tab: BrowserTab, from: Str, to: Str) {
  tab.type("From", from)
  tab.type("To", to)
}

pub const add_payments = "Add payments or write-offs"
pub const amount_field = "Amount, in pounds"

// Fills in the form that's open.
pub fn type_payment(tab: BrowserTab, shop: Str, amount: Str) {
  tab.type(css("#payment-shop"), shop)
  tab.press("enter")
  tab.type(amount_field, amount)
}

pub fn pay(tab: BrowserTab, shop: Str, amount: Str, date: Str) {
  tab.click(add_payments)
  type_payment(tab, shop, amount)
  tab.type(css("#payment-date"), date)
  tab.click("Add payment")
  tab.click("Close")
}

// Settings

pub fn named(field: Str) -> Text { css("[name={field}]") }
