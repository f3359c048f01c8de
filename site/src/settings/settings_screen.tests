import test_tabs { css, role }
import ../helpers { bundles, open_paper, set }

with test_tabs

fn named(field: Str) -> Text { css("[name={field}]") }

test "the prices and the batch decide whether a longer run pays" {
  tab = open_paper("/settings")
  set(tab, named("takings"), "2")
  set(tab, named("cost"), "1.1")
  set(tab, named("batch"), "10")
  tab.click("Next issue")
  expect tab.texts(css(".prices")) == ["£2.00 a sale, £1.10 to print"]
  expect tab.texts(css(".verdict"))
    == ["No. Another 10 copies would cost £11.00. About 5 should sell, bringing in £10.93."]
}

test "a blank name is put back" {
  tab = open_paper("/settings")
  tab.type(named("title"), " ")
  tab.focus("January")
  expect tab.value(named("title")) == "Y Gloch" and tab.is_disabled("Undo")
}

test "a number that can't be used stays in its field, which is named with what it needs" {
  tab = open_paper("/settings")
  price = "needs an amount from £0 to £100 in whole pence, typed like 0.85."
  (field, text, message) = each(
    ("takings", "0.9o", "“Takings from a copy sold” {price}"),
    ("takings", "100.01", "“Takings from a copy sold” {price}"),
    ("cost", "x", "“Cost of one more copy” {price}"),
    ("cost", "-1", "“Cost of one more copy” {price}"),
    ("cost", "0.305", "“Cost of one more copy” {price}"),
    ("batch", "0", "“Printer's batch” needs a whole number from 1 to 1,000."),
    ("batch", "", "“Printer's batch” needs a whole number from 1 to 1,000."),
  )
  set(tab, named(field), text)
  expect tab.texts(role(:alert)) == [message]
  tab.focus("January")
  expect tab.value(named(field)) == text and tab.texts(role(:alert)) == [message]
  expect tab.is_disabled("Undo")
}

// The browser reports no change for it.
test "the same mistake, typed again, gets its message again" {
  tab = open_paper("/settings")
  set(tab, named("cost"), "x")
  tab.type(named("cost"), "x")
  if each(false, true) { tab.press("enter") } else { tab.focus("January") }
  expect tab.has_text(role(:alert), "“Cost of one more copy” needs")
}

test "a number that can't be used waits through other changes, and gives way to Undo of its own" {
  tab = open_paper("/settings")
  for (field, text) in [("takings", "0.9"), ("takings", "0.8o"), ("cost", "0.4"), ("batch", "10")] {
    set(tab, named(field), text)
  }

  for _ in 0..2 { tab.click("Undo") }
  expect ["takings", "cost", "batch"].map(field => tab.value(named(field))) == ["0.8o", "0.30", "5"]
  tab.click("Undo")
  expect tab.value(named("takings")) == "1.00" and tab.count(role(:alert)) == 0
  tab.click("Grid")
  expect tab.address() == "/"
}

test "the summer months can be changed" {
  tab = open_paper("/settings")
  tab.click("February")
  tab.click("August")
  tab.click("Next issue")
  expect bundles(tab) == ["8", "19", "8"]
  tab.type("Month", "August 2027")
  expect bundles(tab) == ["10", "17", "8"]
}

test "the measured lift of special issues is shown" {
  expect open_paper("/settings").has_text(css(".lift"), "to sell 26% more than usual")
}
