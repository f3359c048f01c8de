import test_tabs { css }
import ../helpers { bundles, named, open_paper, set }

with test_tabs

test "the prices and the batch decide whether a longer run pays" {
  tab = open_paper("/settings")
  set(tab, named("takings"), "2")
  set(tab, named("cost"), "1.1")
  set(tab, named("batch"), "10")
  tab.click("Next issue")
  expect tab.texts(css(".prices")) == ["£2.00 a sale, £1.10 to print"]
  expect tab.texts(css(".verdict"))
    == ["No. Another 10 copies would cost £11.00. About 5 should sell, bringing in £10.93."]
}

test "a blank name is put back" {
  tab = open_paper("/settings")
  tab.type(named("title"), " ")
  tab.focus("January")
  expect tab.value(named("title")) == "Y Gloch" and tab.is_disabled("Undo")
}

test "the summer months can be changed" {
  tab = open_paper("/settings")
  tab.click("February")
  tab.click("August")
  tab.click("Next issue")
  expect bundles(tab) == ["8", "19", "8"]
  tab.type("Month", "August 2027")
  expect bundles(tab) == ["10", "17", "8"]
}

test "the measured lift of special issues is shown" {
  expect open_paper("/settings").has_text(css(".lift"), "to sell 26% more than usual")
}
