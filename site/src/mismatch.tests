// The small paper's February is divided as 60 = 20 subscriptions + 5 reserved + 10 + 17 + 8.
import test_tabs { BrowserTab, css }
import ./fixture { cell, enter, open_paper }

with test_tabs

fn record_february() -> BrowserTab {
  tab = open_paper("/plan")
  tab.click("Record and make labels")
  tab.click("Grid")
  tab
}

test "the Labels screen says when a retyped bundle leaves part of the run unaccounted for" {
  tab = record_february()
  enter(tab, 3, 1, "2")
  tab.click("Labels")
  expect tab.texts(css(".mismatch")) == ["6 of the 60 copies printed aren't accounted for."]
}
