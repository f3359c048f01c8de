// How long a number that isn't saved is kept.
import json
import test_tabs { css, role }
import ./fixture { small_paper }
import ./helpers { becws, cei, named, open_paper, open_plan, record, set }
import ./rules/paper { Paper }

with test_tabs

test "a field that can't be read gives way to Undo, and to another tab's number" {
  tab = open_paper("/plan")
  set(tab, "Print run", "1,000")
  tab.type("Print run", "7o")
  tab.click("Undo")
  expect tab.value("Print run") == "60" and tab.count(role(:alert)) == 0
  tab.type("Print run", "7o")
  tab.store(:unsent, "paper", json.encode(Paper { ..small_paper(), run: 80 }))
  expect tab.value("Print run") == "80"
  tab.click(record)
  expect tab.texts(css(".packing")) == ["80 copies in all, with 3 bundles for shops."]
}

test "a figure that can't be read waits through other changes, and gives way to Undo of its own" {
  tab = open_plan()
  set(tab, becws, "15")
  set(tab, becws, "1o")
  set(tab, cei, "3")
  tab.click("Undo")
  tab.click(record)
  expect tab.address() == "/plan" and tab.value(becws) == "1o"
  tab.click("Undo")
  expect tab.value(becws) == "" and tab.count(css(".problems p")) == 0
}

test "a number that can't be used waits through other changes, and gives way to Undo of its own" {
  tab = open_paper("/settings")
  for (field, text) in [("takings", "0.9"), ("takings", "0.8o"), ("cost", "0.4"), ("batch", "10")] {
    set(tab, named(field), text)
  }

  for _ in 0..2 { tab.click("Undo") }
  expect ["takings", "cost", "batch"].map(field => tab.value(named(field))) == ["0.8o", "0.30", "5"]
  tab.click("Undo")
  expect tab.value(named("takings")) == "1.00" and tab.count(role(:alert)) == 0
  tab.click("Grid")
  expect tab.address() == "/"
}

test "a mistyped figure stays in sight while the run can't be divided" {
  tab = open_paper("/plan")
  set(tab, becws, "2o")
  set(tab, "Print run", "30")
  expect tab.value(becws) == "2o"
  set(tab, becws, "")
  tab.click("Grid")
  expect tab.address() == "/"
}
