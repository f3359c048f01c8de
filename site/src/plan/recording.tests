import json
import test_tabs { css, role }
import ../fixture { small_paper }
import ../helpers { becws, open_paper, record, set }
import ../rules/paper { Paper }

with test_tabs

test "a run that can't be read isn't recorded as the one that it was typed over" {
  tab = open_paper("/plan")
  tab.type("Print run", "7o")
  tab.click(record)
  expect tab.address() == "/plan"
  tab.set_allowed(:dialogs, true)
  tab.click("Grid")
  expect tab.count(css("th.issue")) == 3
}

test "while a figure can't be read, Record names its field and records nothing, however often" {
  set_time_limit(120s)
  (field, text) =
    each(("Print run", "7o"), ("Print run", "10000"), ("Subscriptions", ""), ("Reserved", "-1"))
  tab = open_paper("/plan")
  tab.type(field, text)
  if each(false, true) { tab.press("enter") }
  for _ in 0..2 {
    tab.click(record)
    expect tab.address() == "/plan" and tab.is_disabled("Undo") and tab.value(field) == text
    expect tab.has_text(css(".toasts"), "Nothing was recorded. Correct “{field}”")
  }

  for (corrected, figure) in [("Reserved", "5"), ("Subscriptions", "20"), ("Print run", "70")] {
    tab.type(corrected, figure)
  }

  tab.click(record)
  expect tab.texts(css(".packing")) == ["70 copies in all, with 3 bundles for shops."]
  expect tab.texts(css(".page .copies")) == ["15", "8", "22", "20", "5"]
}

test "choosing Record again shows one notice, even if the last was dismissed" {
  tab = open_paper("/plan")
  tab.type("Print run", "7o")
  tab.click(record)
  tab.click(record)
  expect tab.count(css(".toast")) == 1
  tab.click("Dismiss")
  tab.click(record)
  expect tab.count(css(".toast")) == 1
  tab.click("Go to it")
  expect tab.is_focused("Print run") and tab.count(css(".toast")) == 0
}

test "the notice goes with the screen that has its field" {
  tab = open_paper("/plan")
  tab.type("Print run", "7o")
  tab.click(record)
  tab.set_allowed(:dialogs, true)
  tab.click("Grid")
  expect tab.count(css(".toast")) == 0
}

test "the notice goes once the issue has been recorded" {
  tab = open_paper("/plan")
  tab.type("Print run", "7o")
  tab.click(record)
  tab.type("Print run", "70")
  tab.click(record)
  expect tab.count(css(".toast")) == 1 and tab.has_text(css(".toast"), "is in the grid")
}

// Leaving the field makes the tab catch up, so the click itself no longer finds it out of date.
test "a click on Record that loses what was being typed records nothing" {
  set_time_limit(120s)
  var paper = small_paper()
  paper.draft.is_special = true
  tab = open_paper("/plan", paper)
  theirs = json.encode(Paper { ..paper, run: 80 })
  tab.store(:unsent, "paper", theirs, is_heard: false)
  field = each("Print run", "Subscriptions", "Reserved", "Occasion", becws)
  shown = if field == "Print run" { "80" } else { tab.value(field) }
  tab.type(field, "40")
  tab.click(record)
  expect tab.address() == "/plan" and tab.stored(:unsent, "paper") == theirs
  expect tab.value(field) == shown and tab.value("Print run") == "80"
  tab.click(record)
  expect tab.texts(css(".packing")) == ["80 copies in all, with 3 bundles for shops."]
}

test "once a tab has caught up and shown the new plan, Record takes it" {
  tab = open_paper("/plan")
  tab.store(:unsent, "paper", json.encode(Paper { ..small_paper(), run: 80 }), is_heard: false)
  set(tab, "Reserved", "9")
  expect tab.value("Reserved") == "5" and tab.value("Print run") == "80"
  tab.click(record)
  expect tab.texts(css(".packing")) == ["80 copies in all, with 3 bundles for shops."]
}

test "a field that can't be read gives way to Undo, and to another tab's figure" {
  tab = open_paper("/plan")
  set(tab, "Print run", "1,000")
  tab.type("Print run", "7o")
  tab.click("Undo")
  expect tab.value("Print run") == "60" and tab.count(role(:alert)) == 0
  tab.type("Print run", "7o")
  tab.store(:unsent, "paper", json.encode(Paper { ..small_paper(), run: 80 }))
  expect tab.value("Print run") == "80"
  tab.click(record)
  expect tab.texts(css(".packing")) == ["80 copies in all, with 3 bundles for shops."]
}
