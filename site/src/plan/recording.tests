// What Record puts in the grid, and when it refuses.
import json
import test_tabs { css, role }
import ../fixture { small_paper }
import ../helpers {
  becws, bundles, cei, click_all, marked, named, neuadd, open_paper, open_plan, open_recorded,
  price_of, record, row, set,
}
import ../rules/ledger { Shop }
import ../rules/paper { Paper }

with test_tabs

test "recording the plan makes its labels, which add up to the run" {
  tab = open_recorded()
  expect tab.is_visible("Labels for February 2027")
  expect tab.texts(css(".page .title"))
    == ["Y Becws", "Y Neuadd", "Siop y Cei", "Tanysgrifiadau", "Wrth gefn"]
  expect tab.texts(css(".page .copies")) == ["10", "8", "17", "20", "5"]
  expect tab.texts(css(".page .place"))[..3] == ["Mair 1/2", "Mair 2/2", "Huw 1/1"]
  expect tab.texts(css(".masthead"))[0] == "Y Gloch · Chwefror 2027"
  expect tab.texts(css(".packing")) == ["60 copies in all, with 3 bundles for shops."]
}

test "recorded bundles are uncollected, and the plan moves on to the next month unchanged" {
  tab = open_paper("/plan")
  tab.double_click(record)
  tab.click("Grid")
  expect tab.texts(css("th.issue"))[..2] == ["Feb 2027", "Jan 2027"]
  expect [1, 2, 3].map(line => row(tab, line)[1..3].join(" ")) == ["10 ?", "17 ?", "8 ?"]
  tab.click("Next issue")
  expect tab.is_visible("Dividing March 2027") and bundles(tab) == ["10", "17", "8"]
  tab.click("Undo")
  expect tab.is_visible("Dividing February 2027")
}

test "a special issue is recorded with its occasion, and the one after it is ordinary" {
  tab = open_paper("/plan")
  tab.click("Special issue")
  tab.type("Occasion", "Dwynwen")
  tab.click(record)
  tab.click("Grid")
  expect tab.texts(css("th.issue"))[0] == "Feb 2027 Dwynwen"
  tab.click("Next issue")
  expect not tab.is_checked("Special issue")
}

test "a recorded issue keeps the takings of that day, whatever else is changed" {
  tab = open_recorded()
  tab.click("Settings")
  tab.type(named("takings"), "2")
  tab.click("Grid")
  click_all(tab, ["Feb 2027", "Special issue", "Save"])
  expect price_of(tab, "Feb 2027") == "1.00" and price_of(tab, "Jan 2027") == ""
  tab.click("Next issue")
  tab.click(record)
  expect price_of(tab, "Mar 2027") == "2.00"
}

test "a run that's still being typed is the one that's recorded" {
  tab = open_paper("/plan")
  tab.type("Print run", "70")
  tab.click(record)
  expect tab.texts(css(".page .copies")) == ["15", "8", "22", "20", "5"]
}

test "Record takes a figure that hasn't been entered, and the next issue doesn't" {
  tab = open_plan()
  tab.type(becws, "15")
  tab.click(record)
  expect tab.texts(css(".page .title"))[..3] == ["Y Becws", "Y Neuadd", "Siop y Cei"]
  expect tab.texts(css(".page .copies"))[..3] == ["15", "8", "12"]
  tab.click("Round sheets")
  expect tab.texts(css("article tbody .leave")) == ["15", "8", "12"]
  tab.click("Grid")
  expect [1, 2, 3].map(line => row(tab, line)[1]) == ["15", "12", "8"]
  tab.click("Next issue")
  expect tab.is_visible("Dividing March 2027") and marked(tab) == ["10", "17", "8"]
  tab.click("Undo")
  expect tab.is_visible("Dividing February 2027") and marked(tab) == ["By hand 15", "12", "8"]
}

test "a run that's too short can't be recorded" {
  tab = open_paper("/plan")
  set(tab, "Print run", "10")
  expect not tab.is_visible(record)
}

test "Record doesn't take the old bundles when the figure that it enters can't be used" {
  tab = open_plan()
  (field, text) = each((neuadd, "7"), (becws, "28"))
  tab.type(field, text)
  tab.click(record)
  expect tab.address() == "/plan" and tab.count(css(".problems p")) == 1
  tab.click("Grid")
  expect tab.count(css("th.issue")) == 3
}

test "a run that can't be read isn't recorded as the one that it was typed over" {
  tab = open_paper("/plan")
  tab.type("Print run", "7o")
  tab.click(record)
  expect tab.address() == "/plan"
  tab.set_allowed(:dialogs, true)
  tab.click("Grid")
  expect tab.count(css("th.issue")) == 3
}

test "while a number can't be read, Record names its field and records nothing, however often" {
  set_time_limit(120s)
  (field, text) =
    each(("Print run", "7o"), ("Print run", "10000"), ("Subscriptions", ""), ("Reserved", "-1"))
  tab = open_paper("/plan")
  tab.type(field, text)
  if each(false, true) { tab.press("enter") }
  for _ in 0..2 {
    tab.click(record)
    expect tab.address() == "/plan" and tab.is_disabled("Undo") and tab.value(field) == text
    expect tab.has_text(css(".toasts"), "Nothing was recorded. Correct “{field}”")
  }

  for (corrected, number) in [("Reserved", "5"), ("Subscriptions", "20"), ("Print run", "70")] {
    tab.type(corrected, number)
  }

  tab.click(record)
  expect tab.texts(css(".packing")) == ["70 copies in all, with 3 bundles for shops."]
  expect tab.texts(css(".page .copies")) == ["15", "8", "22", "20", "5"]
}

test "choosing Record again shows one notice, even if the last was dismissed" {
  tab = open_paper("/plan")
  tab.type("Print run", "7o")
  tab.click(record)
  tab.click(record)
  expect tab.count(css(".toast")) == 1
  tab.click("Dismiss")
  tab.click(record)
  expect tab.count(css(".toast")) == 1
  tab.click("Go to it")
  expect tab.is_focused("Print run") and tab.count(css(".toast")) == 0
}

test "the notice goes with the screen that has its field" {
  tab = open_paper("/plan")
  tab.type("Print run", "7o")
  tab.click(record)
  tab.set_allowed(:dialogs, true)
  tab.click("Grid")
  expect tab.count(css(".toast")) == 0
}

test "the notice goes once the issue has been recorded" {
  tab = open_paper("/plan")
  tab.type("Print run", "7o")
  tab.click(record)
  tab.type("Print run", "70")
  tab.click(record)
  expect tab.count(css(".toast")) == 1 and tab.has_text(css(".toast"), "is in the grid")
}

// Leaving the field makes the tab catch up, so the click itself no longer finds it out of date.
test "a click on Record that loses what was being typed records nothing" {
  set_time_limit(120s)
  var paper = small_paper()
  paper.draft.is_special = true
  tab = open_paper("/plan", paper)
  theirs = json.encode(Paper { ..paper, run: 80 })
  tab.store(:unsent, "paper", theirs, is_heard: false)
  field = each("Print run", "Subscriptions", "Reserved", "Occasion", becws)
  shown = if field == "Print run" { "80" } else { tab.value(field) }
  tab.type(field, "40")
  tab.click(record)
  expect tab.address() == "/plan" and tab.stored(:unsent, "paper") == theirs
  expect tab.value(field) == shown and tab.value("Print run") == "80"
  tab.click(record)
  expect tab.texts(css(".packing")) == ["80 copies in all, with 3 bundles for shops."]
}

test "once a tab has caught up and shown the new plan, Record takes it" {
  tab = open_paper("/plan")
  tab.store(:unsent, "paper", json.encode(Paper { ..small_paper(), run: 80 }), is_heard: false)
  set(tab, "Reserved", "9")
  expect tab.value("Reserved") == "5" and tab.value("Print run") == "80"
  tab.click(record)
  expect tab.texts(css(".packing")) == ["80 copies in all, with 3 bundles for shops."]
}

test "while a figure can't be read, the page says why, and Record records nothing" {
  set_time_limit(120s)
  tab = open_plan()
  text = each("1o", "-1", "2.5", "10000")
  tab.type(becws, text)
  tab.click(record)
  expect tab.address() == "/plan" and tab.is_disabled("Undo") and tab.value(becws) == text
  expect tab.texts(css(".problems p"))
    == ["“{becws}” needs a whole number from 0 to 9,999, or nothing."]
  expect tab.has_text(css(".toasts"), "Nothing was recorded. Correct “{becws}” first.")
  tab.click("Go to it")
  expect tab.is_focused(becws)
  set(tab, becws, "")
  expect tab.count(role(:alert)) == 0 and tab.is_disabled("Undo")
  tab.click(record)
  expect tab.texts(css(".page .copies")) == ["10", "8", "17", "20", "5"]
}

test "in a list too long to draw, a figure that can't be read still stops Record, and is found" {
  var paper = small_paper()
  for number in 1..=150 { paper.ledger.add_shop(Shop { name: "Siop {number}" }) }
  tab = open_paper("/plan", paper)
  tab.scroll_by(css("html"), 0, 10_000)
  set(tab, "Your figure for Siop 150", "1o")
  tab.focus("Your figure for Siop 149")  // The row that last had the focus is always drawn.
  tab.click(record)
  expect tab.address() == "/plan" and tab.count(css("#figure-153")) == 0
  tab.click("Go to it")
  expect tab.is_focused("Your figure for Siop 150")
    and tab.value("Your figure for Siop 150") == "1o"
}

test "Record names the run's fields first, and then the figures in the shops' order" {
  set_time_limit(120s)
  tab = open_plan()
  for (field, text) in [(neuadd, "9o"), (cei, "1,5"), ("Reserved", "x")] { tab.type(field, text) }
  for (field, corrected) in [("Reserved", "5"), (cei, " 15 "), (neuadd, "9")] {
    tab.click(record)
    expect tab.has_text(css(".toasts"), "Nothing was recorded. Correct “{field}” first.")
    tab.type(field, corrected)
  }

  tab.click(record)
  expect tab.texts(css(".page .title"))[..3] == ["Y Becws", "Y Neuadd", "Siop y Cei"]
  expect tab.texts(css(".page .copies")) == ["11", "9", "15", "20", "5"]
}
