import test_tabs { css, open_tab, role }
import ../fixture { edition, issue, small_paper }
import ../helpers { open_paper, price_field, price_of, row, set_price }

with test_tabs

test "an issue's form gives, corrects and clears its price, and no other issue's" {
  tab = open_paper("/")
  for (typed, kept) in [("£0.80", "0.80"), ("100", "100.00"), ("0", "0.00"), ("", "")] {
    set_price(tab, "Dec 2026", typed)
    expect price_of(tab, "Dec 2026") == kept
  }

  tab.click("Undo")
  expect price_of(tab, "Dec 2026") == "0.00" and price_of(tab, "Nov 2026") == ""
}

test "a price that Settings wouldn't take is refused" {
  tab = open_paper("/")
  tab.click("Dec 2026")
  for typed in ["100.01", "-1", "0.855", "8o"] {
    tab.type(price_field, typed)
    tab.click("Save")
    expect tab.has_text(role(:alert), "Type a price from £0 to £100")
  }

  tab.click("Close")
  expect tab.is_disabled("Undo")
}

test "an issue that's added by hand has no price until it's given one" {
  tab = open_paper("/")
  tab.click("Add an issue")
  expect tab.value(price_field) == ""
  tab.type("Month", "October")
  tab.type("Year", "2026")
  tab.type(price_field, "0.75")
  tab.click("Add")
  expect price_of(tab, "Oct 2026") == "0.75"
}

test "an issue needs a likely year, and a month of its own" {
  tab = open_paper("/")
  tab.click("Jan 2027")
  tab.type("Year", each("", "27", "2207"))
  tab.click("Save")
  expect tab.has_text(role(:alert), "Type a year from 1970")
  tab.type("Year", "2026")
  tab.type("Month", "December")
  tab.click("Save")
  expect tab.texts(role(:alert)) == ["December 2026 is already in the grid."]
  tab.click("Close")
  expect tab.is_disabled("Undo")
}

test "an issue shows its print run, and can be marked as special" {
  tab = open_paper("/")
  tab.click("Nov 2026")
  tab.type("Reserved", "7")
  expect tab.texts(css(".printed")) == ["With 43 copies left at shops, the print run was 70."]
  tab.click("Special issue")
  tab.type("Occasion", "Sioe")
  tab.click("Save")
  expect tab.texts(css("th.issue"))[2] == "Nov 2026 Sioe" and row(tab, 3)[5..] == ["8", "6"]
}

test "an issue's corrected subscriptions and reserved copies reach its labels" {
  tab = open_paper("/")
  tab.click("Jan 2027")
  tab.type("Subscriptions", "31")
  tab.type("Reserved", "7")
  tab.click("Save")
  tab.click("Labels")
  expect tab.texts(css(".page .copies")) == ["10", "8", "25", "31", "7"]
  expect tab.texts(css(".packing")) == ["81 copies in all, with 3 bundles for shops."]
}

test "a form that was left open doesn't take back another tab's correction to the issue" {
  first = open_paper("/")
  first.click("Jan 2027")
  first.type("Reserved", "7")
  second = open_tab("/")
  second.click("Jan 2027")
  second.type("Subscriptions", "31")
  second.click("Save")
  first.click("Save")
  second.click("Labels")
  expect second.texts(css(".page .copies"))[3..] == ["31", "5"]
  expect first.has_text(role(:alert), "Another tab has changed this issue.")
  expect first.value("Reserved") == "7"
}

test "removing an issue asks first, and can be undone" {
  tab = open_paper("/")
  tab.click("Dec 2026")
  tab.click("Remove")
  tab.click("Remove issue")
  expect tab.texts(css("th.issue")) == ["Jan 2027", "Nov 2026"]
  tab.click("Undo")
  expect tab.count(css("th.issue")) == 3 and tab.count(role(:dialog)) == 0
}

test "once the grid is up to date, a new issue is suggested before its first" {
  var paper = small_paper()
  paper.ledger.add_issue(issue(edition(2027, 3), []))
  tab = open_paper("/", paper)
  tab.click("Add an issue")
  tab.click("Add")
  expect tab.texts(css("th.issue")).last() == "Oct 2026"
}
