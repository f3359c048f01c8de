import test_tabs { BrowserTab, css, role }
import ../helpers { click_all, open_paper, open_recorded, record, set_price }

with test_tabs

const field = "Price per copy (£)"

fn price_of(tab: BrowserTab, issue: Str) -> Text {
  tab.click("Grid")
  tab.click(issue)
  price = tab.value(field)
  tab.click("Close")
  price
}

test "an issue's form gives, corrects and clears its price, and no other issue's" {
  tab = open_paper("/")
  for (typed, kept) in [("£0.80", "0.80"), ("100", "100.00"), ("0", "0.00"), ("", "")] {
    set_price(tab, "Dec 2026", typed)
    expect price_of(tab, "Dec 2026") == kept
  }

  tab.click("Undo")
  expect price_of(tab, "Dec 2026") == "0.00" and price_of(tab, "Nov 2026") == ""
}

test "a price that Settings wouldn't take is refused" {
  tab = open_paper("/")
  tab.click("Dec 2026")
  for typed in ["100.01", "-1", "0.855", "8o"] {
    tab.type(field, typed)
    tab.click("Save")
    expect tab.has_text(role(:alert), "Type a price from £0 to £100")
  }

  tab.click("Close")
  expect tab.is_disabled("Undo")
}

test "a recorded issue keeps the takings of that day, whatever else is changed" {
  tab = open_recorded()
  tab.click("Settings")
  tab.type(css("[name=takings]"), "2")
  tab.click("Grid")
  click_all(tab, ["Feb 2027", "Special issue", "Save"])
  expect price_of(tab, "Feb 2027") == "1.00" and price_of(tab, "Jan 2027") == ""
  tab.click("Next issue")
  tab.click(record)
  expect price_of(tab, "Mar 2027") == "2.00"
}

test "an issue that's added by hand has no price until it's given one" {
  tab = open_paper("/")
  tab.click("Add an issue")
  expect tab.value(field) == ""
  tab.type("Month", "October")
  tab.type("Year", "2026")
  tab.type(field, "0.75")
  tab.click("Add")
  expect price_of(tab, "Oct 2026") == "0.75"
}
