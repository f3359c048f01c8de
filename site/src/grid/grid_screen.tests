import test_tabs { css, open_tab, role }
import ../fixture { edition, issue, month, small_paper }
import ../helpers { click_all, open_paper, row, set }
import ../rules/paper { Paper }

with test_tabs

test "a first visit shows an example, with thirty shops and a year of issues" {
  tab = open_tab("/")
  expect tab.count(css("tbody tr")) == 30 and tab.count(css("th.issue")) == 12
}

test "an issue from a year before goes on an older sheet, and is typed apart from its namesake" {
  tab = open_paper("/")
  tab.click("Add an issue")
  tab.type("Month", "January")
  tab.type("Year", "2026")
  tab.click("Add")
  expect tab.texts(css("th.issue")) == ["Jan 2026"] and tab.is_disabled("Older")
  tab.click(css("tbody tr:nth-of-type(1) .left"))
  tab.press("7")
  tab.press("enter")
  expect row(tab, 1) == ["Y Becws Trefelin", "7", "?"]
  tab.click("Newer")
  expect row(tab, 1)[1..3] == ["10", "0+5"]
}

test "an issue's form stays closed when another tab removes the issue and undoes that" {
  first = open_paper("/")
  first.click("Dec 2026")
  second = open_tab("/")
  click_all(second, ["Dec 2026", "Remove", "Remove issue", "Undo"])
  expect first.texts(css("th.issue")) == ["Jan 2027", "Dec 2026 Nadolig", "Nov 2026"]
  expect first.count(role(:dialog)) == 0
}

test "an older sheet has its own summary, and half a bundle back is marked" {
  var paper = small_paper()
  paper.ledger.add_issue(issue(edition(2025, 6), [(10, 5), (9, 4)]))
  tab = open_paper("/", paper)
  tab.click("Older")
  expect tab.texts(css(".summary"))
    == ["In 1 issue, 9 copies came back, and shops that sold out probably missed 0 sales."]
  expect tab.texts(css(".back[data-outcome=many_back]")) == ["5"]
}

test "an empty grid says what to do" {
  tab = open_paper("/", Paper.blank("Y Gloch", month(2027, 4)))
  tab.click("Add your shops")
  tab.click("Add shops")
  set(tab, "Name", "Y Post")
  tab.click("Close")
  tab.click("Grid")
  expect tab.has_text(css(".empty"), "Add an issue")
  tab.click("Add an issue")
  tab.click("Add")
  expect row(tab, 1) == ["Y Post", "", ""]
}
