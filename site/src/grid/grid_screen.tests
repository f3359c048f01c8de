import test_tabs { becomes_true, css, open_tab, role }
import ../fixture { edition, issue, month, small_paper }
import ../helpers { click_all, open_paper, row, set }
import ../rules/paper { Paper }

with test_tabs

test "a first visit shows an example, with thirty shops and a year of issues" {
  tab = open_tab("/")
  expect tab.count(css("tbody tr")) == 30 and tab.count(css("th.issue")) == 12
}

test "the grid shows the figures, newest first, and the demand behind each sellout" {
  tab = open_paper("/")
  expect tab.texts(css("th.issue")) == ["Jan 2027", "Dec 2026 Nadolig", "Nov 2026"]
  expect row(tab, 1) == ["Y Becws Trefelin", "10", "0+5", "12", "0+6", "10", "0+5"]
  expect row(tab, 2) == ["Siop y Cei Abergwylan", "25", "?", "30", "4", "25", "5"]
  expect row(tab, 3) == ["Y Neuadd Bwlch Du", "8", "6", "8", "5", "8", "6"]
  expect tab.texts(css(".left[data-outcome=sold_out]")) == ["10", "12", "10"]
  expect tab.texts(css(".back[data-outcome=many_back]")) == ["6", "5", "6"]
  expect tab.texts(css(".left[data-outcome=uncollected]")) == ["25"]
}

test "the totals don't count an uncollected bundle as sold" {
  tab = open_paper("/")
  expect tab.texts(css("tfoot tr:nth-child(1) td")) == ["43", "6", "50", "9", "43", "11"]
  expect tab.texts(css("tfoot tr:nth-child(2) td")) == ["25", "0", "0"]
  expect tab.texts(css("tfoot tr:nth-child(3) td")) == ["12+5", "41+6", "32+5"]
  expect tab.texts(css(".summary"))
    == ["In 3 issues, 26 copies came back, and shops that sold out probably missed 16 sales."]
}

test "a search narrows the rows, and a figure goes to the shop that's showing" {
  tab = open_paper("/")
  tab.type("Find a shop", "abergwylan")
  expect becomes_true(2s, () => tab.count(css("tbody tr")) == 1)
  tab.click(css("td", text: "?"))
  tab.press("7")
  tab.press("enter")
  tab.reload()
  expect row(tab, 2)[..3] == ["Siop y Cei Abergwylan", "25", "7"] and row(tab, 1)[2] == "0+5"
}

test "a volunteer's round can be shown alone" {
  tab = open_paper("/")
  tab.click("Filter by Volunteer")
  tab.click(css("label", showing: "Mair"))
  expect tab.texts(css("tbody .shop a")) == ["Y Becws", "Y Neuadd"]
}

test "an issue from a year before goes on an older sheet, and is typed apart from its namesake" {
  tab = open_paper("/")
  tab.click("Add an issue")
  tab.type("Month", "January")
  tab.type("Year", "2026")
  tab.click("Add")
  expect tab.texts(css("th.issue")) == ["Jan 2026"] and tab.is_disabled("Older")
  tab.click(css("tbody tr:nth-of-type(1) .left"))
  tab.press("7")
  tab.press("enter")
  expect row(tab, 1) == ["Y Becws Trefelin", "7", "?"]
  tab.click("Newer")
  expect row(tab, 1)[1..3] == ["10", "0+5"]
}

test "an issue needs a likely year, and a month of its own" {
  tab = open_paper("/")
  tab.click("Jan 2027")
  tab.type("Year", each("", "27", "2207"))
  tab.click("Save")
  expect tab.has_text(role(:alert), "Type a year from 1970")
  tab.type("Year", "2026")
  tab.type("Month", "December")
  tab.click("Save")
  expect tab.texts(role(:alert)) == ["December 2026 is already in the grid."]
  tab.click("Close")
  expect tab.is_disabled("Undo")
}

test "an issue shows its print run, and can be marked as special" {
  tab = open_paper("/")
  tab.click("Nov 2026")
  tab.type("Reserved", "7")
  expect tab.texts(css(".printed")) == ["With 43 copies left at shops, the print run was 70."]
  tab.click("Special issue")
  tab.type("Occasion", "Sioe")
  tab.click("Save")
  expect tab.texts(css("th.issue"))[2] == "Nov 2026 Sioe" and row(tab, 3)[5..] == ["8", "6"]
}

test "an issue's corrected subscriptions and reserved copies reach its labels" {
  tab = open_paper("/")
  tab.click("Jan 2027")
  tab.type("Subscriptions", "31")
  tab.type("Reserved", "7")
  tab.click("Save")
  tab.click("Labels")
  expect tab.texts(css(".page .copies")) == ["10", "8", "25", "31", "7"]
  expect tab.texts(css(".packing")) == ["81 copies in all, with 3 bundles for shops."]
}

test "a form that was left open doesn't take back another tab's correction to the issue" {
  first = open_paper("/")
  first.click("Jan 2027")
  first.type("Reserved", "7")
  second = open_tab("/")
  second.click("Jan 2027")
  second.type("Subscriptions", "31")
  second.click("Save")
  first.click("Save")
  second.click("Labels")
  expect second.texts(css(".page .copies"))[3..] == ["31", "5"]
  expect first.has_text(role(:alert), "Another tab has changed this issue.")
  expect first.value("Reserved") == "7"
}

test "an issue's form stays closed when another tab removes the issue and undoes that" {
  first = open_paper("/")
  first.click("Dec 2026")
  second = open_tab("/")
  click_all(second, ["Dec 2026", "Remove", "Remove issue", "Undo"])
  expect first.texts(css("th.issue")) == ["Jan 2027", "Dec 2026 Nadolig", "Nov 2026"]
  expect first.count(role(:dialog)) == 0
}

test "an older sheet has its own summary, and half a bundle back is marked" {
  var paper = small_paper()
  paper.ledger.add_issue(issue(edition(2025, 6), [(10, 5), (9, 4)]))
  tab = open_paper("/", paper)
  tab.click("Older")
  expect tab.texts(css(".summary"))
    == ["In 1 issue, 9 copies came back, and shops that sold out probably missed 0 sales."]
  expect tab.texts(css(".back[data-outcome=many_back]")) == ["5"]
}

test "removing an issue asks first, and can be undone" {
  tab = open_paper("/")
  tab.click("Dec 2026")
  tab.click("Remove")
  tab.click("Remove issue")
  expect tab.texts(css("th.issue")) == ["Jan 2027", "Nov 2026"]
  tab.click("Undo")
  expect tab.count(css("th.issue")) == 3 and tab.count(role(:dialog)) == 0
}

test "an empty grid says what to do" {
  tab = open_paper("/", Paper.blank("Y Gloch", month(2027, 4)))
  tab.click("Add your shops")
  tab.click("Add shops")
  set(tab, "Name", "Y Post")
  tab.click("Close")
  tab.click("Grid")
  expect tab.has_text(css(".empty"), "Add an issue")
  tab.click("Add an issue")
  tab.click("Add")
  expect row(tab, 1) == ["Y Post", "", ""]
}

test "the summer issues are marked" {
  expect open_paper("/", Paper { ..small_paper(), summer: [11] }).texts(css("th.issue"))
    == ["Jan 2027", "Dec 2026 Nadolig", "Nov 2026 Summer"]
}

test "once the grid is up to date, a new issue is suggested before its first" {
  var paper = small_paper()
  paper.ledger.add_issue(issue(edition(2027, 3), []))
  tab = open_paper("/", paper)
  tab.click("Add an issue")
  tab.click("Add")
  expect tab.texts(css("th.issue")).last() == "Oct 2026"
}
