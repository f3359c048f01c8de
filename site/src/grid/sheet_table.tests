// What the grid draws.
import test_tabs { css, open_tab }
import ../fixture { small_paper }
import ../helpers { cell, enter, open_paper, row }
import ../rules/paper { Paper }

with test_tabs

test "the grid shows the counts, newest first, and the demand behind each sellout" {
  tab = open_paper("/")
  expect tab.texts(css("th.issue")) == ["Jan 2027", "Dec 2026 Nadolig", "Nov 2026"]
  expect row(tab, 1) == ["Y Becws Trefelin", "10", "0+5", "12", "0+6", "10", "0+5"]
  expect row(tab, 2) == ["Siop y Cei Abergwylan", "25", "?", "30", "4", "25", "5"]
  expect row(tab, 3) == ["Y Neuadd Bwlch Du", "8", "6", "8", "5", "8", "6"]
  expect tab.texts(css(".left[data-outcome=sold_out]")) == ["10", "12", "10"]
  expect tab.texts(css(".back[data-outcome=many_back]")) == ["6", "5", "6"]
  expect tab.texts(css(".left[data-outcome=uncollected]")) == ["25"]
}

test "the totals don't count an uncollected bundle as sold" {
  tab = open_paper("/")
  expect tab.texts(css("tfoot tr:nth-child(1) td")) == ["43", "6", "50", "9", "43", "11"]
  expect tab.texts(css("tfoot tr:nth-child(2) td")) == ["25", "0", "0"]
  expect tab.texts(css("tfoot tr:nth-child(3) td")) == ["12+5", "41+6", "32+5"]
  expect tab.texts(css(".summary"))
    == ["In 3 issues, 26 copies came back, and shops that sold out probably missed 16 sales."]
}

test "the summer issues are marked" {
  expect open_paper("/", Paper { ..small_paper(), summer: [11] }).texts(css("th.issue"))
    == ["Jan 2027", "Dec 2026 Nadolig", "Nov 2026 Summer"]
}

test "the cursor stays clear of the totals as it goes down a long column" {
  tab = open_tab("/")
  tab.click(cell(1, 2))
  for _ in 0..25 { tab.press("down") }
  current = tab.bounding_box(css("td.current"))
  expect not current.overlaps(tab.bounding_box(css("tfoot")))
    and current.y + current.height <= 800.0
}

test "a click far down and across the grid doesn't scroll it" {
  tab = open_tab("/")
  tab.resize(800, 600)
  enter(tab, 20, 22, "1")
  expect row(tab, 20)[22] == "1"
}
