import test_tabs { css, open_tab }
import ../fixture { open_paper, row }

with test_tabs

test "a first visit shows an example, with thirty shops and a year of issues" {
  tab = open_tab("/")
  expect tab.count(css("tbody tr")) == 30 and tab.count(css("th.issue")) == 12
}

test "the grid shows the figures, newest first, and the demand behind each sellout" {
  tab = open_paper("/")
  expect tab.texts(css("th.issue")) == ["Jan 2027", "Dec 2026 Nadolig", "Nov 2026"]
  expect row(tab, 1) == ["Y Becws Trefelin", "10", "0+5", "12", "0+6", "10", "0+5"]
  expect row(tab, 2) == ["Siop y Cei Abergwylan", "25", "?", "30", "4", "25", "5"]
  expect row(tab, 3) == ["Y Neuadd Bwlch Du", "8", "6", "8", "5", "8", "6"]
  expect tab.texts(css(".left[data-outcome=sold_out]")) == ["10", "12", "10"]
  expect tab.texts(css(".back[data-outcome=many_back]")) == ["6", "5", "6"]
  expect tab.texts(css(".left[data-outcome=uncollected]")) == ["25"]
}

test "the totals don't count an uncollected bundle as sold" {
  tab = open_paper("/")
  expect tab.texts(css("tfoot tr:nth-child(1) td")) == ["43", "6", "50", "9", "43", "11"]
  expect tab.texts(css("tfoot tr:nth-child(2) td")) == ["25", "0", "0"]
  expect tab.texts(css("tfoot tr:nth-child(3) td")) == ["12+5", "41+6", "32+5"]
}
