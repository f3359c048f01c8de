import test_tabs
import ../helpers { open_paper, row }

with test_tabs

test "each shop is listed with its demand, and an uncollected bundle isn't one of its counts" {
  tab = open_paper("/shops")
  expect row(tab, 1) == ["Y Becws", "Trefelin", "Mair", "–", "14", "14", "3 of 3"]
  expect row(tab, 2) == ["Siop y Cei Visitors", "Abergwylan", "Huw", "–", "20", "32", "0 of 2"]
  expect row(tab, 3) == ["Y Neuadd", "Bwlch Du", "Mair", "8", "2", "2", "0 of 3"]
}
