import test_tabs { BrowserTab, css }
import ./fixture { open_paper, row }

with test_tabs

test "a figure that hasn't been entered yet isn't lost to the Back button" {
  tab = open_paper("/shops")
  tab.click("Grid")
  tab.click(css("td", text: "?"))
  tab.press("5")
  tab.back()
  expect tab.address() == "/"
  tab.press("enter")
  expect row(tab, 2)[1..3] == ["25", "5"]
}
