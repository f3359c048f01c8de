import test_tabs { css }
import ../fixture { open_paper }

with test_tabs

const record = "Record and make labels"

test "a run that can't be read isn't recorded as the one that it was typed over" {
  tab = open_paper("/plan")
  tab.type("Print run", "7o")
  tab.click(record)
  expect tab.address() == "/plan"
  tab.click("Grid")
  expect tab.count(css("th.issue")) == 3
}
