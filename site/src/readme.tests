// README.md's worked example, step by step.
import test_tabs { css, open_blank_tab, wait }
import ./helpers { bundles, cell, click_all, press_all, record, set, verdict }

with test_tabs

// The tests' clock starts on 1 March, and the steps of 31 days meet each month once.
test "the worked example runs as it's shown, in any month of the year" {
  set_time_limit(120s)
  tab = open_blank_tab()
  wait(24h * 31 * each(0..12))
  tab.visit("/")
  click_all(tab, ["Start your own", "Start", "Shops", "Add shops"])
  set(tab, "Name", "Y Post")
  set(tab, "Name", "Y Garej")
  tab.type("Name", "Y Caffi")
  set(tab, "Promised minimum", "5")
  click_all(tab, ["Close", "Grid", "Add an issue", "Add"])
  tab.click(cell(1, 1))
  press_all(tab, "2 0 enter 2 0 enter 1 0 enter")
  tab.click(cell(1, 2))
  press_all(tab, "0 enter 8 enter 8 enter")
  expect tab.texts(css("tbody .back")) == ["0+7", "8", "8"]
  tab.click("Next issue")
  set(tab, "Print run", "60")
  set(tab, "Subscriptions", "10")
  expect bundles(tab) == ["30", "15", "5"] and verdict(tab).starts_with("No.")
  tab.click(record)
  expect tab.texts(css(".page .title")) == ["Y Post", "Y Garej", "Y Caffi", "Tanysgrifiadau"]
  expect tab.texts(css(".page .copies")) == ["30", "15", "5", "10"]
}
