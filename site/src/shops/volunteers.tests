import test_tabs { BrowserTab, css }
import ../fixture { open_paper }

with test_tabs

// The volunteer of each shop, as the list of shops has them.
fn volunteers(tab: BrowserTab) -> List<Text> {
  tab.click("Shops")
  tab.texts(css("tbody td:nth-of-type(3)"))
}

fn change_volunteer(tab: BrowserTab, typed: Str) {
  tab.click("Change")
  tab.type("Volunteer", typed)
  tab.click("Save")
}

test "a volunteer is respelled on all their shops as one step, and not by a shop that joins them" {
  tab = open_paper("/shops/1")
  change_volunteer(tab, "MAIR")
  expect volunteers(tab) == ["MAIR", "Huw", "MAIR"]
  tab.click("Labels")
  tab.click("Round sheets")
  expect tab.texts(css("article h2")) == ["MAIR", "Huw"]
  tab.click("Undo")
  expect volunteers(tab) == ["Mair", "Huw", "Mair"] and tab.is_disabled("Undo")
  tab.click("Siop y Cei")
  change_volunteer(tab, "mair")
  expect volunteers(tab) == ["Mair", "Mair", "Mair"]
}
