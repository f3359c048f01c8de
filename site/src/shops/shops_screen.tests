import test_tabs { BrowserTab, role }
import ../helpers { bundles, open_paper, row }

with test_tabs

fn add(tab: BrowserTab, name: Str, village: Str) {
  tab.type("Name", name)
  tab.type("Village", village)
  tab.click("Add")
}

test "each shop is listed with its demand, and an uncollected bundle isn't one of its counts" {
  tab = open_paper("/shops")
  expect row(tab, 1) == ["Y Becws", "Trefelin", "Mair", "–", "14", "14", "3 of 3"]
  expect row(tab, 2) == ["Siop y Cei Visitors", "Abergwylan", "Huw", "–", "20", "32", "0 of 2"]
  expect row(tab, 3) == ["Y Neuadd", "Bwlch Du", "Mair", "8", "2", "2", "0 of 3"]
}

test "several shops are added to one volunteer's round, and a new promise is kept" {
  tab = open_paper("/shops")
  tab.click("Add shops")
  tab.type("Volunteer", " mair")
  tab.type("Promised minimum", "12")
  add(tab, " Y Post ", "Rhydygro")
  expect tab.is_visible("Added Y Post, Rhydygro.") and tab.is_focused("Name")
  add(tab, "Y Post", "Dolfedw")
  tab.click("Close")
  expect row(tab, 4) == ["Y Post", "Rhydygro", "Mair", "12", "", "", "0 of 0"]
  expect row(tab, 5) == ["Y Post", "Dolfedw", "Mair", "–", "", "", "0 of 0"]
  tab.click("Next issue")
  expect bundles(tab)[3] == "12"
}

test "a shop with no name, or one that's there already, isn't added" {
  tab = open_paper("/shops")
  tab.click("Add shops")
  add(tab, "  ", "Trefelin")
  expect tab.texts(role(:alert)) == ["Give the shop a name."]
  add(tab, "y becws", "TREFELIN")
  expect tab.texts(role(:alert)) == ["There's already a shop called y becws, TREFELIN."]
  tab.type("Promised minimum", "some")
  add(tab, "Y Post", "Trefelin")
  tab.press("escape")
  expect tab.is_disabled("Undo")
}

test "the volunteers that there are already are suggested, once each" {
  tab = open_paper("/shops")
  tab.click("Add shops")
  tab.type("Volunteer", "ma")
  expect tab.texts(role(:option)) == ["Mair"]
  tab.click(role(:option, "Mair"))
  add(tab, "Y Post", "Rhydygro")
  tab.click("Close")
  expect row(tab, 4)[..3] == ["Y Post", "Rhydygro", "Mair"]
}
