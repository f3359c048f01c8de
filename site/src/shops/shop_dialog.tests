import test_tabs { BrowserTab, css, open_tab, role }
import unicode
import ../fixture { priced_paper, small_paper }
import ../helpers { bundles, open_paper, row, set }
import ../rules/ledger { Shop }

with test_tabs

fn add(tab: BrowserTab, name: Str, village: Str) {
  tab.type("Name", name)
  tab.type("Village", village)
  tab.click("Add")
}

test "several shops are added to one volunteer's round, and a new promise is kept" {
  tab = open_paper("/shops")
  tab.click("Add shops")
  tab.type("Volunteer", " mair")
  tab.type("Promised minimum", "12")
  add(tab, " Y Post ", "Rhydygro")
  expect tab.is_visible("Added Y Post, Rhydygro.") and tab.is_focused("Name")
  add(tab, "Y Post", "Dolfedw")
  tab.click("Close")
  expect row(tab, 4) == ["Y Post", "Rhydygro", "Mair", "12", "", "", "0 of 0"]
  expect row(tab, 5) == ["Y Post", "Dolfedw", "Mair", "–", "", "", "0 of 0"]
  tab.click("Next issue")
  expect bundles(tab)[3] == "12"
}

test "a shop with no name, or one that's there already, isn't added" {
  tab = open_paper("/shops")
  tab.click("Add shops")
  add(tab, "  ", "Trefelin")
  expect tab.texts(role(:alert)) == ["Give the shop a name."]
  add(tab, "y becws", "TREFELIN")
  expect tab.texts(role(:alert)) == ["There's already a shop called y becws, TREFELIN."]
  tab.type("Promised minimum", "some")
  add(tab, "Y Post", "Trefelin")
  tab.press("escape")
  expect tab.is_disabled("Undo")
}

test "the volunteers that there are already are suggested, once each" {
  tab = open_paper("/shops")
  tab.click("Add shops")
  tab.type("Volunteer", "ma")
  expect tab.texts(role(:option)) == ["Mair"]
  tab.click(role(:option, "Mair"))
  add(tab, "Y Post", "Rhydygro")
  tab.click("Close")
  expect row(tab, 4)[..3] == ["Y Post", "Rhydygro", "Mair"]
}

test "a changed promise changes the plan" {
  tab = open_paper("/shops/3")
  tab.click("Change")
  tab.type("Promised minimum", "3")
  tab.click("Save")
  expect tab.texts(css(".about")) == ["On Mair's round. Promised at least 3 copies."]
  tab.click("Next issue")
  expect bundles(tab) == ["13", "19", "3"]
}

test "a shop keeps its promise when something else about it is changed" {
  tab = open_paper("/shops/3")
  tab.click("Change")
  tab.type("Village", "Bwlch Gwyn")
  tab.click("Save")
  expect tab.texts(css(".about")) == ["On Mair's round. Promised at least 8 copies."]
}

test "a form that was left open doesn't take back a promise that another tab has made" {
  first = open_paper("/shops/1")
  first.click("Change")
  first.type("Village", "Trefelin Isaf")
  second = open_tab("/shops/1")
  second.click("Change")
  second.type("Promised minimum", "15")
  second.click("Save")
  first.click("Save")
  expect second.texts(css(".about")) == ["On Mair's round. Promised at least 15 copies."]
  expect first.has_text(role(:alert), "Another tab has changed this shop.")
  expect first.value("Village") == "Trefelin Isaf"
}

test "a change that's abandoned is forgotten" {
  tab = open_paper("/shops/3")
  tab.click("Change")
  tab.type("Name", "Y Capel")
  tab.press("escape")
  tab.click("Change")
  expect tab.value("Name") == "Y Neuadd"
}

// The volunteer of each shop, as the list of shops has them.
fn volunteers(tab: BrowserTab) -> List<Text> {
  tab.click("Shops")
  tab.texts(css("tbody td:nth-of-type(3)"))
}

fn change_volunteer(tab: BrowserTab, typed: Str) {
  tab.click("Change")
  tab.type("Volunteer", typed)
  tab.click("Save")
}

test "a volunteer is respelled on all their shops as one step, and not by a shop that joins them" {
  tab = open_paper("/shops/1")
  change_volunteer(tab, "MAIR")
  expect volunteers(tab) == ["MAIR", "Huw", "MAIR"]
  tab.click("Labels")
  tab.click("Round sheets")
  expect tab.texts(css("article h2")) == ["MAIR", "Huw"]
  tab.click("Undo")
  expect volunteers(tab) == ["Mair", "Huw", "Mair"] and tab.is_disabled("Undo")
  tab.click("Siop y Cei")
  change_volunteer(tab, "mair")
  expect volunteers(tab) == ["Mair", "Mair", "Mair"]
}

test "a volunteer has one spelling, which is the last that was typed for a shop already theirs" {
  set_time_limit(120s)
  var paper = small_paper()
  paper.ledger.add_shop(Shop { name: "Y Post", volunteer: "Siân" })
  paper.ledger.add_shop(Shop { name: "Y Garej", volunteer: "Siân", is_open: false })
  before: List<Text> = ["Mair", "Huw", "Mair", "Siân", "Siân"]
  id = each(2, 4)
  typed = each(" hUW ", "SIÂN", "Sian")
  tab = open_paper("/shops/{id}", paper)
  tab.click("Change")
  tab.click("Gets summer visitors")
  set(tab, "Volunteer", typed)

  is_named = before.map(name => unicode.upper(name) == unicode.upper(typed.trim()))
  spelling = if is_named[id - 1] {
    typed.trim()
  } else {
    is_named.find(true).map(at => before[at]) else typed.trim()
  }

  for i, volunteer in volunteers(tab) {
    expect volunteer == if i == id - 1 or is_named[i] { spelling } else { before[i][..] }
  }

  tab.click("Undo")
  expect volunteers(tab) == before and tab.is_disabled("Undo")
}

test "a shop can't take another's name, and a click outside drops the change without asking" {
  tab = open_paper("/shops/3", priced_paper())
  tab.click("Change")
  tab.type("Name", "y becws")
  tab.type("Village", "Trefelin")
  tab.click("Save")
  expect tab.texts(role(:alert)) == ["There's already a shop called y becws, Trefelin."]
  tab.point_at(role(:dialog), -20.0, -20.0)
  tab.pointer_down()
  tab.pointer_up()
  expect tab.count(role(:dialog)) == 0
  tab.reload()
  expect tab.browser_messages().is_empty() and tab.texts(css("h1")) == ["Y Neuadd, Bwlch Du"]
}
