import test_tabs { BrowserTab, css }
import unicode
import ../fixture { small_paper }
import ../helpers { open_paper, set }
import ../rules/ledger { Shop }

with test_tabs

// The volunteer of each shop, as the list of shops has them.
fn volunteers(tab: BrowserTab) -> List<Text> {
  tab.click("Shops")
  tab.texts(css("tbody td:nth-of-type(3)"))
}

fn change_volunteer(tab: BrowserTab, typed: Str) {
  tab.click("Change")
  tab.type("Volunteer", typed)
  tab.click("Save")
}

test "a volunteer is respelled on all their shops as one step, and not by a shop that joins them" {
  tab = open_paper("/shops/1")
  change_volunteer(tab, "MAIR")
  expect volunteers(tab) == ["MAIR", "Huw", "MAIR"]
  tab.click("Labels")
  tab.click("Round sheets")
  expect tab.texts(css("article h2")) == ["MAIR", "Huw"]
  tab.click("Undo")
  expect volunteers(tab) == ["Mair", "Huw", "Mair"] and tab.is_disabled("Undo")
  tab.click("Siop y Cei")
  change_volunteer(tab, "mair")
  expect volunteers(tab) == ["Mair", "Mair", "Mair"]
}

test "a volunteer has one spelling, which is the last that was typed for a shop already theirs" {
  set_time_limit(120s)
  var paper = small_paper()
  paper.ledger.add_shop(Shop { name: "Y Post", volunteer: "Siân" })
  paper.ledger.add_shop(Shop { name: "Y Garej", volunteer: "Siân", is_open: false })
  before: List<Text> = ["Mair", "Huw", "Mair", "Siân", "Siân"]
  id = each(2, 4)
  typed = each(" hUW ", "SIÂN", "Sian")
  tab = open_paper("/shops/{id}", paper)
  tab.click("Change")
  tab.click("Gets summer visitors")
  set(tab, "Volunteer", typed)

  is_named = before.map(name => unicode.upper(name) == unicode.upper(typed.trim()))
  spelling = if is_named[id - 1] {
    typed.trim()
  } else {
    is_named.find(true).map(at => before[at]) else typed.trim()
  }

  for i, volunteer in volunteers(tab) {
    expect volunteer == if i == id - 1 or is_named[i] { spelling } else { before[i][..] }
  }

  tab.click("Undo")
  expect volunteers(tab) == before and tab.is_disabled("Undo")
}
