import json
import test_tabs { BrowserTab, css }
import ./fixture { open_paper, small_paper }
import ./rules/ledger { Shop }

with test_tabs

fn saved_in(tab: BrowserTab) -> Paper? { json.try_decode<Paper>(try tab.stored(:unsent, "paper")) }

// Another tab promises Y Becws 20 copies while this one is frozen, and so doesn't hear of it.
fn miss_a_save(tab: BrowserTab) -> Paper {
  var theirs = small_paper()
  theirs.ledger.change_shop(1, copy theirs.ledger.shops[1], Shop { name: "Y Becws", minimum: 20 })
  tab.store(:unsent, "paper", json.encode(theirs), is_heard: false)
  theirs
}

test "Undo in a tab that was frozen doesn't erase what another has saved" {
  tab = open_paper("/plan")
  tab.click("Make it 70")
  theirs = miss_a_save(tab)
  tab.click("Undo")
  expect saved_in(tab) == theirs and tab.is_disabled("Undo")
}

test "a tab that was frozen doesn't record bundles that break a newer promise" {
  tab = open_paper("/plan")
  _ = miss_a_save(tab)
  tab.click("Record and make labels")
  expect tab.texts(css(".bundle")) == ["20", "7", "8"]
  tab.click("Record and make labels")
  expect tab.texts(css(".page .copies")) == ["20", "8", "7", "20", "5"]
}
