import test_tabs { BrowserTab, css, open_tab, role }
import ../fixture { month, priced_paper, small_paper, with_figures }
import ../helpers { choose_backup, open_paper, row, set }
import ../rules/ledger { Shop }

with test_tabs

test "a backup is restored in another browser" {
  tab = open_paper("/settings")
  expect not tab.is_visible("Download the damaged records")
  tab.click("Download a backup")
  other = open_tab("/settings", browser: "laptop")
  choose_backup(other, tab.downloads()[0].body)
  expect other.is_visible("This replaces Cloch y Glannau, with its 30 shops and 18 issues.")
  other.click("Restore")
  expect row(other, 2) == ["Siop y Cei Abergwylan", "25", "?", "30", "4", "25", "5"]
  expect other.count(css(".notice")) == 0
}

fn backup_from(tab: BrowserTab) -> Paper? {
  tab.click("Settings")
  tab.click("Download a backup")
  json.try_decode<Paper>((try tab.downloads().last()).text())
}

// It differs from the small paper in every field.
fn other_paper() -> Paper {
  var paper = Paper { ..Paper.blank("Y Llais", month(2027, 6)), summer: [6], is_example: true }
  paper.ledger.add_shop(Shop { name: "Y Post", minimum: 4, is_open: false })
  id = paper.ledger.add_shop(Shop { name: "Y Garej" })
  paper.set_by_hand(id, 0)
  paper
}

test "a backup replaces every part of the paper, and Undo brings every part back" {
  tab = open_paper("/settings")
  choose_backup(tab, json.encode(other_paper()))
  tab.click("Restore")
  expect backup_from(tab) == other_paper()
  tab.click("Undo")
  tab.reload()
  expect backup_from(tab) == small_paper()
}

test "a file that isn't a sound backup changes nothing" {
  tab = open_paper("/settings")
  too_many_back = json.encode(small_paper()).replace(`"returned":6`, `"returned":9`)
  choose_backup(tab, each(too_many_back, "\{}", "Shop,Left,Back"))
  expect tab.is_visible("That file isn't a backup, or it's damaged. Nothing was changed.")
  expect tab.is_disabled("Undo")
}

test "a backup with a bundle set by hand for a shop that it doesn't have is refused" {
  tab = open_paper("/settings")
  choose_backup(tab, json.encode(with_figures([(4, 15)])))
  expect tab.is_visible("That file isn't a backup, or it's damaged. Nothing was changed.")
  expect tab.is_disabled("Undo")
}

test "a backup from before bundles were set by hand is restored, and has none" {
  tab = open_paper("/settings", with_figures([(1, 15)]))
  older = json.encode(priced_paper()).replace(`"by_hand":[],`, "")
  expect not older.contains("by_hand")
  choose_backup(tab, older)
  tab.click("Restore")
  expect backup_from(tab) == priced_paper()
}

test "a backup that has run out of numbers for shops is refused as damaged" {
  tab = open_paper("/settings")
  sound = json.encode(small_paper())
  next_id = each("9223372036854775807", "9223372036854775806")
  choose_backup(tab, sound.replace(`"next_id":4`, `"next_id":` + next_id))
  expect tab.is_visible("That file isn't a backup, or it's damaged. Nothing was changed.")
  expect tab.is_disabled("Undo") and tab.stored(:unsent, "paper") == sound
}

test "if such a backup was restored before, its records open, and adding a shop is refused" {
  tab = open_tab("/shops")
  damaged = json.encode(small_paper()).replace(`"next_id":4`, `"next_id":9223372036854775807`)
  tab.store(:unsent, "paper", damaged)
  tab.click("Add shops")
  tab.type("Name", "Y Post")
  tab.click("Add")
  expect tab.has_text(role(:alert), "no shop can be added")
  tab.click("Close")
  expect row(tab, 1)[0] == "Y Becws" and tab.stored(:unsent, "paper") == damaged
}

test "the spreadsheet leaves an uncollected bundle blank" {
  tab = open_paper("/settings")
  tab.click("Download for a spreadsheet")
  lines = tab.downloads()[0].text().lines()
  expect lines.size == 10 and lines[2] == "2026-11,Siop y Cei,Abergwylan,25,5,20,0"
  expect lines[7..9]
    == ["2027-01,Y Becws,Trefelin,10,0,10,5", "2027-01,Siop y Cei,Abergwylan,25,,,"]
}

test "the example gives way to a new paper, which asks for its name" {
  tab = open_tab("/")
  tab.click("Start your own")
  tab.click("Start")
  expect tab.has_text(css(".empty"), "Add your shops")
  tab.click("its settings")
  set(tab, "Name", "Y Gloch")
  expect tab.count(css(".notice")) == 0
}

test "replacing the paper asks first, and can be undone" {
  tab = open_paper("/settings")
  (button, accept) = each(("Start a new paper", "Start"), ("Load the example", "Load"))
  tab.click(button)
  tab.click("Cancel")
  expect tab.is_disabled("Undo")
  tab.click(button)
  tab.click(accept)
  expect tab.count(css(".notice")) == 1
  tab.click("Undo")
  expect row(tab, 1)[0] == "Y Becws Trefelin"
}

test "records that can't be read are reported, and can be downloaded" {
  tab = open_tab("/")
  tab.store(:unsent, "paper", `{"name":"Y Glo`)
  tab.reload()
  expect tab.has_text(role(:alert), "couldn't be read")
  tab.click("Download them")
  expect tab.downloads()[0].text() == `{"name":"Y Glo`
}

test "records that couldn't be read can still be downloaded after a change" {
  tab = open_tab("/")
  tab.store(:unsent, "paper", `{"name":"Y Glo`)
  tab.reload()
  tab.click(css("tbody tr:nth-of-type(1) td:nth-of-type(3)"))
  tab.press("delete")
  tab.click(css("tbody tr:nth-of-type(1) td:nth-of-type(2)"))
  tab.press("delete")
  tab.reload()
  tab.click("Settings")
  tab.click("Download the damaged records")
  expect tab.downloads()[0].text() == `{"name":"Y Glo`
}

test "whatever was wrong with the records, and whatever replaced them, they can be had back" {
  sound = json.encode(small_paper())
  damaged = each("{sound.first_bytes(200)}", sound.replace(`"returned":6`, `"returned":9`))
  tab = open_tab("/settings")
  tab.store(:unsent, "paper", damaged)
  tab.reload()
  replacement = each("a change", "a new paper", "a backup")
  if replacement == "a change" {
    tab.click("June")
  } else if replacement == "a new paper" {
    tab.click("Start a new paper")
    tab.click("Start")
  } else {
    choose_backup(tab, sound)
    tab.click("Restore")
  }

  tab.click("Settings")
  tab.click("Download the damaged records")
  expect tab.downloads()[0].text() == damaged
}
