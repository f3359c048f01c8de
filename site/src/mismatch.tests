// The small paper's February is divided as 60 = 20 subscriptions + 5 reserved + 10 + 17 + 8.
import test_tabs { BrowserTab, css, open_tab }
import ./helpers { cell, choose_backup, click_all, enter, open_paper, open_recorded }

with test_tabs

fn grid_with_february() -> BrowserTab {
  tab = open_recorded()
  tab.click("Grid")
  tab
}

test "the Labels screen says when a retyped bundle leaves part of the run unaccounted for" {
  tab = grid_with_february()
  enter(tab, 3, 1, "2")
  tab.click("Labels")
  expect tab.texts(css(".mismatch")) == ["6 of the 60 copies printed aren't accounted for."]
}

// What the grid, February's form and the Labels screen each say of its run.
fn flags(tab: BrowserTab) -> List<Text> {
  tab.click("Grid")
  in_grid = tab.texts(css("th.issue .mismatch"))
  tab.click("Feb 2027")
  in_form = tab.texts(css("dialog .mismatch"))
  tab.click("Close")
  tab.click("Labels")
  in_grid + in_form + tab.texts(css(".mismatch"))
}

fn short_by(count: Int) -> List<Text> {
  sentence = "{count} of the 60 copies printed aren't accounted for."
  ["{count} short of 60", sentence, sentence]
}

fn over_by(count: Int) -> List<Text> {
  sentence = "The parts come to {count} more than the 60 copies printed."
  ["{count} more than 60", sentence, sentence]
}

fn set_in_form(tab: BrowserTab, field: Str, text: Str) {
  tab.click("Grid")
  tab.click("Feb 2027")
  tab.type(field, text)
  tab.click("Save")
}

fn remove_bakery(tab: BrowserTab) { click_all(tab, ["Y Becws", "Remove", "Remove shop"]) }

// Each way to change a recorded issue's numbers, and the copies that it adds to the parts.
table Correction | added: Int {
  type_bundle    | 8
  clear_bundle   | -17
  paste_bundles  | -3
  move_copies    | 0
  type_returns   | 0
  subscriptions  | 11
  reserved       | -5
  remove_shop    | -10
}

fn make(tab: BrowserTab, correction: Correction) {
  match correction {
    :type_bundle => enter(tab, 2, 1, "25")
    :clear_bundle => {
      tab.click(cell(2, 1))
      tab.press("delete")
    }
    :paste_bundles | :move_copies => {
      tab.click(cell(1, 1))
      tab.paste(css("[role=grid]"), if correction == :move_copies { "12\n15" } else { "9\n15" })
    }
    :type_returns => enter(tab, 2, 2, "4")
    :subscriptions => set_in_form(tab, "Subscriptions", "31")
    :reserved => set_in_form(tab, "Reserved", "")
    :remove_shop => remove_bakery(tab)
  }
}

test "no correction changes a recorded run, and each copy that it gains or loses is shown" {
  set_time_limit(120s)
  correction = each(Correction.all)
  tab = grid_with_february()
  make(tab, correction)
  tab.reload()
  added = correction.added
  expect flags(tab)
    == if added < 0 { short_by(-added) } else if added > 0 { over_by(added) } else { [] }
}

test "the flags follow each correction, until the parts add up again" {
  set_time_limit(120s)
  tab = grid_with_february()
  expect flags(tab).is_empty()
  tab.click("Grid")
  enter(tab, 3, 1, "2")
  expect flags(tab) == short_by(6)
  tab.reload()
  expect flags(tab) == short_by(6)
  tab.click("Grid")
  enter(tab, 2, 1, "25")
  expect flags(tab) == over_by(2)
  set_in_form(tab, "Reserved", "3")
  expect flags(tab).is_empty()
}

test "a backup keeps the run, and an issue without one is just the sum of its parts" {
  set_time_limit(120s)
  tab = grid_with_february()
  tab.visit("/labels?month=2027-01")
  expect tab.texts(css(".packing")) == ["68 copies in all, with 3 bundles for shops."]
  tab.click("Grid")
  remove_bakery(tab)
  tab.click("Settings")
  tab.click("Download a backup")
  other = open_tab("/settings", browser: "laptop")
  choose_backup(other, tab.downloads()[0].body)
  other.click("Restore")
  expect flags(other) == short_by(10)
  other.type("Issue", "January 2027")
  expect other.texts(css(".packing")) == ["58 copies in all, with 2 bundles for shops."]
  expect other.count(css(".mismatch")) == 0
}

test "a printout isn't flagged" {
  tab = grid_with_february()
  enter(tab, 3, 1, "2")
  tab.visit(each("/labels", "/labels?show=rounds"))
  expect tab.is_visible(css(".mismatch"))
  tab.set_printing(true)
  expect not tab.is_visible(css(".mismatch"))
}

test "the form shows the run, and a correction to it can be undone" {
  tab = grid_with_february()
  remove_bakery(tab)
  tab.click("Grid")
  tab.click("Feb 2027")
  expect tab.value("Print run") == "60"
  expect tab.texts(css(".printed")) == ["With 25 copies left at shops, the parts come to 50."]
  tab.type("Print run", each("50", ""))
  expect tab.count(css("dialog .mismatch")) == 0
  tab.click("Save")
  expect flags(tab).is_empty()
  tab.click("Undo")
  expect flags(tab) == short_by(10)
}

test "an issue that's typed by hand can be given a run, which moves with it" {
  tab = open_paper("/")
  tab.click("Add an issue")
  expect tab.value("Print run") == ""
  tab.type("Month", "March")
  tab.type("Year", "2027")
  tab.type("Print run", "60")
  tab.click("Add")
  tab.click("Mar 2027")
  tab.type("Month", "February")
  tab.click("Save")
  expect flags(tab) == short_by(35)
}

test "a run that can't be read doesn't clear the one that's kept" {
  tab = grid_with_february()
  set_in_form(tab, "Print run", each("7o", "10000"))
  tab.click("Save")
  tab.click("Close")
  tab.click("Feb 2027")
  expect tab.value("Print run") == "60"
}

test "a form that was left open doesn't take back another tab's correction to the run" {
  first = grid_with_february()
  first.click("Feb 2027")
  second = open_tab("/")
  set_in_form(second, "Print run", "65")
  first.click("Save")
  expect first.has_text(css("dialog"), "Another tab has changed this issue.")
  expect second.texts(css(".mismatch")) == ["5 short of 65"]
}
