// The small paper's February is divided as 60 = 20 subscriptions + 5 reserved + 10 + 17 + 8.
import test_tabs { BrowserTab, css }
import ./fixture { cell, enter, open_paper }

with test_tabs

fn record_february() -> BrowserTab {
  tab = open_paper("/plan")
  tab.click("Record and make labels")
  tab.click("Grid")
  tab
}

test "the Labels screen says when a retyped bundle leaves part of the run unaccounted for" {
  tab = record_february()
  enter(tab, 3, 1, "2")
  tab.click("Labels")
  expect tab.texts(css(".mismatch")) == ["6 of the 60 copies printed aren't accounted for."]
}

// What the grid, February's form and the Labels screen each say of its run.
fn flags(tab: BrowserTab) -> List<Text> {
  tab.click("Grid")
  in_grid = tab.texts(css("th.issue .mismatch"))
  tab.click("Feb 2027")
  in_form = tab.texts(css("dialog .mismatch"))
  tab.click("Close")
  tab.click("Labels")
  in_grid + in_form + tab.texts(css(".mismatch"))
}

fn short_by(count: Int) -> List<Text> {
  sentence = "{count} of the 60 copies printed aren't accounted for."
  ["{count} short of 60", sentence, sentence]
}

fn over_by(count: Int) -> List<Text> {
  sentence = "The parts come to {count} more than the 60 copies printed."
  ["{count} more than 60", sentence, sentence]
}

fn set_in_form(tab: BrowserTab, field: Str, text: Str) {
  tab.click("Grid")
  tab.click("Feb 2027")
  tab.type(field, text)
  tab.click("Save")
}

fn remove_bakery(tab: BrowserTab) {
  for target in ["Y Becws", "Remove", "Remove shop"] { tab.click(target) }
}

// Each way to change a recorded issue's figures, and the copies that it adds to the parts.
table Correction | added: Int {
  type_bundle    | 8
  clear_bundle   | -17
  paste_bundles  | -3
  move_copies    | 0
  type_returns   | 0
  subscriptions  | 11
  reserved       | -5
  remove_shop    | -10
}

fn make(tab: BrowserTab, correction: Correction) {
  match correction {
    :type_bundle => enter(tab, 2, 1, "25")
    :clear_bundle => {
      tab.click(cell(2, 1))
      tab.press("delete")
    }
    :paste_bundles | :move_copies => {
      tab.click(cell(1, 1))
      tab.paste(css("[role=grid]"), if correction == :move_copies { "12\n15" } else { "9\n15" })
    }
    :type_returns => enter(tab, 2, 2, "4")
    :subscriptions => set_in_form(tab, "Subscriptions", "31")
    :reserved => set_in_form(tab, "Reserved", "")
    :remove_shop => remove_bakery(tab)
  }
}

test "no correction changes a recorded run, and each copy that it gains or loses is shown" {
  set_time_limit(120s)
  correction = each(Correction.all)
  tab = record_february()
  make(tab, correction)
  tab.reload()
  added = correction.added
  expect flags(tab)
    == if added < 0 { short_by(-added) } else if added > 0 { over_by(added) } else { [] }
}
