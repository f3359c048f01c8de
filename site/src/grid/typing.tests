// Which square a typed count goes to.
import json
import random
import test_tabs { BrowserTab, css, open_blank_tab, open_tab }
import ../fixture { edition, issue, month, priced_paper, small_paper, stop_shop }
import ../helpers { cell, click_all, enter, january, open_paper, owed, press_all, row }
import ../rules/entry { Entry }
import ../rules/ledger { Shop }
import ../rules/paper { Paper }

with test_tabs

fn is_current(tab: BrowserTab, line: Int, column: Int) -> Bool {
  tab.attribute(css("[role=grid]"), "aria-activedescendant")
    == tab.attribute(cell(line, column), "id")
}

fn debts(tab: BrowserTab) -> List<Text> {
  tab.click("Accounts")
  owed(tab)
}

test "Down between two counts keeps each in its own cell, as its own step of Undo" {
  tab = open_paper("/", priced_paper())
  tab.click(cell(2, 2))
  press_all(tab, "1 down 2 enter")
  expect january(tab, 2) == ["25", "1"] and january(tab, 3) == ["8", "2"]
  expect debts(tab) == ["£30.90", "£67.60", "£10.30"]
  tab.click("Undo")
  expect owed(tab) == ["£30.90", "£67.60", "£6.90"]
}

test "the other keys that move about the grid keep a count that's typed over a cell, and move" {
  tab = open_paper("/", priced_paper())
  (line, column, keys, cei_owes, neuadd_owes) = each(
    (3, 2, "1 up 2 enter", "£66.75", "£11.15"),
    (2, 1, "1 2 right 3 enter", "£54.85", "£6.90"),
    (2, 2, "1 shift+down 2 enter", "£67.60", "£10.30"),
    (2, 2, "1 pagedown 2 enter", "£67.60", "£10.30"),
  )
  tab.click(cell(line, column))
  press_all(tab, keys)
  expect debts(tab) == ["£30.90", cei_owes, neuadd_owes]
}

test "an arrow leaves a refused count open, and stays put at the grid's edge" {
  tab = open_paper("/", priced_paper())
  tab.click(cell(3, 2))
  press_all(tab, "9 up")
  expect tab.value("Jan 2027 back") == "9" and is_current(tab, 3, 2)
  expect tab.is_visible("Returns can't be more than the copies that were left.")
  tab.press("escape")
  expect january(tab, 3) == ["8", "6"]
  press_all(tab, "4 down")
  expect january(tab, 3) == ["8", "4"] and is_current(tab, 3, 2)
  expect debts(tab)[2] == "£8.60"
}

test "in a cell that's opened to correct, Left and Right move in the text, and Down keeps it" {
  set_time_limit(120s)
  tab = open_blank_tab()
  way = each("enter", "f2", "double click", "tap")
  if way == "tap" { tab.add_touch_screen() }
  tab.visit("/")
  tab.store(:unsent, "paper", json.encode(priced_paper()))

  // The cell was last typed over, which mustn't be remembered.
  tab.click(cell(2, 1))
  press_all(tab, "7 escape")
  match way {
    "double click" => tab.double_click(cell(2, 1))
    "tap" => tab.tap(cell(2, 1))
    else => tab.press(way)
  }

  press_all(tab, "left left right 1 {each("enter", "down")}")
  expect january(tab, 2) == ["215", "?"] and is_current(tab, 3, 1)
}

// Y Garej has stopped, and its only bundle is 12 in January.
fn with_stopped_shop() -> Paper {
  var paper = priced_paper()
  garage = Shop { name: "Y Garej", is_open: false }
  id = paper.ledger.add_shop(garage)
  paper.ledger.set_entry(id, month(2027, 1), Entry { delivered: 12, returned: none })
  paper
}

test "a stopped shop's only count can be cleared and retyped, and its row goes at a reload" {
  tab = open_paper("/", with_stopped_shop())
  tab.click(cell(4, 1))
  press_all(tab, "{each("delete", "backspace")} 2 0 enter")
  expect january(tab, 3) == ["8", "6"] and january(tab, 4) == ["20", "?"]
  press_all(tab, "0 enter")
  expect row(tab, 4) == ["Y Garej", "", "", "", "", "", ""]
  tab.reload()
  expect tab.count(css("tbody tr")) == 3 and debts(tab)[2] == "£6.90"
}

type Loss = deleted | zero | block | pasted | undone | redone | other_tab | issue_removed

// Takes away the 12 of the shop in the first line, which has no other bundle.
fn lose_bundle(tab: BrowserTab, loss: Loss) {
  tab.click(cell(1, 1))
  match loss {
    :deleted => tab.press("delete")
    :zero => press_all(tab, "0 tab")
    :block => {
      tab.drag(cell(1, 1), cell(1, 4))
      tab.press("backspace")
    }
    :pasted => tab.paste(css("[role=grid]"), "0")
    :undone | :redone => {
      tab.press("delete")
      if loss == :undone { press_all(tab, "5 tab") } else { tab.click("Undo") }

      // The sheet is opened afresh, so that it's Undo or Redo that takes the bundle.
      click_all(tab, ["Settings", "Grid"])
      tab.click(if loss == :undone { "Undo" } else { "Redo" })
    }
    :other_tab => {
      other = open_tab("/")
      other.click(cell(1, 1))
      other.press("delete")
    }
    :issue_removed => click_all(tab, ["Jan 2027", "Remove", "Remove issue"])
  }
}

// Y Becws has stopped, and its only bundle is 12 in January 2027. There's an older sheet too.
fn with_stopped_bakery() -> Paper {
  var paper = small_paper()
  stop_shop(edit paper.ledger, 1)
  for issued in paper.ledger.months() { paper.ledger.set_entry(1, issued, none) }
  paper.ledger.set_entry(1, month(2027, 1), Entry { delivered: 12, returned: none })
  paper.ledger.add_issue(issue(edition(2025, 6), []))
  paper
}

fn listed(tab: BrowserTab) -> List<Text> { tab.texts(css("tbody a")) }

test "no row leaves a sheet that's open, however its bundles go, so a count can't reach the next" {
  set_time_limit(120s)
  tab = open_paper("/", with_stopped_bakery())
  lose_bundle(tab, each(Loss.all))
  expect listed(tab) == ["Y Becws", "Siop y Cei", "Y Neuadd"]
  var expected = counts_in(tab)
  expect expected[0].all(count => count is none)
  enter(tab, 1, 1, "20")
  expected[0][0] = 20
  expect counts_in(tab) == expected
}

test "a stopped shop's empty row isn't taken to another sheet, and goes once its sheet is left" {
  tab = open_paper("/", with_stopped_bakery())
  lose_bundle(tab, :deleted)
  (away, back) = each(("Older", "Newer"), ("Settings", "Grid"))
  tab.click(away)
  expect not listed(tab).has("Y Becws")
  tab.click(back)
  expect listed(tab) == ["Siop y Cei", "Y Neuadd"]
}

// How far each key moves. A page is all of the small paper's lines.
table Key  | lines: Int | columns: Int {
  enter    | 1          | 0
  tab      | 0          | 1
  up       | -1         | 0
  down     | 1          | 0
  left     | 0          | -1
  right    | 0          | 1
  pageup   | -3         | 0
  pagedown | 3          | 0
}

// Each shop's counts, in the grid's order, as they're saved.
fn counts_in(tab: BrowserTab) -> List<List<Int?>> {
  ledger = json.decode<Paper>(tab.stored(:unsent, "paper") else "").ledger
  ledger.shops.keys().map(id => {
    var counts = List<Int?>()
    for month in reverse ledger.months() {
      entry = ledger.entry(id, month)
      counts.push(entry.map(it => Int(it.delivered)))
      counts.push(entry?.returned.map(it => Int(it)))
    }

    counts
  })
}

// Writes a count in a paper copy of a shop's line, unless more would come back than were left.
fn write(edit counts: List<Int?>, at: Int, count: Int?) -> Bool {
  first = at - at % 2
  (left, back) = if at == first { (count, counts[at + 1]) } else { (counts[first], count) }
  if back is some(returned) and (left is none or returned > (left else 0)) { return false }
  (counts[first], counts[first + 1]) = if (left else 0) == 0 { (none, none) } else { (left, back) }
  true
}

test "whichever keys lead from one count to the next, each goes to its own square and no other" {
  set_time_limit(120s)
  var rng = random.new(each(1, 2, 3))
  tab = open_paper("/")
  var expected = counts_in(tab), line = 2, column = 2
  tab.click(cell(line, column))
  for _ in 0..60 {
    // Column 0 has the shops' names.
    if column == 0 {
      column = 1
      tab.click(cell(line, column))
    }

    (digit, key) = (rng.below(10), Key.all[rng.below(Key.all.size)])
    press_all(tab, "{digit} {key.name}")
    if write(edit expected[line - 1], column - 1, digit) {
      (line, column) = ((line + key.lines).clamp(1, 3), (column + key.columns).clamp(0, 6))
    } else {
      expect tab.value(css(".sheet input[aria-invalid=true]")) == "{digit}"
      tab.press("escape")
    }

    expect counts_in(tab) == expected and is_current(tab, line, column)
  }
}
