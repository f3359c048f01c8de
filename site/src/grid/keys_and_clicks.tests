// What keys and clicks do in the grid, and which square a typed count goes to.
import json
import random
import test_tabs { BrowserTab, becomes_true, css, open_blank_tab, role }
import ../fixture { edition, issue, priced_paper, small_paper }
import ../helpers {
  cell, choose_volunteer, counts_in, debts, enter, january, open_paper, owed, press_all, row,
}

with test_tabs

fn is_current(tab: BrowserTab, line: Int, column: Int) -> Bool {
  tab.attribute(css("[role=grid]"), "aria-activedescendant")
    == tab.attribute(cell(line, column), "id")
}

test "Down between two counts keeps each in its own cell, as its own step of Undo" {
  tab = open_paper("/", priced_paper())
  tab.click(cell(2, 2))
  press_all(tab, "1 down 2 enter")
  expect january(tab, 2) == ["25", "1"] and january(tab, 3) == ["8", "2"]
  expect debts(tab) == ["£30.90", "£67.60", "£10.30"]
  tab.click("Undo")
  expect owed(tab) == ["£30.90", "£67.60", "£6.90"]
}

test "the other keys that move about the grid keep a count that's typed over a cell, and move" {
  tab = open_paper("/", priced_paper())
  (line, column, keys, cei_owes, neuadd_owes) = each(
    (3, 2, "1 up 2 enter", "£66.75", "£11.15"),
    (2, 1, "1 2 right 3 enter", "£54.85", "£6.90"),
    (2, 2, "1 shift+down 2 enter", "£67.60", "£10.30"),
    (2, 2, "1 pagedown 2 enter", "£67.60", "£10.30"),
  )
  tab.click(cell(line, column))
  press_all(tab, keys)
  expect debts(tab) == ["£30.90", cei_owes, neuadd_owes]
}

test "an arrow leaves a refused count open, and stays put at the grid's edge" {
  tab = open_paper("/", priced_paper())
  tab.click(cell(3, 2))
  press_all(tab, "9 up")
  expect tab.value("Jan 2027 back") == "9" and is_current(tab, 3, 2)
  expect tab.is_visible("Returns can't be more than the copies that were left.")
  tab.press("escape")
  expect january(tab, 3) == ["8", "6"]
  press_all(tab, "4 down")
  expect january(tab, 3) == ["8", "4"] and is_current(tab, 3, 2)
  expect debts(tab)[2] == "£8.60"
}

test "in a cell that's opened to correct, Left and Right move in the text, and Down keeps it" {
  set_time_limit(120s)
  tab = open_blank_tab()
  way = each("enter", "f2", "double click", "tap")
  if way == "tap" { tab.add_touch_screen() }
  tab.visit("/")
  tab.store(:unsent, "paper", json.encode(priced_paper()))

  // The cell was last typed over, which mustn't be remembered.
  tab.click(cell(2, 1))
  press_all(tab, "7 escape")
  match way {
    "double click" => tab.double_click(cell(2, 1))
    "tap" => tab.tap(cell(2, 1))
    else => tab.press(way)
  }

  press_all(tab, "left left right 1 {each("enter", "down")}")
  expect january(tab, 2) == ["215", "?"] and is_current(tab, 3, 1)
}

// How far each key moves. A page is all of the small paper's lines.
table Key  | lines: Int | columns: Int {
  enter    | 1          | 0
  tab      | 0          | 1
  up       | -1         | 0
  down     | 1          | 0
  left     | 0          | -1
  right    | 0          | 1
  pageup   | -3         | 0
  pagedown | 3          | 0
}

// Writes a count in a paper copy of a shop's line, unless more would come back than were left.
fn write(edit counts: List<Int?>, at: Int, count: Int?) -> Bool {
  first = at - at % 2
  (left, back) = if at == first { (count, counts[at + 1]) } else { (counts[first], count) }
  if back is some(returned) and (left is none or returned > (left else 0)) { return false }
  (counts[first], counts[first + 1]) = if (left else 0) == 0 { (none, none) } else { (left, back) }
  true
}

test "whichever keys lead from one count to the next, each goes to its own square and no other" {
  set_time_limit(120s)
  var rng = random.new(each(1, 2, 3))
  tab = open_paper("/")
  var expected = counts_in(tab), line = 2, column = 2
  tab.click(cell(line, column))
  for _ in 0..60 {
    // Column 0 has the shops' names.
    if column == 0 {
      column = 1
      tab.click(cell(line, column))
    }

    (digit, key) = (rng.below(10), Key.all[rng.below(Key.all.size)])
    press_all(tab, "{digit} {key.name}")
    if write(edit expected[line - 1], column - 1, digit) {
      (line, column) = ((line + key.lines).clamp(1, 3), (column + key.columns).clamp(0, 6))
    } else {
      expect tab.value(css(".sheet input[aria-invalid=true]")) == "{digit}"
      tab.press("escape")
    }

    expect counts_in(tab) == expected and is_current(tab, line, column)
  }
}

test "returns are typed down a column, and kept" {
  tab = open_paper("/")
  enter(tab, 2, 2, "12")
  tab.press("7")
  tab.press("enter")
  tab.reload()
  expect january(tab, 2) == ["25", "12"] and january(tab, 3) == ["8", "7"]
  expect tab.texts(css("tfoot tr:nth-child(1) td"))[..2] == ["43", "19"]
}

test "an entry is kept when another cell is clicked" {
  tab = open_paper("/")
  tab.double_click(cell(2, 2))
  tab.type("Jan 2027 back", "3")
  tab.click(cell(1, 3))
  expect january(tab, 2) == ["25", "3"]
}

test "an entry is kept when another screen is opened" {
  tab = open_paper("/")
  tab.click(cell(2, 2))
  tab.press("5")
  tab.click("Shops")
  tab.click("Grid")
  expect january(tab, 2) == ["25", "5"]
}

test "a refused entry that's left behind goes nowhere, even on another year's sheet" {
  var paper = small_paper()
  paper.ledger.add_issue(issue(edition(2026, 1), [(9, 1), (9, 2), (9, 3)]))
  tab = open_paper("/", paper)
  enter(tab, 3, 2, "99")
  tab.click("Older")
  expect tab.count(css(".sheet input")) == 0 and january(tab, 3) == ["9", "3"]
  enter(tab, 3, 2, "4")
  expect january(tab, 3) == ["9", "4"]
  tab.click("Newer")
  expect january(tab, 3) == ["8", "6"]
}

test "Enter on an issue's heading opens it, and on a shop's name opens that" {
  tab = open_paper("/")
  tab.press_in("Dec 2026", "enter")
  expect tab.is_visible(role(:dialog, "December 2026"))
  tab.press("escape")
  tab.click(cell(2, 1))
  tab.press("left")
  tab.press("enter")
  expect tab.address() == "/shops/2"
}

test "a drag that's let go outside the grid selects no more" {
  tab = open_paper("/")
  tab.point_at(cell(1, 1), 5.0, 5.0)
  tab.pointer_down()
  tab.point_at(cell(1, 2), 5.0, 5.0)
  tab.point_at(css("h1"), 5.0, 5.0)
  tab.pointer_up()
  tab.hover(cell(3, 4))
  expect tab.count(css("td[aria-selected=true]")) == 2
  tab.press("delete")
  expect january(tab, 1) == ["", ""] and january(tab, 2) == ["25", "?"]
}

test "on a phone, one tap begins an entry, and a tap on the next cell keeps it" {
  tab = open_blank_tab()
  tab.add_touch_screen()
  tab.visit("/")
  tab.tap(css("tbody tr:nth-of-type(1) td:nth-of-type(3)"))
  tab.type(css(".sheet input"), "11")
  tab.tap(css("tbody tr:nth-of-type(2) td:nth-of-type(3)"))
  expect row(tab, 1)[2] == "11" and tab.is_focused(css("tbody tr:nth-of-type(2) input"))
}

test "Home and End move within the text of an open cell" {
  tab = open_paper("/", priced_paper())
  tab.click(cell(2, 1))
  press_all(tab, "enter home 1 end 0 enter")
  expect january(tab, 2) == ["1250", "?"]
}

test "End goes to the last column while no cell is open" {
  tab = open_paper("/", priced_paper())
  tab.click(cell(2, 1))
  press_all(tab, "end 3 enter")
  expect row(tab, 2)[1..] == ["25", "?", "30", "4", "25", "3"] and debts(tab)[1] == "£48.80"
}

test "Down steps over the shops that a filter hides, and stays put on the last that shows" {
  tab = open_paper("/", priced_paper())
  choose_volunteer(tab, "Mair")
  tab.click(cell(1, 2))
  press_all(tab, "1 down 2 down 3 enter")
  expect debts(tab) == ["£30.05", "£47.20", "£9.45"]
}

test "a refused count is given up without a question at another square, or if its row is hidden" {
  tab = open_paper("/", priced_paper())
  enter(tab, 3, 2, "9")
  if each(true, false) {
    tab.click(cell(1, 1))
  } else {
    tab.type("Find a shop", "Cei")
    expect becomes_true(2s, () => tab.has_text(css("body"), "“9” wasn't kept"))
  }

  expect debts(tab) == ["£30.90", "£47.20", "£6.90"] and tab.browser_messages().is_empty()
}
