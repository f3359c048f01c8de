// Which shops have a row on a sheet.
import test_tabs { BrowserTab, becomes_true, css, open_tab }
import ../fixture { edition, issue, month, priced_paper, small_paper, stop_shop }
import ../helpers { cell, click_all, counts_in, debts, enter, january, open_paper, press_all, row }
import ../rules/entry { Entry }
import ../rules/ledger { Shop }
import ../rules/paper { Paper }

with test_tabs

test "a search narrows the rows, and a count goes to the shop that's showing" {
  tab = open_paper("/")
  tab.type("Find a shop", "abergwylan")
  expect becomes_true(2s, () => tab.count(css("tbody tr")) == 1)
  tab.click(css("td", text: "?"))
  tab.press("7")
  tab.press("enter")
  tab.reload()
  expect row(tab, 2)[..3] == ["Siop y Cei Abergwylan", "25", "7"] and row(tab, 1)[2] == "0+5"
}

test "a volunteer's round can be shown alone" {
  tab = open_paper("/")
  tab.click("Filter by Volunteer")
  tab.click(css("label", showing: "Mair"))
  expect tab.texts(css("tbody .shop a")) == ["Y Becws", "Y Neuadd"]
}

// Y Garej has stopped, and its only bundle is 12 in January.
fn with_stopped_shop() -> Paper {
  var paper = priced_paper()
  garage = Shop { name: "Y Garej", is_open: false }
  id = paper.ledger.add_shop(garage)
  paper.ledger.set_entry(id, month(2027, 1), Entry { delivered: 12, returned: none })
  paper
}

test "a stopped shop's only count can be cleared and retyped, and its row goes at a reload" {
  tab = open_paper("/", with_stopped_shop())
  tab.click(cell(4, 1))
  press_all(tab, "{each("delete", "backspace")} 2 0 enter")
  expect january(tab, 3) == ["8", "6"] and january(tab, 4) == ["20", "?"]
  press_all(tab, "0 enter")
  expect row(tab, 4) == ["Y Garej", "", "", "", "", "", ""]
  tab.reload()
  expect tab.count(css("tbody tr")) == 3 and debts(tab)[2] == "£6.90"
}

type Loss = deleted | zero | block | pasted | undone | redone | other_tab | issue_removed

// Takes away the 12 of the shop in the first line, which has no other bundle.
fn lose_bundle(tab: BrowserTab, loss: Loss) {
  tab.click(cell(1, 1))
  match loss {
    :deleted => tab.press("delete")
    :zero => press_all(tab, "0 tab")
    :block => {
      tab.drag(cell(1, 1), cell(1, 4))
      tab.press("backspace")
    }
    :pasted => tab.paste(css("[role=grid]"), "0")
    :undone | :redone => {
      tab.press("delete")
      if loss == :undone { press_all(tab, "5 tab") } else { tab.click("Undo") }

      // The sheet is opened afresh, so that it's Undo or Redo that takes the bundle.
      click_all(tab, ["Settings", "Grid"])
      tab.click(if loss == :undone { "Undo" } else { "Redo" })
    }
    :other_tab => {
      other = open_tab("/")
      other.click(cell(1, 1))
      other.press("delete")
    }
    :issue_removed => click_all(tab, ["Jan 2027", "Remove", "Remove issue"])
  }
}

// Y Becws has stopped, and its only bundle is 12 in January 2027. There's an older sheet too.
fn with_stopped_bakery() -> Paper {
  var paper = small_paper()
  stop_shop(edit paper.ledger, 1)
  for issued in paper.ledger.months() { paper.ledger.set_entry(1, issued, none) }
  paper.ledger.set_entry(1, month(2027, 1), Entry { delivered: 12, returned: none })
  paper.ledger.add_issue(issue(edition(2025, 6), []))
  paper
}

fn listed(tab: BrowserTab) -> List<Text> { tab.texts(css("tbody a")) }

test "no row leaves a sheet that's open, however its bundles go, so a count can't reach the next" {
  set_time_limit(120s)
  tab = open_paper("/", with_stopped_bakery())
  lose_bundle(tab, each(Loss.all))
  expect listed(tab) == ["Y Becws", "Siop y Cei", "Y Neuadd"]
  var expected = counts_in(tab)
  expect expected[0].all(count => count is none)
  enter(tab, 1, 1, "20")
  expected[0][0] = 20
  expect counts_in(tab) == expected
}

test "a stopped shop's empty row isn't taken to another sheet, and goes once its sheet is left" {
  tab = open_paper("/", with_stopped_bakery())
  lose_bundle(tab, :deleted)
  (away, back) = each(("Older", "Newer"), ("Settings", "Grid"))
  tab.click(away)
  expect not listed(tab).has("Y Becws")
  tab.click(back)
  expect listed(tab) == ["Siop y Cei", "Y Neuadd"]
}
