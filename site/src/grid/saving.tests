// Which counts are saved or refused, and the notice of a promise.
import test_tabs { css, open_tab }
import ../fixture { promise, small_paper }
import ../helpers { cell, enter, january, open_paper, open_recorded, row }
import ../rules/ledger { Shop }

with test_tabs

test "a typed 0 is a sellout, and a cleared cell is uncollected" {
  tab = open_paper("/")
  enter(tab, 2, 2, "0")
  expect tab.attribute(cell(2, 2), "data-outcome") == "sold_out"
  tab.click(cell(2, 2))
  tab.press("delete")
  expect january(tab, 2) == ["25", "?"]
  expect tab.attribute(cell(2, 2), "data-outcome") == "uncollected"
}

test "returns above the delivery are refused, whichever of the two is typed" {
  tab = open_paper("/")
  (column, text) = each((2, "9"), (1, "5"))
  enter(tab, 3, column, text)
  expect tab.is_visible("Returns can't be more than the copies that were left.")
  tab.press("escape")
  expect january(tab, 3) == ["8", "6"] and tab.is_disabled("Undo")
}

test "what isn't a count is refused" {
  tab = open_paper("/")
  enter(tab, 2, 2, each("x", "-1", "2.5", "10000"))
  expect tab.count(css("input[aria-invalid=true]")) == 1
  tab.click(cell(1, 3))
  tab.reload()
  expect january(tab, 2) == ["25", "?"]
}

test "a shop that was left nothing hasn't sold out" {
  tab = open_paper("/")
  enter(tab, 1, 1, "0")
  expect january(tab, 1) == ["", ""]
  enter(tab, 1, 2, "0")
  expect tab.is_visible("Returns need a delivery. Type the copies that were left first.")
}

test "two tabs keep each other's counts, and Undo doesn't erase them" {
  first = open_paper("/")
  second = open_tab("/")
  enter(first, 3, 2, "1")
  first.click(cell(2, 2))
  first.press("3")
  enter(second, 2, 4, "9")
  expect first.is_disabled("Undo")
  first.press("enter")
  expect row(second, 2)[1..5] == ["25", "3", "30", "9"] and january(second, 3) == ["8", "1"]
}

test "returns that are typed while another tab changes the delivery don't change it back" {
  first = open_paper("/")
  second = open_tab("/")
  first.click(cell(2, 2))
  first.press("3")
  enter(second, 2, 1, "40")
  first.press("enter")
  expect january(second, 2) == ["40", "?"]
  expect first.is_visible("Another tab has just changed that square, so your figure wasn't saved.")
}

const below_promise = "Saved, but below a promise."

test "a bundle that's typed or cleared below its promise is saved, and the promise is named" {
  tab = open_recorded()
  tab.click("Grid")
  (key, left) = each(("2", "2"), ("0", ""), ("delete", ""))
  tab.click(cell(3, 1))
  tab.press(key)
  tab.click(cell(1, 1))
  expect row(tab, 3)[1] == left
  expect tab.is_visible("{below_promise} Y Neuadd, Bwlch Du is promised 8 copies.")
}

test "a paste names each promise that it goes below" {
  var paper = small_paper()
  promise(edit paper.ledger, 1, 10)
  tab = open_paper("/", paper)
  tab.click(cell(1, 1))
  tab.paste(css("[role=grid]"), "9\n1\n7")
  expect [1, 2, 3].map(line => row(tab, line)[1]) == ["9", "1", "7"]
  expect tab.is_visible(
    "{below_promise} Y Becws, Trefelin is promised 10 copies. "
      + "Y Neuadd, Bwlch Du is promised 8 copies."
  )
}

test "a notice of many promises fits on a phone" {
  var paper = small_paper()
  for i in 4..=30 { paper.ledger.add_shop(Shop { name: "Siop {i}", minimum: 5 }) }
  tab = open_paper("/", paper)
  tab.resize(390, 600)
  tab.click(cell(1, 1))
  tab.paste(css("[role=grid]"), "7\n".repeat(3) + "1\n".repeat(27))
  expect tab.has_text(css(".toasts"), "Siop 30 is promised 5 copies.")
  expect tab.bounding_boxes(css(".toasts [data-kind=warning]"))[0].height < 300.0
}
