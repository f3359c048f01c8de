import test_tabs { BrowserTab, css, role }
import ../fixture { edition, issue, paid, priced_paper, small_paper }
import ../helpers { bundles, open_paper, row, toggle_stopped }
import ../rules/ledger { Shop }

with test_tabs

fn described(tab: BrowserTab, column: Int) -> Text? {
  tab.attribute(css(".history li:nth-child({column})"), "aria-label")
}

test "a shop that always sells out shows what it missed, and says that's rough" {
  tab = open_paper("/")
  tab.click("Y Becws")
  expect tab.texts(css(".stats dd")) == ["14", "14", "3 of 3"]
  expect tab.has_text(css(".alert"), "rough guess")
  expect described(tab, 2) == "December 2026: all 12 sold, and about 6 more might have"
  expect tab.is_visible("10 copies planned for February 2027")
  expect tab.texts(css(".reason"))
    == ["The chance that the last of them sells is 80%. The chance for one more would be 72%."]
}

test "the columns are to scale, and an uncollected bundle isn't drawn as sales" {
  tab = open_paper("/shops/2")
  expect tab.count(css(".alert")) == 0
  expect described(tab, 1) == "November 2026: 20 sold, and 5 came back"
  expect described(tab, 3) == "January 2027: 25 left, and not collected"
  per_copy = tab.bounding_boxes(css(".pile"))[0].height / 30.0
  drawn = ["sold", "back", "out"].map(
    kind => tab.bounding_boxes(css(".pile .{kind}"))
      .map(box => words.rounded(box.height / per_copy))
  )
  expect drawn == [[20, 26], [5, 4], [25]] and tab.count(css(".pile .missed")) == 0
}

test "a shop that stops keeps its counts, and its copies go to the others" {
  tab = open_paper("/shops/3")
  toggle_stopped(tab)
  expect tab.texts(css(".about")) == ["No longer takes the paper."]
  expect tab.count(css(".reason")) == 0
  tab.click("Next issue")
  expect bundles(tab) == ["14", "21"]
  tab.click("Grid")
  expect row(tab, 3)[..3] == ["Y Neuadd Bwlch Du", "8", "6"]
}

test "removing a shop asks first, and can be undone" {
  tab = open_paper("/shops/1")
  tab.click("Remove")
  tab.click("Cancel")
  expect tab.is_disabled("Undo")
  tab.click("Remove")
  tab.click("Remove shop")
  expect row(tab, 1)[0] == "Siop y Cei Visitors"
  tab.back()
  expect tab.has_text(css(".empty"), "This shop isn't in the grid.")
  tab.click("Undo")
  expect tab.texts(css(".stats dd")) == ["14", "14", "3 of 3"]
}

test "a shop that has an account isn't removed, and the page suggests stopping it" {
  var paper = priced_paper()
  paper.ledger.add_payment(paid(1, 30.90))
  tab = open_paper("/shops/1", paper)
  tab.click("Remove")
  expect tab.has_text(role(:alert), "can't be removed. To mark it as stopped, choose Change")
  expect tab.count(role(:dialog)) == 0 and tab.is_disabled("Undo")
  toggle_stopped(tab)
  expect tab.has_text(role(:alert), "can't be removed. It's marked as stopped")
}

test "only the shop that's showing is removed, and the others keep their counts" {
  tab = open_paper("/shops/2")
  tab.click("Remove")
  tab.click("Remove shop")
  tab.click("Grid")
  expect tab.texts(css("tbody .shop a")) == ["Y Becws", "Y Neuadd"]
  expect tab.texts(css("tbody .left")) == ["10", "12", "10", "8", "8", "8"]
  expect row(tab, 2) == ["Y Neuadd Bwlch Du", "8", "6", "8", "5", "8", "6"]
}

test "a new shop has no history, and says that it's taken to be average" {
  var paper = small_paper()
  id = paper.ledger.add_shop(Shop { name: "Siop Newydd" })
  tab = open_paper("/shops/{id}", paper)
  expect tab.is_visible("No copies have been left here yet.")
  expect tab.has_text(css(".alert"), "average shop")
}

test "a long history shows its newest two years" {
  var paper = small_paper()
  for i in 0..24 {
    paper.ledger.add_issue(issue(edition(2024 + i / 12, 1 + i % 12), [(9, 1)]))
  }

  tab = open_paper("/shops/1", paper)
  expect described(tab, 1) == "April 2024: 8 sold, and 1 came back"
  expect tab.count(css(".history li")) == 24
}
