import test_tabs { BrowserTab, css }
import ../fixture { edition, open_paper, small_paper, with_figures }
import ../rules/paper { Paper }
import ../words

with test_tabs

const record = "Record and make labels"

fn bundles(tab: BrowserTab) -> List<Text> { tab.texts(css(".bundle")) }

fn click_all(tab: BrowserTab, targets: [Str]) {
  for target in targets { tab.click(target) }
}

test "the bar has the copies that are set by hand, in place of those shops' promises" {
  tab = open_paper("/plan", with_figures([(1, 5), (3, 12)]))
  expect tab.texts(css(".run dt"))[2..5] == ["Set by hand", "Promised to shops", "Shared by demand"]
  expect tab.texts(css(".run dd")) == ["20", "5", "17", "0", "18", "60"]
  widths = tab.bounding_boxes(css(".run .bar div")).map(box => box.width)
  expect widths.map(width => words.rounded(60.0 * width / widths.sum())) == [20, 5, 17, 18]
}

test "a figure stays through any other change to the plan" {
  tab = open_paper("/plan", with_figures([(1, 15)]))
  tab.type("Month", "August 2027")
  tab.click("Special issue")
  for (field, text) in [("Occasion", "Sioe"), ("Subscriptions", "22"), ("Reserved", "0")] {
    tab.type(field, text)
    tab.press("enter")
  }

  expect tab.is_visible("Dividing August 2027") and bundles(tab) == ["15", "15", "8"]
}

test "a shop that's removed loses its figure, and Undo brings back both" {
  var paper = small_paper()
  paper.set_by_hand(1, 15)
  tab = open_paper("/shops/1", paper)
  click_all(tab, ["Remove", "Remove shop", "Next issue"])
  expect bundles(tab) == ["27", "8"] and tab.count(css(".run .by-hand")) == 0
  tab.click("Undo")
  expect bundles(tab) == ["15", "12", "8"]
}

test "an issue that's added to the grid clears the figures just if it moves the plan on" {
  tab = open_paper("/", with_figures([(1, 15)]))
  (year, name, planned, first) = each(
    ("2026", "October", "February", "15"),
    ("2027", "February", "March", "10"),
    ("2027", "March", "April", "10"),
  )
  tab.click("Add an issue")
  tab.type("Year", year)
  tab.type("Month", name)
  click_all(tab, ["Add", "Next issue"])
  expect tab.is_visible("Dividing {planned} 2027") and bundles(tab)[0] == first
}

test "a recorded figure doesn't come back when its issue is removed" {
  tab = open_paper("/plan", with_figures([(1, 15)]))
  click_all(tab, [record, "Grid", "Feb 2027", "Remove", "Remove issue", "Next issue"])
  expect tab.is_visible("Dividing February 2027") and bundles(tab) == ["10", "17", "8"]
}

test "a figure stays with its month when the issue before is removed" {
  var paper = Paper { ..small_paper(), draft: edition(2027, 1) }
  paper.set_by_hand(1, 15)
  tab = open_paper("/", paper)
  click_all(tab, ["Jan 2027", "Remove", "Remove issue", "Next issue"])
  expect tab.is_visible("Dividing February 2027") and bundles(tab) == ["15", "12", "8"]
}
