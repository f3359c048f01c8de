import test_tabs { css, open_tab }
import ../fixture { edition, issue, month, small_paper }
import ../helpers { open_paper, open_recorded, record }
import ../rules/entry { Entry }
import ../rules/ledger { Shop }
import ../rules/paper { Paper }

with test_tabs

test "a shop that gets no copies gets no label" {
  tab = open_recorded(Paper { ..small_paper(), run: 33 })
  expect tab.texts(css(".page .title")) == ["Y Neuadd", "Tanysgrifiadau", "Wrth gefn"]
}

test "a bundle of one copy has its label" {
  var paper = small_paper()
  var february = edition(2027, 2)
  (february.subscriptions, february.reserved) = (1, 0)
  paper.ledger.add_issue(issue(february, [(1, none), (2, none), (1, none)]))
  tab = open_paper("/labels", paper)
  expect tab.texts(css(".page .title")) == ["Y Becws", "Y Neuadd", "Siop y Cei", "Tanysgrifiadau"]
  expect tab.texts(css(".page .copies")) == ["1", "1", "2", "1"]
  expect tab.texts(css(".page .unit"))[1..3] == ["copi / copy", "copi / copies"]
  expect tab.count(css(".page .unsold")) == 3
  expect tab.texts(css(".packing")) == ["5 copies in all, with 3 bundles for shops."]
}

test "a shop that's only visited for its returns takes no place among the labels" {
  var paper = small_paper()
  paper.ledger.set_entry(1, month(2026, 12), Entry { delivered: 12 })
  paper.ledger.set_entry(1, month(2027, 1), none)
  tab = open_paper("/labels", paper)
  expect tab.texts(css(".page .place"))[..2] == ["Mair 1/1", "Huw 1/1"]
}

test "an earlier issue's labels can be printed again" {
  tab = open_paper("/labels")
  tab.type("Issue", "December 2026")
  expect tab.texts(css(".page .copies")) == ["12", "8", "30", "20", "5"]
}

test "labels that are printed again have their own issue's month and subscriptions" {
  var paper = small_paper()
  var february = edition(2027, 2)
  (february.subscriptions, february.reserved) = (99, 9)
  paper.ledger.add_issue(issue(february, [(4, none)]))
  tab = open_paper("/labels?month=2026-12", paper)
  expect tab.texts(css(".page .copies")) == ["12", "8", "30", "20", "5"]
  expect tab.texts(css(".masthead")) == List.filled(5, "Y Gloch · Rhagfyr 2026")
}

test "a shop with no volunteer, or one that has since stopped, keeps its label" {
  var paper = small_paper()
  paper.ledger.change_shop(1, copy paper.ledger.shops[1], Shop { name: "Y Becws" })
  paper.ledger.change_shop(3, copy paper.ledger.shops[3], Shop {
    name: "Y Neuadd",
    volunteer: "Huw",
    is_open: false,
  })

  tab = open_paper("/labels", paper)
  expect tab.texts(css(".page .copies")) == ["10", "25", "8", "20", "5"]
  expect tab.texts(css(".page .place"))[..3] == ["1/1", "Huw 1/2", "Huw 2/2"]
  tab.click("Round sheets")
  expect tab.texts(css("article h2")) == ["No volunteer yet", "Huw"]
}

test "a paper with no issues has no labels" {
  tab = open_paper("/labels", Paper.blank("Y Gloch", month(2027, 4)))
  expect tab.is_visible("No issue has been recorded yet.")
}

test "a printout has just the labels, at their size" {
  tab = open_paper("/labels")
  tab.set_printing(true)
  expect not tab.is_visible("Print") and not tab.is_visible("Undo")
  label = tab.bounding_boxes(css(".page li"))[0]
  pixels_per_mm = 96.0 / 25.4
  expect (label.width / pixels_per_mm).is_near(99.1, 0.1)
    and (label.height / pixels_per_mm).is_near(38.1, 0.1)
  expect (label.y / pixels_per_mm).is_near(15.1, 0.1)
    and (label.x / pixels_per_mm).is_near(4.65, 0.1)
}

test "labels come fourteen to a sheet, and each has its village" {
  tab = open_tab("/labels")
  expect [1, 2, 3].map(sheet => tab.count(css(".page:nth-child({sheet}) li"))) == [14, 14, 4]
  expect tab.texts(css(".page .detail"))[1..3] == ["Abergwylan", "Porth Eithin"]
}

test "the labels on all the sheets add up to the example's run" {
  tab = open_tab("/plan")
  tab.click(record)
  expect tab.texts(css(".page .copies")).filter_map(count => count.to_int()).sum() == 800
}

test "a volunteer's full name doesn't push the bundle's number off its label" {
  var paper = small_paper()
  bakery = copy paper.ledger.shops[1]
  paper.ledger.change_shop(1, bakery, Shop { ..bakery, volunteer: "Gwenllian Haf Roberts" })
  expect not open_paper("/labels", paper).overflows_horizontally(css(".page .place"))
}

test "however long the names are, a printed label shows its month, its number and its count" {
  name = "Llanfair Pwllgwyngyll ".repeat(each(1, 3, 12))
  var paper = Paper { ..small_paper(), name }
  shop = Shop { name, village: name, volunteer: name }
  paper.ledger.change_shop(1, copy paper.ledger.shops[1], shop)
  paper.ledger.add_issue(issue(edition(2027, 7), [(9_888, none)]))
  tab = open_paper("/labels", paper)
  tab.set_printing(true)
  for part in [".masthead", ".place", ".copies"] {
    expect not tab.overflows_horizontally(css(".page {part}"))
  }

  label = tab.bounding_boxes(css(".page li"))[0]
  count = tab.bounding_boxes(css(".page .copies"))[0]
  expect count.y + count.height <= label.y + label.height
}
