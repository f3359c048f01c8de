import test_tabs { css }
import ../fixture { edition, issue, month, open_paper, small_paper }
import ../rules/ledger { Shop }

with test_tabs

test "each volunteer's sheet has what to leave, and the returns that are still to collect" {
  tab = open_paper("/plan")
  tab.click("Record and make labels")
  tab.click("Round sheets")
  expect tab.texts(css("article h2")) == ["Mair", "Huw"]
  expect tab.texts(css("article tbody td")) == [
    "Y Becws, Trefelin", "10", "",
    "Y Neuadd, Bwlch Du", "8", "",
    "Siop y Cei, Abergwylan", "17", "Ionawr 2027",
  ]
  expect tab.texts(css("article tfoot .leave")) == ["18", "17"]
}

test "a shop with no bundle is still visited for its returns, for three months" {
  var paper = small_paper()
  paper.ledger.add_issue(issue(edition(2027, 4), [(9, 1)]))
  paper.ledger.add_issue(issue(edition(2027, 5), [(7, none)]))
  tab = open_paper("/labels?show=rounds&month=2027-04", paper)
  expect tab.texts(css("article tbody td"))
    == ["Y Becws, Trefelin", "9", "", "Siop y Cei, Abergwylan", "0", "Ionawr 2027"]
  tab.type("Issue", "May 2027")
  expect tab.texts(css("article tbody td")) == ["Y Becws, Trefelin", "7", ""]
}

test "a shop that has stopped is still visited for its last returns" {
  var paper = small_paper()
  paper.ledger.change_shop(2, copy paper.ledger.shops[2], Shop {
    ..paper.ledger.shops[2],
    is_open: false,
  })

  tab = open_paper("/plan", paper)
  tab.click("Record and make labels")
  tab.click("Round sheets")
  expect tab.texts(css("article h2")) == ["Mair", "Huw"]
  expect tab.texts(css("article tbody td"))[6..] == ["Siop y Cei, Abergwylan", "0", "Ionawr 2027"]
}

test "each month that's still to collect has a box of its own" {
  var paper = small_paper()
  for name in [2, 3] {
    paper.ledger.add_issue(issue(edition(2027, name), [(9, 0), (20, none)]))
  }

  tab = open_paper("/labels?show=rounds", paper)
  expect tab.texts(css("article .box")) == ["Ionawr 2027", "Chwefror 2027"]
}
