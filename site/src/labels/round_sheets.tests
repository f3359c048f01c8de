import test_tabs { css }
import ../fixture { edition, issue, month, paid, priced_paper, small_paper, stop_shop }
import ../helpers { open_paper, open_recorded }
import ../rules/entry { Entry }
import ../rules/paper { Paper }

with test_tabs

test "each volunteer's sheet has what to leave, and the returns that are still to collect" {
  tab = open_recorded()
  tab.click("Round sheets")
  expect tab.texts(css("article h2")) == ["Mair", "Huw"]
  expect tab.texts(css("article tbody td")) == [
    "Y Becws, Trefelin", "10", "", "£0.00", "£",
    "Y Neuadd, Bwlch Du", "8", "", "£0.00", "£",
    "Siop y Cei, Abergwylan", "17", "Ionawr 2027", "£0.00", "£",
  ]
  expect tab.texts(css("article tfoot .leave")) == ["18", "17"]
}

test "a shop with no bundle is still visited for its returns, for three months" {
  var paper = small_paper()
  paper.ledger.add_issue(issue(edition(2027, 4), [(9, 1)]))
  paper.ledger.add_issue(issue(edition(2027, 5), [(7, none)]))
  tab = open_paper("/labels?show=rounds&month=2027-04", paper)
  expect tab.texts(css("article tbody td"))
    == ["Y Becws, Trefelin", "9", "", "Siop y Cei, Abergwylan", "0", "Ionawr 2027"]
  tab.type("Issue", "May 2027")
  expect tab.texts(css("article tbody td")) == ["Y Becws, Trefelin", "7", "", "£0.00", "£"]
}

test "a shop that has stopped is still visited for its last returns" {
  var paper = small_paper()
  stop_shop(edit paper.ledger, 2)
  tab = open_recorded(paper)
  tab.click("Round sheets")
  expect tab.texts(css("article h2")) == ["Mair", "Huw"]
  expect tab.texts(css("article tbody td"))[10..]
    == ["Siop y Cei, Abergwylan", "0", "Ionawr 2027", "£0.00", "£"]
}

test "each month that's still to collect has a box of its own" {
  var paper = small_paper()
  for name in [2, 3] {
    paper.ledger.add_issue(issue(edition(2027, name), [(9, 0), (20, none)]))
  }

  tab = open_paper("/labels?show=rounds", paper)
  expect tab.texts(css("article .box")) == ["Ionawr 2027", "Chwefror 2027"]
}

test "each price has the copies that were left at that shop in that month" {
  var paper = priced_paper()
  february = Edition { ..edition(2027, 2), price: 0.90 }
  paper.ledger.add_issue(issue(february, [(9, none), (20, none)]))
  paper.ledger.add_issue(issue(edition(2027, 3), [(7, none), (6, none)]))
  expect open_paper("/labels?show=rounds", paper).texts(css("article .box")) == [
    "Chwefror 2027: 9 left, at £0.90",
    "Ionawr 2027: 25 left, at £0.85",
    "Chwefror 2027: 20 left, at £0.90",
  ]
}

// Y Becws has stopped, and Y Neuadd has paid £10.
fn with_debt_and_credit(is_bakery_paid_up: Bool = false) -> Paper {
  var paper = priced_paper()
  stop_shop(edit paper.ledger, 1)
  if is_bakery_paid_up { paper.ledger.add_payment(paid(1, each(30.90, 31.00))) }
  paper.ledger.add_payment(paid(3, 10))
  paper
}

test "the latest sheets have each debt or credit, and a stopped shop that owes" {
  tab = open_recorded(with_debt_and_credit())
  tab.click("Round sheets")
  expect tab.texts(css("article h2")) == ["Mair", "Huw"]
  expect tab.texts(css("article tbody td")) == [
    "Y Becws, Trefelin", "0", "", "£30.90", "£",
    "Y Neuadd, Bwlch Du", "8", "", "£3.10 in credit", "£",
    "Siop y Cei, Abergwylan", "27", "Ionawr 2027: 25 left, at £0.85", "£47.20", "£",
  ]
  expect tab.texts(css("tfoot .owed")) == ["£30.90", "£47.20"]
  tab.click("Accounts")
  tab.click("Statements")
  expect tab.texts(css("article h3")) == ["Y Becws, Trefelin", "Siop y Cei, Abergwylan"]
}

test "a debt changes no label, nor their order" {
  tab = open_recorded(with_debt_and_credit(is_bakery_paid_up: each(false, true)))
  expect tab.texts(css(".page .title")) == ["Siop y Cei", "Y Neuadd", "Tanysgrifiadau", "Wrth gefn"]
  expect tab.texts(css(".page .copies")) == ["27", "8", "20", "5"]
  expect tab.texts(css(".page .place"))[..2] == ["Huw 1/1", "Mair 1/1"]
}

test "a shop with no bundle that doesn't owe isn't visited" {
  tab = open_recorded(with_debt_and_credit(is_bakery_paid_up: true))
  tab.click("Round sheets")
  expect tab.texts(css("article tbody td:first-child"))
    == ["Siop y Cei, Abergwylan", "Y Neuadd, Bwlch Du"]
}

test "an earlier issue's sheets show no money, and no shop that only owes" {
  var paper = priced_paper()
  for name in [2, 3] {
    paper.ledger.add_issue(issue(edition(2027, name), [(9, none)]))
  }

  tab = open_paper("/labels?show=rounds&month=2027-02", paper)
  expect tab.texts(css("article tbody td"))
    == ["Y Becws, Trefelin", "9", "", "Siop y Cei, Abergwylan", "0", "Ionawr 2027"]
  tab.type("Issue", "January 2027")
  expect not tab.has_text(css("main"), "£")
}

test "a month with no price has no count beside it, and a shop that only owes has 0 to leave" {
  var paper = priced_paper()
  for (name, delivered) in [(2, 20), (3, 6)] {
    paper.ledger.add_issue(issue(edition(2027, name), []))
    paper.ledger.set_entry(2, month(2027, name), Entry { delivered })
  }

  tab = open_paper("/labels?show=rounds", paper)
  expect tab.texts(css("article tbody td:first-child"))
    == ["Y Becws, Trefelin", "Y Neuadd, Bwlch Du", "Siop y Cei, Abergwylan"]
  expect tab.texts(css("article tbody .leave")) == ["0", "0", "6"]
  expect tab.texts(css("article tbody .owed")) == ["£30.90", "£6.90", "£47.20"]
  expect tab.texts(css("article .box")) == ["Ionawr 2027: 25 left, at £0.85", "Chwefror 2027"]
}
