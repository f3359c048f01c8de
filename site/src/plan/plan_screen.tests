// The chances and sales that these tests expect were worked out by a separate program.
import test_tabs { BrowserTab, css, role }
import ../fixture { edition, issue, month, small_paper }
import ../helpers { bundles, open_paper, row, set }
import ../rules/entry { Entry }
import ../rules/ledger { Shop }
import ../rules/paper { Paper }

with test_tabs

fn sum(tab: BrowserTab) -> List<Text> { tab.texts(css(".run dd")) }

// The rows that are marked as a guess, counting from 1.
fn guesses(tab: BrowserTab) -> List<Int> {
  lines = List.filled_by(bundles(tab).size, i => i + 1)
  lines.filter(line => row(tab, line)[1].starts_with("Guess"))
}

test "the run is divided, and adds up" {
  tab = open_paper("/plan")
  expect tab.is_visible("Dividing February 2027")
  expect sum(tab) == ["20", "5", "8", "27", "60"]
  expect row(tab, 1) == ["Y Becws Trefelin", "Guess 14", "–", "10", "", "0", "", "80%"]
  expect row(tab, 2) == ["Siop y Cei Abergwylan", "20", "–", "17", "", "−8", "", "76%"]
  expect row(tab, 3) == ["Y Neuadd Bwlch Du", "2", "8", "8", "", "0", "", "under 1%"]
  expect tab.texts(css(".expected"))
    == ["Of 35 copies in the shops, about 28 should sell. Each change is from January 2027."]
}

fn bars_in(tab: BrowserTab, line: Int, kind: Str) -> Int {
  path = tab.attribute(css("tbody tr:nth-of-type({line}) path.{kind}"), "d") else ""
  path.bytes.count(byte => byte == 'M')
}

test "a strip has a bar for each copy in the bundle" {
  tab = open_paper("/plan")
  expect [1, 2, 3].map(line => bars_in(tab, line, "shared")) == [10, 17, 0]
  expect [1, 2, 3].map(line => bars_in(tab, line, "promised")) == [0, 0, 8]
}

test "the bundles follow the run, the subscriptions and the reserved copies" {
  tab = open_paper("/plan")
  set(tab, "Print run", "80")
  expect bundles(tab) == ["20", "27", "8"]
  set(tab, "Subscriptions", "27")
  set(tab, "Reserved", "8")
  tab.reload()
  expect bundles(tab) == ["15", "22", "8"] and sum(tab) == ["27", "8", "8", "37", "80"]
}

test "a run that would break a promise isn't divided" {
  tab = open_paper("/plan")
  set(tab, "Print run", "30")
  expect tab.has_text(role(:alert), "need 33 copies, which is 3 more than this run.")
  expect bundles(tab).is_empty()
  tab.click("Make it 33")
  expect bundles(tab) == ["0", "0", "8"]
}

test "a special issue raises every shop's demand" {
  tab = open_paper("/plan")
  tab.click("Special issue")
  expect [1, 2, 3].map(line => row(tab, line)[1]) == ["Guess 17", "26", "3"]
}

test "a summer issue moves copies to the shop with visitors" {
  tab = open_paper("/plan")
  tab.type("Month", "August 2027")
  expect tab.is_visible("Dividing August 2027")
  expect bundles(tab) == ["8", "19", "8"] and row(tab, 2)[1] == "32"
}

test "a special issue's lift reaches the chances that its bundles are shared by" {
  tab = open_paper("/plan", Paper { ..small_paper(), run: 200 })
  expect tab.has_text(css(".expected"), "about 36 should sell")
  tab.click("Special issue")
  expect tab.has_text(css(".expected"), "about 46 should sell")  // That's 26% more.
}

test "a plan that has moved on to summer is divided and advised on as a summer issue" {
  chosen = Paper { ..small_paper(), summer: [2] }
  advice = open_paper("/plan", chosen).texts(css(".gains .gain"))
  tab = open_paper("/plan", Paper { ..chosen, draft: edition(2027, 1) })
  expect tab.is_visible("Dividing February 2027") and bundles(tab) == ["8", "19", "8"]
  expect advice.size == 9 and tab.texts(css(".gains .gain")) == advice
}

test "an old issue that's typed in afterwards isn't taken for the latest" {
  var paper = small_paper()
  paper.ledger.add_issue(issue(edition(2026, 10), [(1, none), (1, none), (1, none)]))
  tab = open_paper("/plan", paper)
  expect [1, 2, 3].map(line => row(tab, line)[5]) == ["0", "−8", "0"]
  tab.click("Labels")
  expect tab.is_visible("Labels for January 2027")
}

test "a shop's demand is a guess until a bundle is collected, and not if it only missed an issue" {
  var paper = small_paper()
  id = paper.ledger.add_shop(Shop { name: "Siop Newydd" })
  paper.ledger.set_entry(id, month(2027, 1), Entry { delivered: 5 })
  paper.ledger.set_entry(3, month(2027, 1), none)
  expect guesses(open_paper("/plan", paper)) == [1, 4]
}

test "a new shop's demand is marked as a guess" {
  var paper = small_paper()
  paper.ledger.add_shop(Shop { name: "Siop Newydd" })
  tab = open_paper("/plan", paper)
  expect guesses(tab) == [1, 4] and row(tab, 4)[1] == "Guess 10"
}

test "a shop that has only sold out is a guess, until one copy comes back" {
  var paper = small_paper()
  expect guesses(open_paper("/plan", paper)) == [1]
  paper.ledger.set_entry(1, month(2026, 11), Entry { delivered: 10, returned: 1 })
  expect guesses(open_paper("/plan", paper)).is_empty()
}

test "the plan says which returns it's still waiting for" {
  expect open_paper("/plan").texts(css(".caveat"))
    == ["This doesn't count 1 bundle of January 2027 whose returns haven't been collected."]
}

test "with no counts, the shops share alike, and the plan says that it's guessing" {
  var paper = Paper { ..Paper.blank("Y Gloch", month(2027, 4)), run: 30 }
  for name in ["Y Post", "Y Becws", "Y Garej"] { paper.ledger.add_shop(Shop { name }) }
  tab = open_paper("/plan", paper)
  expect bundles(tab) == ["10", "10", "10"] and tab.has_text(css(".caveat"), "only a guess")
}

test "with no shops, there's nothing to divide" {
  tab = open_paper("/plan", Paper.blank("Y Gloch", month(2027, 4)))
  expect tab.texts(role(:alert)) == ["There are no shops to deliver to. Add some"]
}

test "the run's bar is to scale" {
  widths = open_paper("/plan").bounding_boxes(css(".run .bar div")).map(box => box.width)
  expect widths.map(width => words.rounded(60.0 * width / widths.sum())) == [20, 5, 8, 27]
}

test "a strip goes on after the bundle with the copies that weren't given" {
  tab = open_paper("/plan")
  expect tab.attribute(css("tbody tr:nth-of-type(1) path.withheld"), "d")
      ?.starts_with("M10 100v-72h")
    == true
}

test "a new shop that sells out of a few isn't thought smaller than average, until copies come back" {
  var paper = Paper.blank("Y Gloch", month(2027, 2))
  for name in ["Y Post", "Y Garej", "Y Caffi"] { paper.ledger.add_shop(Shop { name }) }
  for name in 2..=12 {
    paper.ledger.add_issue(issue(edition(2026, name), [(20, 5)]))
  }

  paper.ledger.add_issue(issue(edition(2027, 1), [(20, 5), (3, 0)]))
  tab = open_paper("/plan", paper)
  expect [1, 2, 3].map(line => row(tab, line)[1]) == ["15", "Guess 15", "Guess 15"]
  paper.ledger.add_issue(issue(edition(2027, 2), [(20, 5), (15, 12)]))
  later = open_paper("/plan", paper)
  expect later.is_visible("Dividing March 2027") and row(later, 2)[1] == "3"
}
