import test_tabs { BrowserTab, css, open_tab, role }
import ../fixture { edition, small_paper, with_figures }
import ../helpers {
  becws, bundles, cei, choose_backup, click_all, marked, neuadd, open_paper, open_plan, record, row,
  set, toggle_stopped, verdict,
}
import ../rules/paper { Paper }
import ../words

with test_tabs

test "a shop gets the figure that's typed, until it's cleared, and each is one step of Undo" {
  tab = open_plan()
  set(tab, becws, "15")
  expect marked(tab) == ["By hand 15", "12", "8"]
  expect tab.texts(css(".run .by-hand dd")) == ["15"]
  expect [1, 2, 3].map(line => row(tab, line)[1]) == ["Guess 14", "20", "2"]
  set(tab, becws, "")
  expect marked(tab) == ["10", "17", "8"] and tab.count(css(".run .by-hand")) == 0
  tab.click("Undo")
  expect marked(tab) == ["By hand 15", "12", "8"] and tab.value(becws) == "15"
  tab.click("Undo")
  expect marked(tab) == ["10", "17", "8"] and tab.value(becws) == "" and tab.is_disabled("Undo")
}

test "the advice takes a figure as given, even one that the shop already had" {
  tab = open_plan()
  expect verdict(tab).starts_with("Yes, by about £2.47.") and tab.is_visible("Make it 70")
  set(tab, becws, "10")
  expect marked(tab) == ["By hand 10", "17", "8"]
  expect verdict(tab).starts_with("Yes, by about £1.21.")
  tab.click("Make it 65")
  expect marked(tab) == ["By hand 10", "22", "8"]
}

test "figures stay through a longer run, a reload and a backup" {
  set_time_limit(120s)
  tab = open_plan()
  set(tab, becws, "5")
  set(tab, neuadd, "12")
  expect bundles(tab) == ["5", "18", "12"]
  set(tab, "Print run", "70")
  expected: List<Text> = ["By hand 5", "28", "By hand 12"]
  expect marked(tab) == expected
  tab.reload()
  expect marked(tab) == expected
  click_all(tab, ["Settings", "Download a backup"])
  other = open_tab("/settings", browser: "laptop")
  choose_backup(other, tab.downloads()[0].body)
  click_all(other, ["Restore", "Next issue"])
  expect marked(other) == expected
}

test "a shop that's set to 0 has no label, and is still visited for its returns" {
  tab = open_plan()
  set(tab, cei, "0")
  expect marked(tab) == ["27", "By hand 0", "8"] and tab.is_visible("Make it 50")
  tab.click(record)
  expect tab.texts(css(".page .title")) == ["Y Becws", "Y Neuadd", "Tanysgrifiadau", "Wrth gefn"]
  tab.click("Round sheets")
  expect tab.texts(css("article h2")) == ["Mair", "Huw"]
  expect tab.texts(css("article tbody td"))[10..13]
    == ["Siop y Cei, Abergwylan", "0", "Ionawr 2027: 25 left, at £0.85"]
  tab.click("Grid")
  expect row(tab, 2)[1..5] == ["", "", "25", "?"]
}

test "a shop that stops loses its figure, and doesn't get it back" {
  tab = open_plan()
  set(tab, becws, "15")
  for expected in ["27, 8", "10, 17, 8"] {
    tab.visit("/shops/1")
    toggle_stopped(tab)
    tab.click("Next issue")
    expect marked(tab).join(", ") == expected
  }
}

// The run isn't divided, so there's nothing to record, and the table gives the reason.
fn is_refused(tab: BrowserTab, reason: Str) -> Bool {
  tab.texts(css(".problems p")) == [reason]
    and tab.has_text(role(:alert), reason)
    and bundles(tab).is_empty()
    and not tab.is_visible(record)
}

const broken_promise =
  "Y Neuadd, Bwlch Du is promised at least 8 copies, so its bundle can't be less. "
    + "Change your figure, or the promise."

test "a figure below a promise can't be used, and can be put right where it was typed" {
  tab = open_plan()
  set(tab, neuadd, each("0", "7"))
  expect is_refused(tab, broken_promise) and tab.is_focused(neuadd)
  set(tab, neuadd, "8")
  expect marked(tab) == ["10", "17", "By hand 8"] and tab.is_visible(record)
}

test "a figure waits for its promise to be lowered, and stops the plan if that's raised again" {
  tab = open_paper("/plan", with_figures([(3, 0)]))
  click_all(tab, ["See the shop", "Change"])
  set(tab, "Promised minimum", "0")
  tab.click("Next issue")
  expect marked(tab) == ["14", "21", "By hand 0"]
  click_all(tab, [css("a", text: "Y Neuadd Bwlch Du"), "Change"])
  set(tab, "Promised minimum", "8")
  tab.click("Next issue")
  expect is_refused(tab, broken_promise) and tab.value(neuadd) == "0"
}

test "a figure that the run can't cover is kept, and the run that would is offered" {
  tab = open_plan()
  set(tab, becws, "30")
  reason = "Subscriptions, reserved copies, promises and your figures need 63 copies, which is 3 more than this run."
  expect is_refused(tab, reason) and tab.value("Print run") == "60"
  tab.click("Make it 63")
  expect marked(tab) == ["By hand 30", "0", "8"]
  set(tab, becws, "9,999")
  expect tab.has_text(role(:alert), "The longest run is 9,999.")
}

test "with every bundle set by hand, the run has to fit, and no other is advised" {
  tab = open_paper("/plan", with_figures([(1, 10), (2, 10), (3, 10)]))
  reason = "Every bundle is set by hand, so no shop can take the 5 copies left over. Clear a figure, or shorten the run."
  expect is_refused(tab, reason) and tab.value("Print run") == "60"
  tab.click("Make it 55")
  expect verdict(tab) == "No. Every bundle is set by hand, so no shop could take another copy."
  expect tab.count(css(".gains")) == 0
  tab.click(record)
  expect tab.texts(css(".page .copies")) == ["10", "10", "10", "20", "5"]
}

test "two tabs show each other's figures" {
  tab = open_plan()
  other = open_tab("/plan")
  set(tab, becws, "5")
  set(other, neuadd, "12")
  for shown in [tab, other] { expect marked(shown) == ["By hand 5", "18", "By hand 12"] }
  expect tab.value(neuadd) == "12" and tab.is_disabled("Undo")
}

test "the bar has the copies that are set by hand, in place of those shops' promises" {
  tab = open_paper("/plan", with_figures([(1, 5), (3, 12)]))
  expect tab.texts(css(".run dt"))[2..5] == ["Set by hand", "Promised to shops", "Shared by demand"]
  expect tab.texts(css(".run dd")) == ["20", "5", "17", "0", "18", "60"]
  widths = tab.bounding_boxes(css(".run .bar div")).map(box => box.width)
  expect widths.map(width => words.rounded(60.0 * width / widths.sum())) == [20, 5, 17, 18]
}

test "a bundle that's set by hand isn't drawn as promised or shared, here or on its shop's screen" {
  tab = open_paper("/plan", with_figures([(3, 12)]))
  expect ["by-hand", "promised", "shared"].map(kind => tab.count(css("path.{kind}"))) == [1, 2, 2]
  expect tab.attribute(css("path.by-hand"), "d")?.bytes.count(byte => byte == 'M') == 12
  tab.visit("/shops/3")
  expect tab.is_visible("12 copies planned for February 2027")
  expect tab.has_text(css(".reason"), "That's set by hand.") and tab.count(css("path.shared")) == 0
}

test "a figure stays through any other change to the plan" {
  tab = open_paper("/plan", with_figures([(1, 15)]))
  tab.type("Month", "August 2027")
  tab.click("Special issue")
  set(tab, "Occasion", "Sioe")
  set(tab, "Subscriptions", "22")
  set(tab, "Reserved", "0")
  expect tab.is_visible("Dividing August 2027") and bundles(tab) == ["15", "15", "8"]
}

test "a shop that's removed loses its figure, and Undo brings back both" {
  var paper = small_paper()
  paper.set_by_hand(1, 15)
  tab = open_paper("/shops/1", paper)
  click_all(tab, ["Remove", "Remove shop", "Next issue"])
  expect bundles(tab) == ["27", "8"] and tab.count(css(".run .by-hand")) == 0
  tab.click("Undo")
  expect bundles(tab) == ["15", "12", "8"]
}

test "an issue that's added to the grid clears the figures just if it moves the plan on" {
  tab = open_paper("/", with_figures([(1, 15)]))
  (year, name, planned, first) = each(
    ("2026", "October", "February", "15"),
    ("2027", "February", "March", "10"),
    ("2027", "March", "April", "10"),
  )
  tab.click("Add an issue")
  tab.type("Year", year)
  tab.type("Month", name)
  click_all(tab, ["Add", "Next issue"])
  expect tab.is_visible("Dividing {planned} 2027") and bundles(tab)[0] == first
}

test "a recorded figure doesn't come back when its issue is removed" {
  tab = open_paper("/plan", with_figures([(1, 15)]))
  click_all(tab, [record, "Grid", "Feb 2027", "Remove", "Remove issue", "Next issue"])
  expect tab.is_visible("Dividing February 2027") and bundles(tab) == ["10", "17", "8"]
}

test "a figure stays with its month when the issue before is removed" {
  var paper = Paper { ..small_paper(), draft: edition(2027, 1) }
  paper.set_by_hand(1, 15)
  tab = open_paper("/", paper)
  click_all(tab, ["Jan 2027", "Remove", "Remove issue", "Next issue"])
  expect tab.is_visible("Dividing February 2027") and bundles(tab) == ["15", "12", "8"]
}
