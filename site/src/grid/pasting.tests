import test_tabs { BrowserTab, css }
import ../helpers { cell, choose_volunteer, enter, january, open_paper, press_all, row }

with test_tabs

fn paste_on_name(tab: BrowserTab, line: Int, text: Str) {
  tab.click(css("tbody tr:nth-of-type({line}) .shop small"))
  tab.paste(css("[role=grid]"), text)
}

fn january_returns(tab: BrowserTab) -> List<Text> { [1, 2, 3].map(line => row(tab, line)[2]) }

test "rows that are pasted in another order change nothing, and the page gives both names" {
  tab = open_paper("/")
  paste_on_name(tab, 1, "Siop y Cei\t25\t3\nY Becws\t10\t0")
  expect january_returns(tab) == ["0+5", "?", "6"] and tab.is_disabled("Undo")
  expect tab.texts(css(".news"))
    == ["Nothing was changed. “Siop y Cei” was pasted on the row of Y Becws, Trefelin."]
  paste_on_name(tab, 1, " y becws\t10\t1\nSiop y Cei, Abergwylan\t25\t3")
  expect january_returns(tab) == ["1", "3", "6"]
  expect not tab.has_text(css(".news"), "Nothing was changed")
}

const shops = ["Y Becws", "Siop y Cei", "Y Neuadd"]

// Each pasted row gives its shop 20 more than its number. Mair's round is shops 0 and 2.
test "a pasted row only goes to the shop that it names, wherever it starts and whichever rows show" {
  set_time_limit(120s)
  (is_filtered, line) = each((false, 1), (false, 2), (true, 1))
  pasted = each([0, 1], [0, 2], [1, 2], [2, 0])
  tab = open_paper("/")
  if is_filtered { choose_volunteer(tab, "Mair") }
  paste_on_name(tab, line, pasted.map(shop => "{shops[shop]}\t{20 + shop}\r\n").join(""))
  tab.reload()
  var expected = ["10", "25", "8"].map(left => Text(left))
  if pasted == if is_filtered { [0, 2] } else { [line - 1, line] } {
    for shop in pasted { expected[shop] = "{20 + shop}" }
  }

  expect [1, 2, 3].map(shown => row(tab, shown)[1]) == expected
}

test "a block that was selected from its counts back to the names is checked too" {
  tab = open_paper("/")
  tab.click(cell(3, 2))
  press_all(tab, "shift+up shift+left shift+left")
  tab.paste(css("[role=grid]"), "Siop y Cei\t25\t3\n\t33\t9\n")
  expect tab.texts(css(".news"))
    == ["Nothing was changed. A line with no name was pasted on the row of Y Neuadd, Bwlch Du."]
  tab.paste(css("[role=grid]"), "\t25\t3\n\t8\t1\n")
  expect january_returns(tab)[1..] == ["3", "1"]
}

test "a refused paste is reported until something else is done" {
  tab = open_paper("/")
  for returned in ["1", "2"] {
    paste_on_name(tab, 1, "Y Post\t10\t1")
    expect tab.has_text(css(".news"), "“Y Post”")
    enter(tab, 1, 2, returned)
    expect not tab.has_text(css(".news"), "“Y Post”")
  }
}

fn misnamed_in(names: [Str]) -> Size? {
  posts = ["Rhydygro", "Tŷ Croes", ""].map(village => Shop { name: "Y Post", village })
  first_misnamed(names.map(name => List.filled(1, Text(name))), posts)
}

test "a name may have its own village, and no other" {
  expect misnamed_in(["Y POST", "\u{a0}y post, TŶ CROES ", "Y Post"]) is none
  expect misnamed_in(["Y Post", "Y Post, Rhydygro", "Y Pos"]) == 1
  expect misnamed_in(["Y Post", "", "Y Post, Rhydygro"]) == 2
  expect misnamed_in(["10"]) == 0
}

test "a block is pasted from a spreadsheet as one step, and its blanks stay uncollected" {
  tab = open_paper("/")
  tab.click(cell(1, 1))
  tab.paste(css("[role=grid]"), "14\t\n30\t2\n")
  expect january(tab, 1) == ["14", "?"] and january(tab, 2) == ["30", "2"]
  tab.press("ctrl+z")
  expect january(tab, 1) == ["10", "0+5"] and january(tab, 2) == ["25", "?"]
  tab.click("Redo")
  expect january(tab, 1) == ["14", "?"] and tab.is_disabled("Redo")
}

test "a paste with one bad row changes nothing" {
  tab = open_paper("/")
  tab.click(cell(1, 1))
  tab.paste(css("[role=grid]"), "14\t1\n3\t4\n")
  expect tab.has_text(css(".news"), "Nothing was changed. In Siop y Cei")
  expect january(tab, 1) == ["10", "0+5"]
}
