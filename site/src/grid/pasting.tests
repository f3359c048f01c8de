import test_tabs { BrowserTab, css }
import ../fixture { open_paper, row }

with test_tabs

fn paste_on_name(tab: BrowserTab, line: Int, text: Str) {
  tab.click(css("tbody tr:nth-of-type({line}) .shop small"))
  tab.paste(css("[role=grid]"), text)
}

fn january_returns(tab: BrowserTab) -> List<Text> { [1, 2, 3].map(line => row(tab, line)[2]) }

test "rows that are pasted in another order change nothing, and the page gives both names" {
  tab = open_paper("/")
  paste_on_name(tab, 1, "Siop y Cei\t25\t3\nY Becws\t10\t0")
  expect january_returns(tab) == ["0+5", "?", "6"] and tab.is_disabled("Undo")
  expect tab.texts(css(".news"))
    == ["Nothing was changed. “Siop y Cei” was pasted on the row of Y Becws, Trefelin."]
  paste_on_name(tab, 1, " y becws\t10\t1\nSiop y Cei, Abergwylan\t25\t3")
  expect january_returns(tab) == ["1", "3", "6"]
  expect not tab.has_text(css(".news"), "Nothing was changed")
}
