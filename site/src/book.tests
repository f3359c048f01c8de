import json
import test_tabs { BrowserTab, css, role }
import ./fixture { month, paid, promise, small_paper }
import ./helpers {
  add_payments, amount_field, becws, bundles, click_all, named, open_paper, record, set, set_price,
  type_payment,
}
import ./rules/ledger { Shop }

with test_tabs

const out_of_date = "Another tab has changed the paper, so that wasn't done. Try it again."

fn saved_in(tab: BrowserTab) -> Paper? { json.try_decode<Paper>(try tab.stored(:unsent, "paper")) }

// Another tab promises Y Becws 20 copies while this one is frozen, and so doesn't hear of it.
fn miss_a_save(tab: BrowserTab, take shown: Paper = small_paper()) -> Paper {
  var theirs = shown
  promise(edit theirs.ledger, 1, 20)
  tab.store(:unsent, "paper", json.encode(theirs), is_heard: false)
  theirs
}

test "Undo in a tab that was frozen doesn't erase what another has saved" {
  tab = open_paper("/plan")
  tab.click("Make it 70")
  theirs = miss_a_save(tab)
  tab.click("Undo")
  expect saved_in(tab) == theirs and tab.is_disabled("Undo")
}

test "a tab that was frozen doesn't record bundles that break a newer promise" {
  tab = open_paper("/plan")
  _ = miss_a_save(tab)
  tab.click(record)
  expect bundles(tab) == ["20", "7", "8"]
  tab.click(record)
  expect tab.texts(css(".page .copies")) == ["20", "8", "7", "20", "5"]
}

// Each way that the screens change the paper.
table Edit       | address: Str {
  fill_square    | "/"
  add_issue      | "/"
  change_issue   | "/"
  remove_issue   | "/"
  set_run        | "/plan"
  set_edition    | "/plan"
  set_by_hand    | "/plan"
  record         | "/plan"
  add_shop       | "/shops"
  change_shop    | "/shops/2"
  respell        | "/shops/3"
  remove_shop    | "/shops/2"
  rename         | "/settings"
  set_price      | "/settings"
  set_summer     | "/settings"
  start_afresh   | "/settings"
  price_issue    | "/"
  add_payment    | "/accounts"
  change_payment | "/accounts?show=payments"
  remove_payment | "/accounts?show=payments"
  undo           | "/plan"
  redo           | "/plan"
}

fn paper_for(change: Edit) -> Paper {
  var opening = small_paper()
  if change is :change_payment | :remove_payment { opening.ledger.add_payment(paid(1, 10)) }
  opening
}

// Opens the edit's screen, with a step to undo and one to redo if it needs them.
fn open_for(change: Edit) -> BrowserTab {
  tab = open_paper(change.address, paper_for(change))
  if change is :undo | :redo { tab.click("Make it 70") }
  if change == :redo { tab.click("Undo") }
  tab
}

fn make(tab: BrowserTab, change: Edit) {
  match change {
    :fill_square => {
      tab.double_click(css("td", text: "?"))
      set(tab, "Jan 2027 back", "3")
    }
    :add_issue => click_all(tab, ["Add an issue", "Add"])
    :change_issue => click_all(tab, ["Jan 2027", "Special issue", "Save"])
    :remove_issue => click_all(tab, ["Jan 2027", "Remove", "Remove issue"])
    :set_run => set(tab, "Print run", "61")
    :set_edition => tab.click("Special issue")
    :set_by_hand => set(tab, becws, "25")
    :record => tab.click(record)
    :add_shop => {
      tab.click("Add shops")
      set(tab, "Name", "Y Post")
    }
    :change_shop => click_all(tab, ["Change", "Gets summer visitors", "Save"])
    :respell => {
      tab.click("Change")
      set(tab, "Volunteer", "MAIR")
    }
    :remove_shop => click_all(tab, ["Remove", "Remove shop"])
    :rename => set(tab, "Name", "Y Llais")
    :set_price => set(tab, named("cost"), "0.4")
    :set_summer => tab.click("June")
    :start_afresh => click_all(tab, ["Start a new paper", "Start"])
    :price_issue => set_price(tab, "Jan 2027", "0.85")
    :add_payment => {
      tab.click(add_payments)
      type_payment(tab, "Y Becws", "5")
      tab.press("enter")
    }
    :change_payment => {
      tab.click(css("tbody button"))
      set(tab, amount_field, "11")
    }
    :remove_payment => click_all(tab, [css("tbody button"), "Remove", "Remove payment"])
    :undo => tab.click("Undo")
    :redo => tab.click("Redo")
  }
}

test "a tab only ever changes the paper that it's showing, and says so if that was out of date" {
  set_time_limit(120s)
  change = each(Edit.all)
  tab = open_for(change)
  theirs = miss_a_save(tab, paper_for(change))
  make(tab, change)
  expect saved_in(tab) == theirs
  expect tab.is_visible(out_of_date)

  // It stays where it was, and doesn't say that it has succeeded.
  expect tab.address() == change.address
  expect tab.count(css(".success, [data-kind=success]")) == 0
}

test "a yes to removing one shop doesn't remove another that has since taken its id" {
  tab = open_paper("/shops/1")
  tab.click("Remove")
  var restored = Paper.blank("Y Llais", month(2027, 6))
  restored.ledger.add_shop(Shop { name: "Y Post" })
  tab.store(:unsent, "paper", json.encode(restored))
  expect tab.is_visible("Remove Y Becws, Trefelin?")
  tab.click("Remove shop")
  expect saved_in(tab) == restored
}

test "a yes only counts for the paper that the question was about" {
  (address, steps, accept) = each(
    ("/", ["Jan 2027", "Remove"][..], "Remove issue"),
    ("/shops/2", ["Remove"][..], "Remove shop"),
    ("/settings", ["Start a new paper"][..], "Start"),
    ("/settings", ["Load the example"][..], "Load"),
  )
  tab = open_paper(address)
  click_all(tab, steps)
  theirs = Paper { ..small_paper(), name: "Y Llais" }
  tab.store(:unsent, "paper", json.encode(theirs))
  tab.click(accept)
  expect saved_in(tab) == theirs and tab.is_visible(out_of_date)
}

test "a form closes for good if what it's about goes from the paper, and otherwise stays" {
  set_time_limit(120s)
  (address, opener) = each(("/", "Dec 2026"), ("/shops/2", "Change"))
  var theirs = small_paper()
  (id, gone) = each((2, month(2026, 12)), (3, month(2027, 1)))
  theirs.ledger.remove_shop(id)
  theirs.ledger.remove_issue(gone)
  tab = open_paper(address)
  tab.click(opener)
  if each(false, true) { tab.hide() }
  for paper in [theirs, small_paper()] { tab.store(:unsent, "paper", json.encode(paper)) }
  expect tab.count(role(:dialog)) == if id == 2 { 0 } else { 1 }
}

test "changes that the browser won't store aren't lost without warning" {
  tab = open_paper("/")
  tab.set_storage_full(true)
  make(tab, :fill_square)
  tab.click("Dismiss")
  make(tab, :add_issue)
  expect tab.has_text(css("main"), "haven't been saved")
  tab.reload()
  expect tab.browser_messages() == ["Leave site?"]
}

test "whatever hasn't been stored is flagged, and can be downloaded, until a save works" {
  set_time_limit(120s)
  change = each(Edit.all)
  tab = open_for(change)
  stored = saved_in(tab)
  tab.set_storage_full(true)
  make(tab, change)
  if change is :add_shop | :add_payment { tab.click("Close") }
  tab.click(css(".notice button", text: "Download a backup"))
  backup = json.try_decode<Paper>(tab.downloads()[0].text())
  expect backup is not none and backup != stored and saved_in(tab) == stored

  tab.set_storage_full(false)
  tab.click(if change == :undo { "Redo" } else { "Undo" })
  expect not tab.has_text(css("main"), "haven't been saved")
  tab.reload()
  expect tab.browser_messages().is_empty()
}
