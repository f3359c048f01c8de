import test_tabs { css, open_tab, role }
import ./fixture { priced_paper }
import ./helpers {
  add_payments, becws, bundles, click_all, enter, named, open_paper, price_field, record, row, set,
  type_payment,
}

with test_tabs

test "a count that hasn't been entered yet isn't lost to the Back button" {
  tab = open_paper("/shops")
  tab.click("Grid")
  tab.click(css("td", text: "?"))
  tab.press("5")
  tab.back()
  expect tab.address() == "/"
  tab.press("enter")
  expect row(tab, 2)[1..3] == ["25", "5"]
}

test "the browser asks before a reload just while something that was typed isn't saved" {
  set_time_limit(120s)
  (address, opener, field, text) = each(
    ("/", "?", "Jan 2027 back", "5"),
    ("/", "Jan 2027", "Year", "2025"),
    ("/", "Jan 2027", "Subscriptions", "5"),
    ("/", "Add an issue", "Reserved", "7"),
    ("/shops", "Add shops", "Name", "Y Post"),
    ("/shops/1", "Change", "Volunteer", "Nia"),
    ("/shops/1", "Change", "Promised minimum", "5"),
    ("/plan", "", "Print run", "70"),
    ("/plan", "", "Subscriptions", "5"),
    ("/plan", "", becws, "15"),
    ("/settings", "", "Name", "Y Llais"),
    ("/settings", "", "[name=cost]", "0.4"),
  )
  tab = open_paper(address)
  if opener == "?" {
    tab.double_click(css("td", text: "?"))
  } else if not opener.is_empty() {
    tab.click(opener)
  }

  tab.type(if field.starts_with("[") { css(field) } else { field }, text)
  is_entered = each(false, true)
  if is_entered { tab.press("enter") }
  tab.reload()
  expect tab.browser_messages().size == if is_entered { 0 } else { 1 }
}

test "the browser asks before a reload just while a payment that was typed isn't added" {
  tab = open_paper("/accounts")
  tab.click(add_payments)
  type_payment(tab, "Y Becws", "5")
  is_entered = each(false, true)
  if is_entered { tab.press("enter") }
  tab.reload()
  expect tab.browser_messages().size == if is_entered { 0 } else { 1 }
}

test "nothing is asked once a field has been left, or if a form wasn't touched" {
  tab = open_paper("/plan")
  tab.type("Print run", each("70", "60"))
  tab.click("Shops")
  tab.click("Add shops")
  tab.reload()
  expect tab.address() == "/shops" and tab.browser_messages().is_empty()
}

const question = "Leave without saving what you've typed?"

test "a mistyped figure is asked about, stays if the answer is no, and isn't once it's corrected" {
  tab = open_paper("/plan", priced_paper())
  set(tab, becws, "15")
  tab.type(becws, "2o")
  tab.click("Grid")
  expect tab.browser_messages() == [question] and tab.value(becws) == "2o"
  expect tab.has_text(role(:alert), "“{becws}” needs a whole number")
  tab.click(record)
  expect tab.address() == "/plan"
  set(tab, becws, "20")
  tab.click("Grid")
  expect tab.address() == "/" and tab.browser_messages() == [question]
  expect tab.count(css("th.issue")) == 3
  tab.click("Next issue")
  expect bundles(tab) == ["20", "7", "8"]
}

test "a mistyped run is dropped by leaving, after one question however much is unsaved" {
  tab = open_paper("/shops", priced_paper())
  tab.click("Next issue")
  tab.click("Special issue")
  set(tab, becws, "2o")
  set(tab, "Print run", "7o")
  tab.type("Occasion", "Sioe")
  tab.set_allowed(:dialogs, true)
  tab.back()
  expect tab.address() == "/shops" and tab.browser_messages() == [question]
  tab.click("Next issue")
  expect tab.value("Print run") == "60" and tab.value(becws) == ""
}

test "a mistyped price is asked about until it's corrected, and the next issue then has it" {
  tab = open_paper("/settings", priced_paper())
  takings = named("takings")
  set(tab, takings, "0.9o")
  tab.click("Next issue")
  expect tab.browser_messages() == [question] and tab.value(takings) == "0.9o"
  set(tab, takings, "0.90")
  click_all(tab, ["Next issue", record, "Grid", "Feb 2027"])
  expect tab.browser_messages() == [question] and tab.value(price_field) == "0.90"
}

test "a refused count is asked about at a shop's name, too" {
  tab = open_paper("/")
  enter(tab, 3, 2, "9")
  tab.click("Y Becws")
  expect tab.address() == "/" and tab.browser_messages() == [question]
  tab.double_click(css("tbody small", text: "Trefelin"))
  expect tab.address() == "/" and tab.value("Jan 2027 back") == "9"
  tab.type("Jan 2027 back", "7")
  tab.click("Y Becws")
  expect tab.address() == "/shops/1" and tab.browser_messages() == [question]
  tab.back()
  expect row(tab, 3)[1..3] == ["8", "7"]
}

// Every field for a number that isn't in a form or the grid.
fn number_fields(address: Str) -> List<Text> {
  if address == "/settings" { return ["takings", "cost", "batch"].map(named) }

  shops = ["Y Becws, Trefelin", "Siop y Cei, Abergwylan", "Y Neuadd, Bwlch Du"]
  run: List<Text> = ["Print run", "Subscriptions", "Reserved"]
  run + shops.map(shop => "Your figure for {shop}")
}

test "every way out asks while any number isn't saved, and none does once it's put right" {
  set_time_limit(120s)
  (address, link) = each(("/plan", "Next issue"), ("/settings", "Settings"))
  tab = open_paper("/shops")
  tab.click(link)
  expect tab.count(css("input[inputmode]")) == number_fields(address).size
  var asked = List<Text>()
  for field in number_fields(address) {
    saved = tab.value(field)
    tab.type(field, "1o")
    tab.back()
    tab.click("Grid")
    asked += [question, question]
    expect tab.browser_messages() == asked and tab.address() == address
    expect tab.value(field) == "1o"

    set(tab, field, "10000")
    tab.reload()
    asked.push("Leave site?")
    expect tab.browser_messages() == asked and tab.value(field) == saved

    // The browser reports no change for text that's put back as it was.
    tab.type(field, "1o")
    set(tab, field, saved)
    tab.reload()
    expect tab.browser_messages() == asked
  }

  set(tab, number_fields(address)[0], "1o")
  other = open_tab("/shops")  // A closed tab can't say what the browser asked.
  tab.close()
  expect other.browser_messages() == asked + ["Leave site?"]
}
