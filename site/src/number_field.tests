// What a number's field takes, and what it says of the rest.
import test_tabs { css, open_blank_tab, role }
import ./fixture { priced_paper }
import ./helpers { becws, bundles, named, open_paper, open_plan, set }

with test_tabs

test "a run that isn't a count leaves the plan alone" {
  tab = open_paper("/plan")
  text = each("", "lots", "-5", "10000")
  tab.type("Print run", text)
  tab.focus("Reserved")
  expect tab.value("Print run") == text and bundles(tab) == ["10", "17", "8"]
  expect tab.texts(role(:alert)) == ["“Print run” needs a whole number from 0 to 9,999."]
  tab.reload()
  expect tab.value("Print run") == "60"
}

test "a number that can't be used stays in its field, which is named with what it needs" {
  tab = open_paper("/settings")
  price = "needs an amount from £0 to £100 in whole pence, typed like 0.85."
  (field, text, message) = each(
    ("takings", "0.9o", "“Takings from a copy sold” {price}"),
    ("takings", "100.01", "“Takings from a copy sold” {price}"),
    ("cost", "x", "“Cost of one more copy” {price}"),
    ("cost", "-1", "“Cost of one more copy” {price}"),
    ("cost", "0.305", "“Cost of one more copy” {price}"),
    ("batch", "0", "“Printer's batch” needs a whole number from 1 to 1,000."),
    ("batch", "", "“Printer's batch” needs a whole number from 1 to 1,000."),
  )
  set(tab, named(field), text)
  expect tab.texts(role(:alert)) == [message]
  tab.focus("January")
  expect tab.value(named(field)) == text and tab.texts(role(:alert)) == [message]
  expect tab.is_disabled("Undo")
}

// The browser reports no change for it.
test "the same mistake, typed again, gets its message again" {
  tab = open_paper("/settings")
  set(tab, named("cost"), "x")
  tab.type(named("cost"), "x")
  if each(false, true) { tab.press("enter") } else { tab.focus("January") }
  expect tab.has_text(role(:alert), "“Cost of one more copy” needs")
}

test "a number is saved as people write it, and then shown plainly" {
  (address, field, typed, shown) = each(
    ("/plan", Text("Print run"), "1,000", "1000"),
    ("/settings", named("batch"), "1,000", "1000"),
    ("/settings", named("takings"), ".9", "0.90"),
    ("/settings", named("takings"), "1", "1.00"),
  )
  tab = open_paper(address, priced_paper())
  set(tab, field, typed)
  expect tab.value(field) == shown
  tab.reload()
  expect tab.value(field) == shown and tab.browser_messages().is_empty()
}

test "a comma that doesn't part thousands stays, with its message, and so does a £" {
  (address, field, typed, message) = each(
    ("/plan", Text("Print run"), "1,5", "“Print run” needs a whole number"),
    ("/settings", named("takings"), "£0.90", "“Takings from a copy sold” needs an amount"),
  )
  tab = open_paper(address, priced_paper())
  set(tab, field, typed)
  expect tab.value(field) == typed and tab.has_text(role(:alert), message)
  expect tab.is_disabled("Undo")
}

test "a mistyped run gets no message while it's being typed, but a figure gets one at once" {
  tab = open_plan()
  tab.type("Print run", "7o")
  expect tab.count(role(:alert)) == 0
  tab.type("Print run", "60")
  tab.type(becws, "1o")
  expect tab.texts(role(:alert)) == ["“{becws}” needs a whole number from 0 to 9,999, or nothing."]
}

test "a price may have the decimal mark of the browser's language" {
  tab = open_blank_tab()
  tab.set_language("de")
  tab.visit("/settings")
  set(tab, named("takings"), "0,95")
  tab.click("Next issue")
  expect tab.has_text(css(".prices"), "£0.95 a sale")
}
