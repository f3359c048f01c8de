import test_tabs { css, open_tab }
import ./fixture { paid_paper }
import ./helpers { bundles, open_paper, set }

with test_tabs

test "typing a month's returns changes the next issue's bundles" {
  tab = open_paper("/")
  tab.click(css("td", text: "?"))
  tab.press("0")
  tab.press("enter")
  tab.click("Next issue")
  expect bundles(tab) == ["9", "18", "8"]
}

test "several changes are undone and redone in order" {
  tab = open_paper("/plan")
  for run in ["61", "62", "63"] { set(tab, "Print run", run) }

  for (button, run) in [("Undo", "62"), ("Undo", "61"), ("Undo", "60"), ("Redo", "61")] {
    tab.click(button)
    expect tab.value("Print run") == run
  }
}

test "on a phone, every screen fits" {
  tab = open_tab(
    each(
      "/",
      "/plan",
      "/labels",
      "/labels?show=rounds",
      "/accounts",
      "/accounts?show=payments",
      "/accounts?show=statements",
      "/shops",
      "/shops/1",
      "/settings",
    )
  )
  tab.resize(390, 800)
  expect not tab.overflows_horizontally(css("html"))
}

test "in a window 1,280 px wide, every table's headings read in full" {
  set_time_limit(120s)
  tab = if each(false, true) { open_tab("/") } else { open_paper("/", paid_paper()) }
  tab.resize(1280, 800)
  for address in ["/plan", "/shops", "/accounts", "/accounts?show=payments"] {
    tab.visit(address)
    headings = css("thead th span:not(.sr-only)")  // The others are only for screen readers.
    expect tab.count(headings) > 0 and not tab.overflows_horizontally(headings)
  }
}

test "an unknown address leads back to the grid" {
  tab = open_tab("/nowhere")
  tab.click("Go to the grid")
  expect tab.is_visible("Copies left and back")
}

test "random use never breaks the page" {
  set_time_limit(120s)
  open_paper(each("/", "/plan", "/labels", "/shops/1", "/settings")).run_random_steps(40)
}

test "random use never breaks the accounts" {
  set_time_limit(120s)
  open_paper("/accounts?show={each("balances", "payments", "statements")}", paid_paper())
    .run_random_steps(40)
}
