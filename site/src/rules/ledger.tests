const march = YearMonth { year: 2026, month: 3 }
const april = YearMonth { year: 2026, month: 4 }

fn one_shop_in_march() -> Ledger {
  var ledger = Ledger()
  id = ledger.add_shop(Shop { name: "Siop Isaf" })
  ledger.add_issue(Issue { edition: Edition { month: march } })
  ledger.set_entry(id, march, Entry { delivered: 12, returned: 2 })
  ledger
}

test "a month has only one issue" {
  var ledger = one_shop_in_march()
  expect ledger.add_issue(Issue { edition: Edition { month: march } }) fails :month_taken
  ledger.add_issue(Issue { edition: Edition { month: april } })
  expect ledger.change_edition(april, Edition { month: march }) fails :month_taken
  expect ledger.entry(1, march) == Entry { delivered: 12, returned: 2 }
}

test "an issue that moves to another month keeps its figures" {
  var ledger = one_shop_in_march()
  ledger.change_edition(march, Edition { month: april })
  expect ledger.months() == [april]
  expect ledger.entry(1, april) == Entry { delivered: 12, returned: 2 }
}

test "a new shop doesn't inherit the figures of one that was removed" {
  var ledger = one_shop_in_march()
  ledger.remove_shop(1)
  id = ledger.add_shop(Shop { name: "Siop Uchaf" })
  expect ledger.entry(id, march) is none
  expect ledger.set_entry(1, march, Entry { delivered: 3 }) fails :no_such_shop
}

test "a saved ledger that breaks a rule isn't read" {
  saved = json.encode(one_shop_in_march())
  expect json.try_decode<Ledger>(saved) == one_shop_in_march()
  expect json.try_decode<Ledger>(saved.replace(`"returned":2`, `"returned":13`)) is none
  expect json.try_decode<Ledger>(saved.replace(`"delivered":12`, `"delivered":-1`)) is none
  expect json.try_decode<Ledger>(saved.replace(`[[1,{"name"`, `[[0,{"name"`)) is none
}
