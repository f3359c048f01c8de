const march = YearMonth { year: 2026, month: 3 }
const april = YearMonth { year: 2026, month: 4 }

fn one_shop_in_march() -> Ledger {
  var ledger = Ledger()
  id = ledger.add_shop(Shop { name: "Siop Isaf" })
  ledger.add_issue(Issue { edition: Edition { month: march } })
  ledger.set_entry(id, march, Entry { delivered: 12, returned: 2 })
  ledger
}

test "a month has only one issue" {
  var ledger = one_shop_in_march()
  expect ledger.add_issue(Issue { edition: Edition { month: march } }) fails :month_taken
  ledger.add_issue(Issue { edition: Edition { month: april } })
  expect ledger.change_edition(
    Edition { month: april },
    Edition { month: march },
  ) fails :month_taken
  expect ledger.entry(1, march) == Entry { delivered: 12, returned: 2 }
}

test "an issue that moves to another month keeps its counts" {
  var ledger = one_shop_in_march()
  ledger.change_edition(Edition { month: march }, Edition { month: april })
  expect ledger.months() == [april]
  expect ledger.entry(1, april) == Entry { delivered: 12, returned: 2 }
}

test "a new shop doesn't inherit the counts of one that was removed" {
  var ledger = one_shop_in_march()
  ledger.remove_shop(1)
  id = ledger.add_shop(Shop { name: "Siop Uchaf" })
  expect ledger.entry(id, march) is none
  expect ledger.set_entry(1, march, Entry { delivered: 3 }) fails :no_such_shop
}

test "a saved ledger that breaks a rule isn't read" {
  saved = json.encode(one_shop_in_march())
  expect json.try_decode<Ledger>(saved) == one_shop_in_march()
  expect json.try_decode<Ledger>(saved.replace(`"returned":2`, `"returned":13`)) is none
  expect json.try_decode<Ledger>(saved.replace(`"delivered":12`, `"delivered":-1`)) is none
  expect json.try_decode<Ledger>(saved.replace(`[[1,{"name"`, `[[0,{"name"`)) is none
}

test "removing a shop leaves the others their counts, and their order" {
  var ledger = one_shop_in_march()
  for name in ["Y Post", "Y Becws"] {
    id = ledger.add_shop(Shop { name })
    ledger.set_entry(id, march, Entry { delivered: 10 * id, returned: id })
  }

  ledger.remove_shop(1)
  expect ledger.shops.keys() == [2, 3]
  expect [1, 2, 3].map(id => ledger.entry(id, march))
    == [none, Entry { delivered: 20, returned: 2 }, Entry { delivered: 30, returned: 3 }]
}

// With so few shops and months, random steps often name the same one, or one that has gone.
type FewIds = Int where 1 <= it <= 4
type FewMonths = Int where 1 <= it <= 3

type Step =
  | add_shop(Shop)
  | change_shop(FewIds, Shop)
  | remove_shop(FewIds)
  | add_issue(FewMonths)
  | move_issue(FewMonths, FewMonths)
  | remove_issue(FewMonths)
  | set_entry(FewIds, FewMonths, Entry?)

fn edition_in(month: FewMonths) -> Edition { Edition { month: YearMonth { year: 2026, month } } }

// Returns false if the step was refused.
fn Ledger.follow(edit self, step: Step) -> Bool {
  {
    match step {
      :add_shop(shop) => _ = @add_shop(shop)
      :change_shop(id, shop) => @change_shop(id, copy (@shops.get(id) else shop), shop)
      :remove_shop(id) => @remove_shop(id)
      :add_issue(month) => @add_issue(Issue { edition: edition_in(month) })
      :move_issue(from, to) => @change_edition(edition_in(from), edition_in(to))
      :remove_issue(month) => @remove_issue(edition_in(month).month)
      :set_entry(id, month, entry) => @set_entry(id, edition_in(month).month, entry)
    }
  } catch _ {
    return false
  }

  true
}

data Square { id: ShopId, month: FewMonths, entry: Entry }

// A ledger as plain lists. A shop's id is its position, counting from 1.
data Model { shops: List<Shop?> = [], months: List<FewMonths> = [], squares: List<Square> = [] }

fn Model.has_shop(self, id: ShopId) -> Bool { id <= @shops.size and @shops[id - 1] is not none }

fn Model.follow(edit self, step: Step) -> Bool {
  match step {
    :add_shop(shop) => @shops.push(shop)
    :change_shop(id, shop) if @has_shop(id) => @shops[id - 1] = shop
    :remove_shop(id) => {
      if @has_shop(id) { @shops[id - 1] = none }
      @squares.retain(square => square.id != id)
    }
    :add_issue(month) if not @months.has(month) => @months.push(month)
    :move_issue(from, to) if @months.has(from) and (to == from or not @months.has(to)) => {
      @months = @months.filter(month => month != from) + [to]
      for edit square in @squares {
        if square.month == from { square.month = to }
      }
    }
    :remove_issue(month) => {
      @months.retain(other => other != month)
      @squares.retain(square => square.month != month)
    }
    :set_entry(id, month, typed) if @has_shop(id) and @months.has(month) => {
      @squares.retain(square => (square.id, square.month) != (id, month))
      if typed is some(entry) { @squares.push(Square { id, month, entry }) }
    }
    else => return false
  }

  true
}

// Three shops, with a different count in every square of two issues.
fn opening_steps() -> List<Step> {
  var steps: List<Step> = [:add_issue(3), :add_issue(1)]
  for id in 1..=3 {
    steps.push(:add_shop(Shop { name: "Siop {id}" }))
    for month in [1, 3] {
      steps.push(:set_entry(id, month, Entry { delivered: 10 * id + month }))
    }
  }

  steps
}

test "a ledger agrees with plain lists, and reads back as it was saved" (steps: List<Step>) {
  var ledger = Ledger(), model = Model {}
  for step in opening_steps() + steps {
    expect ledger.follow(step) == model.follow(step)
    expect ledger.shops.values() == model.shops.filter_map(shop => shop)
    expect ledger.months() == model.months.sorted().map(month => edition_in(month).month)
    expect ledger.latest_issue()?.edition == model.months.max().map(month => edition_in(month))
    expect ledger.issues.values().sum(issue => issue.entries.size) == model.squares.size
    for square in model.squares {
      expect ledger.entry(square.id, edition_in(square.month).month) == square.entry
    }
  }

  expect json.try_decode<Ledger>(json.encode(ledger)) == ledger
}
