// One month's paper, and where its copies went.
import time { YearMonth }
import ./entry { Copies, Entry }
import ./money { Pounds, Price }

pub type ShopId = Int

// What's known of an issue apart from the shops' counts. `note` says why it's special.
// `kept_run` is how many were printed. It's none for a plan, and may be for any other issue.
// `price` is what a shop is charged for each copy that it sells. With none, nothing is charged.
pub data Edition {
  month: YearMonth,
  is_special: Bool = false,
  note: Text = "",
  subscriptions: Copies = 0,
  reserved: Copies = 0,
  kept_run: Copies? = none,
  price: Price? = none,
}

pub data Issue { edition: Edition, entries: Map<ShopId, Entry> = Map() }

pub fn Issue.month(self) -> YearMonth { @edition.month }

pub fn Issue.bundle(self, id: ShopId) -> Copies { @entries.get(id)?.delivered else 0 }

pub fn Issue.delivered(self) -> Int { @entries.values().sum(entry => entry.delivered) }

// Going shop by shop finds every copy that was delivered, if no shop is left out or visited twice.
pub proof fn bundles_add_up(issue: Issue, ids: [ShopId]) {
  require ids.all_distinct(id => id) and every id, _ in issue.entries { ids.has(id) }
  claim ids.sum(id => issue.bundle(id)) == issue.entries.values().sum(entry => entry.delivered)

  others_add_nothing(issue, ids, issue.entries.keys())
}

proof fn others_add_nothing(issue: Issue, ids: [ShopId], few: [ShopId]) {
  require ids.all_distinct(id => id) and few.all_distinct(id => id)
  require every id in few { ids.has(id) }
  require every id in ids { few.has(id) or issue.bundle(id) == 0 }
  claim ids.sum(id => issue.bundle(id)) == few.sum(id => issue.bundle(id))
  decreases ids.size

  last = ids.last() else return
  others_add_nothing(
    issue,
    ids[..ids.size - 1],
    if few.find(last) is some(at) { few.without(at) } else { few },
  )
}

pub fn Issue.sum_of_parts(self) -> Int { @delivered() + @edition.subscriptions + @edition.reserved }

// The printed copies that no part has. It's below 0 if the parts have more than were printed.
pub fn Issue.unaccounted(self) -> Int {
  spec in_shops = @entries.values().sum(entry => entry.delivered)
  claim if @edition.kept_run is some(run) {
    in_shops + @edition.subscriptions + @edition.reserved + result == run
  } else {
    result == 0
  }

  run = @edition.kept_run else return 0
  run - @sum_of_parts()
}

pub fn Issue.returned(self) -> Int { @entries.values().sum(entry => entry.returned else 0) }

// Copies that are still out at a shop aren't counted as sold.
pub fn Issue.sold(self) -> Int { @entries.values().sum(entry => entry.sale()?.sold else 0) }

// The copies in bundles whose returns haven't been collected.
pub fn Issue.still_out(self) -> Int {
  claim result
    == @entries.values().sum(entry => if entry.returned is none { entry.delivered } else { 0 })

  @delivered() - @returned() - @sold()
}

pub fn Issue.uncollected(self) -> Int { @entries.count((_, entry) => entry.returned is none) }

// What the issue charges a shop.
pub fn Issue.charge(self, id: ShopId) -> Pounds {
  claim if @edition.price is some(price) and @entries.get(id) is some(entry) {
    result == if entry.returned is some(back) { price * (entry.delivered - back) } else { 0 }
  } else {
    result == 0
  }

  claim result >= 0
  claim never panics

  price = @edition.price else return 0
  price * (@entries.get(id)?.sale()?.sold else 0)
}

pub fn Issue.charges(self) -> Pounds { @entries.keys().sum(id => @charge(id)) }

// A shop's copies that have a price, but can't be charged for until its returns are collected.
pub fn Issue.still_out_at(self, id: ShopId) -> Copies {
  // Each copy is charged for, or came back, or is still out, and never two of those.
  claim if @edition.price is some(price) {
    @charge(id) == price * (@bundle(id) - (@entries.get(id)?.returned else 0) - result)
  } else {
    result == 0
  }

  claim result == 0 or (result == @bundle(id) and @entries.get(id)?.returned is none)

  if @edition.price is none or @entries.get(id)?.returned is not none { return 0 }
  @bundle(id)
}

test "only the copies that a shop is known to have sold are charged for, and only at a price" {
  var issue = Issue { edition: Edition { month: YearMonth { year: 2026, month: 3 } } }
  issue.entries[1] = Entry { delivered: 20, returned: 3 }
  issue.entries[2] = Entry { delivered: 10, returned: 10 }
  issue.entries[3] = Entry { delivered: 8 }
  expect [1, 2, 3, 4].all(id => issue.charge(id) == 0 and issue.still_out_at(id) == 0)
  issue.edition.price = 0.85
  expect [1, 2, 3, 4].map(id => issue.charge(id).units) == [1445, 0, 0, 0]
  expect [1, 2, 3, 4].map(id => issue.still_out_at(id)) == [0, 0, 8, 0]
}

test "an uncollected bundle is neither sold nor returned" {
  month = YearMonth { year: 2026, month: 3 }
  var issue = Issue { edition: Edition { month, subscriptions: 40, reserved: 5 } }
  issue.entries[1] = Entry { delivered: 20, returned: 3 }
  issue.entries[2] = Entry { delivered: 10, returned: 0 }
  issue.entries[3] = Entry { delivered: 8 }
  expect (issue.sum_of_parts(), issue.delivered(), issue.returned(), issue.sold())
    == (83, 38, 3, 27)
  expect (issue.uncollected(), issue.still_out()) == (1, 8)
}
