// One month's paper, and where its copies went.
import time { YearMonth }
import ./entry { Copies, Entry }

pub type ShopId = Int

// What's known of an issue apart from the shops' figures. `note` says why it's special.
pub data Edition {
  month: YearMonth,
  is_special: Bool = false,
  note: Text = "",
  subscriptions: Copies = 0,
  reserved: Copies = 0,
}

pub data Issue { edition: Edition, entries: Map<ShopId, Entry> = Map() }

pub fn Issue.month(self) -> YearMonth { @edition.month }

pub fn Issue.bundle(self, id: ShopId) -> Copies { @entries.get(id)?.delivered else 0 }

pub fn Issue.delivered(self) -> Int { @entries.values().sum(entry => entry.delivered) }

// The print run isn't stored, so that no correction in the grid can leave it out of step.
pub fn Issue.printed(self) -> Int { @delivered() + @edition.subscriptions + @edition.reserved }

pub fn Issue.returned(self) -> Int { @entries.values().sum(entry => entry.returned else 0) }

// Copies that are still out at a shop aren't counted as sold.
pub fn Issue.sold(self) -> Int { @entries.values().sum(entry => entry.sale()?.sold else 0) }

// The copies in bundles whose returns haven't been collected.
pub fn Issue.still_out(self) -> Int { @delivered() - @returned() - @sold() }

pub fn Issue.uncollected(self) -> Int { @entries.count((_, entry) => entry.returned is none) }

test "an uncollected bundle is neither sold nor returned" {
  month = YearMonth { year: 2026, month: 3 }
  var issue = Issue { edition: Edition { month, subscriptions: 40, reserved: 5 } }
  issue.entries[1] = Entry { delivered: 20, returned: 3 }
  issue.entries[2] = Entry { delivered: 10, returned: 0 }
  issue.entries[3] = Entry { delivered: 8 }
  expect (issue.printed(), issue.delivered(), issue.returned(), issue.sold()) == (83, 38, 3, 27)
  expect (issue.uncollected(), issue.still_out()) == (1, 8)
}
