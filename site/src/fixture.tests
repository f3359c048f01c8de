// A paper that's small enough to work out by hand, for the page tests.
import time { Date, Month, Year, YearMonth }
import ./rules/entry { Copies, Entry }
import ./rules/issue { Edition, Issue }
import ./rules/ledger { Ledger, Shop }
import ./rules/money { Amount, Price }
import ./rules/outlook { Prices }
import ./rules/paper { Paper }
import ./rules/payment { Payment }

pub fn month(year: Year, name: Month) -> YearMonth { YearMonth { year, month: name } }

// Y Becws always sells out, Y Neuadd is promised more than it sells, and Siop y Cei's January
// returns haven't been collected.
pub fn small_paper() -> Paper {
  var ledger = Ledger()
  ledger.add_shop(Shop { name: "Y Becws", village: "Trefelin", volunteer: "Mair" })
  ledger.add_shop(Shop {
    name: "Siop y Cei",
    village: "Abergwylan",
    volunteer: "Huw",
    has_visitors: true,
  })

  ledger.add_shop(Shop { name: "Y Neuadd", village: "Bwlch Du", volunteer: "Mair", minimum: 8 })
  ledger.add_issue(issue(edition(2026, 11), [(10, 0), (25, 5), (8, 6)]))
  ledger.add_issue(issue(edition(2026, 12, "Nadolig"), [(12, 0), (30, 4), (8, 5)]))
  ledger.add_issue(issue(edition(2027, 1), [(10, 0), (25, none), (8, 6)]))
  prices = Prices { takings: 1.00, copy_cost: 0.30, batch: 5 }
  Paper { name: "Y Gloch", ledger, draft: edition(2027, 2), run: 60, prices }
}

// Y Becws owes £30.90, Siop y Cei £47.20 and Y Neuadd £6.90.
pub fn priced_paper() -> Paper {
  var paper = small_paper()
  prices: List<Price> = [0.80, 1.20, 0.85]
  for i, issued in paper.ledger.months() {
    seen = copy paper.ledger.issues[issued].edition
    paper.ledger.change_edition(seen, Edition { ..seen, price: prices[i] })
  }

  paper
}

// The priced paper, with payments either side of the new year, and a write-off.
pub fn paid_paper() -> Paper {
  var paper = priced_paper()
  paper.ledger.add_payment(paid(1, 10, "2026-12-05"))
  paper.ledger.add_payment(paid(2, 20, "2027-01-01"))
  paper.ledger.add_payment(paid(2, 16, "2026-12-31"))
  paper.ledger.add_payment(written_off(3, 1.60, "2027-01-02"))
  paper
}

// The priced paper, with these shops' bundles set by hand.
pub fn with_figures(figures: [(Int, Copies)]) -> Paper {
  var paper = priced_paper()
  for (id, copies) in figures { paper.set_by_hand(id, copies) }
  paper
}

pub fn stop_shop(edit ledger: Ledger, id: Int) {
  shop = copy ledger.shops[id]
  ledger.change_shop(id, shop, Shop { ..shop, is_open: false })
}

pub fn promise(edit ledger: Ledger, id: Int, minimum: Copies) {
  shop = copy ledger.shops[id]
  ledger.change_shop(id, shop, Shop { ..shop, minimum })
}

pub fn paid(shop: Int, amount: Amount, date: Str = "2027-01-08") -> Payment {
  Payment { kind: :paid, shop, amount, date: Date.parse(date) else panic("that's a date") }
}

pub fn written_off(shop: Int, amount: Amount, date: Str = "2027-01-08") -> Payment {
  Payment { ..paid(shop, amount, date), kind: :written_off }
}

pub fn edition(year: Year, name: Month, note: Str = "") -> Edition {
  Edition {
    month: month(year, name),
    is_special: not note.is_empty(),
    note,
    subscriptions: 20,
    reserved: 5,
  }
}

pub fn issue(edition: Edition, counts: [(Copies, Copies?)]) -> Issue {
  var entries = Map<Int, Entry>()
  for i, (delivered, returned) in counts { entries[i + 1] = Entry { delivered, returned } }
  Issue { edition, entries }
}
