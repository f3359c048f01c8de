// The lines of a shop's statement.
import time { YearMonth }
import ./account { sums_of }
import ./entry { Copies }
import ./issue { ShopId }
import ./ledger { Ledger }
import ./money { Pounds, Price }
import ./payment { Payment }
import ./period { Period }

pub data Charge { month: YearMonth, left: Copies, back: Copies, price: Price }

pub type Item = charge(Charge) | payment(Payment)

// `balance` is what the shop owed after this item.
pub data Line { item: Item, balance: Pounds }

// What it adds to the shop's debt.
pub fn Item.change(self) -> Pounds {
  match self {
    :charge(charge) => charge.price * (charge.left - charge.back)
    :payment(payment) => -payment.amount
  }
}

// A charge comes before all of its month's days.
fn Item.place(self) -> (YearMonth, Int) {
  match self {
    :charge(charge) => (charge.month, 0)
    :payment(payment) => (payment.month(), payment.date.day)
  }
}

pub fn lines_of(ledger: Ledger, id: ShopId, period: Period) -> List<Line> {
  // The balance runs from what the screen brings forward to what it carries forward.
  spec sums = sums_of(ledger, id, period)
  claim every i, line in result {
    line.balance == line.item.change() + if i == 0 { sums.brought } else { result[i - 1].balance }
  }

  claim (result.last()?.balance else sums.brought) == sums.carried
  claim result.map(line => line.item) == items_of(ledger, id, period)

  var balance = sums_of(ledger, id, period).brought, lines = List<Line>()
  for item in items_of(ledger, id, period) {
    balance += item.change()
    lines.push(Line { item, balance })
  }

  lines
}

// The sort is stable, so payments of one date stay in the order they were added.
fn items_of(ledger: Ledger, id: ShopId, period: Period) -> List<Item> {
  claim every i in 1..result.size { result[i - 1].place() <= result[i].place() }

  months = ledger.months().filter(month => period.has(month))
  payments = ledger.payments_of(id).filter(payment => period.has(payment.month()))
  items = months.filter_map(month => charge_in(ledger, id, month))
    + payments.map(payment => Item.payment(payment))
  items.sorted_by(item => item.place())
}

// There's none for a bundle that has no price or hasn't been collected.
fn charge_in(ledger: Ledger, id: ShopId, month: YearMonth) -> Item? {
  claim (result?.change() else 0) == ledger.issues[month].charge(id)

  issue = ledger.issues[month]
  entry = try issue.entries.get(id)
  :charge(Charge {
    month,
    left: entry.delivered,
    back: try entry.returned,
    price: try issue.edition.price,
  })
}
