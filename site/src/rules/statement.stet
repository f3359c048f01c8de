// The lines of a shop's statement.
import time { YearMonth }
import ./account { amounts, charges, sums_of }
import ./entry { Copies }
import ./issue { ShopId }
import ./ledger { Ledger }
import ./money { Pounds, Price }
import ./payment { Payment }
import ./period { Period }

pub data Charge { month: YearMonth, left: Copies, back: Copies, price: Price }

pub type Item = charge(Charge) | payment(Payment)

// `balance` is what the shop owed after this item.
pub data Line { item: Item, balance: Pounds }

// What it adds to the shop's debt.
pub fn Item.change(self) -> Pounds {
  match self {
    :charge(charge) => charge.price * (charge.left - charge.back)
    :payment(payment) => -payment.amount
  }
}

// A charge comes before all of its month's days.
fn Item.place(self) -> (YearMonth, Int) {
  match self {
    :charge(charge) => (charge.month, 0)
    :payment(payment) => (payment.month(), payment.date.day)
  }
}

pub fn lines_of(ledger: Ledger, id: ShopId, period: Period) -> List<Line> {
  // The balance runs from what the screen brings forward to what it carries forward.
  spec sums = sums_of(ledger, id, period)
  claim every i, line in result {
    line.balance == line.item.change() + if i == 0 { sums.brought } else { result[i - 1].balance }
  }

  claim (result.last()?.balance else sums.brought) == sums.carried
  claim result.map(line => line.item) == items_of(ledger, id, period)

  var balance = sums_of(ledger, id, period).brought, lines = List<Line>()
  items = items_of(ledger, id, period)
  for at, item in items {
    invariant balance == sums.brought + items[..at].sum(it => it.change())
    invariant balance == (lines.last()?.balance else sums.brought)

    balance += item.change()
    lines.push(Line { item, balance })
  }

  lines
}

spec fn may_follow(earlier: Item, later: Item) -> Bool {
  match (earlier, later) {
    (:charge(a), :charge(b)) => a.month <= b.month
    (:charge(a), :payment(b)) => a.month <= b.month()
    (:payment(a), :charge(b)) => a.month() < b.month
    (:payment(a), :payment(b)) => a.date <= b.date
  }
}

spec fn is_as_counted(ledger: Ledger, id: ShopId, charge: Charge) -> Bool {
  ledger.entry(id, charge.month) is some(entry)
    and entry.delivered == charge.left
    and entry.returned == charge.back
    and ledger.issues[charge.month].edition.price == charge.price
}

// The sort is stable, so payments of one date stay in the order they were added.
fn items_of(ledger: Ledger, id: ShopId, period: Period) -> List<Item> {
  claim every i in 1..result.size { may_follow(result[i - 1], result[i]) }
  spec sums = sums_of(ledger, id, period)
  claim result.sum(item => item.change()) == sums.charged - sums.paid - sums.written_off

  // A charge has the grid's counts and its issue's price, and no other shop's payment is shown.
  claim every item in result {
    match item {
      :charge(charge) => period.has(charge.month) and is_as_counted(ledger, id, charge)
      :payment(payment) => period.has(payment.month()) and payment.shop == id
    }
  }

  // No payment is left out, and there are no more lines for them than there are payments.
  spec due = ledger.payments_of(id).filter(payment => period.has(payment.month()))
  claim every payment in due { result.has(:payment(payment)) }
  claim result.count(item => item is :payment(_)) == due.size

  months = ledger.months().filter(month => period.has(month))
  payments = ledger.payments_of(id).filter(payment => period.has(payment.month()))
  charged = months.filter_map(month => charge_in(ledger, id, month))
  credited = payments.map(payment => Item.payment(payment))
  proof charges_add_up(ledger, id, months)
  proof payments_add_up(payments)
  prove every i, payment in payments { credited[i] == :payment(payment) }
  prove every payment in payments { credited.has(:payment(payment)) }
  prove charged.count(item => item is :payment(_)) == 0
  prove credited.count(item => item is :payment(_)) == payments.size

  // Neither joining the lists nor sorting them changes their sum.
  items = charged + credited
  spec unsorted = items
  prove unsorted.sum(item => item.change()) == charges(ledger, id, months) - amounts(payments)
  sorted = items.sorted_by(item => item.place())
  prove sorted.sum(item => item.change()) == unsorted.sum(item => item.change())
  sorted
}

// There's none for a bundle that has no price or hasn't been collected.
fn charge_in(ledger: Ledger, id: ShopId, month: YearMonth) -> Item? {
  claim (result?.change() else 0) == ledger.issues[month].charge(id)

  issue = ledger.issues[month]
  entry = try issue.entries.get(id)
  :charge(Charge {
    month,
    left: entry.delivered,
    back: try entry.returned,
    price: try issue.edition.price,
  })
}

proof fn charges_add_up(ledger: Ledger, id: ShopId, months: [YearMonth]) {
  require every month in months { ledger.issues.has(month) }
  claim months.filter_map(month => charge_in(ledger, id, month)).sum(item => item.change())
    == charges(ledger, id, months)

  if months.size > 0 { charges_add_up(ledger, id, months[..months.size - 1]) }
}

proof fn payments_add_up(payments: [Payment]) {
  claim payments.map(payment => Item.payment(payment)).sum(item => item.change())
    == -amounts(payments)

  if payments.size > 0 { payments_add_up(payments[..payments.size - 1]) }
}
