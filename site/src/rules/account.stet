// What each shop owes. Nothing here is saved, so a correction anywhere carries through.
import fields
import time { YearMonth }
import ./issue { ShopId }
import ./ledger { Ledger, Shop }
import ./money { Pounds }
import ./payment { Kind, Payment }
import ./period { Period, all_months }

// A sum that's brought or carried forward is below 0 for a credit.
pub data Sums {
  brought: Pounds,
  charged: Pounds,
  paid: Pounds,
  written_off: Pounds,
  carried: Pounds,
}

// Only `sums` depends on the period.
pub data Account {
  key id: ShopId,
  shop: Shop,
  sums: Sums,
  still_out: Int,
  oldest_uncleared: YearMonth?,
}

pub Sums is fields.Fields
pub Account is fields.Fields

pub fn account_of(ledger: Ledger, id: ShopId, period: Period) -> Account {
  claim result.sums == sums_of(ledger, id, period)
  claim result.still_out == ledger.months().sum(month => {
    issue = ledger.issues[month]
    is_out = issue.edition.price is not none and issue.entries.get(id)?.returned is none
    if is_out { issue.bundle(id) } else { 0 }
  })

  Account {
    id,
    shop: ledger.shops[id],
    sums: sums_of(ledger, id, period),
    still_out: ledger.months().sum(month => ledger.issues[month].still_out_at(id)),
    oldest_uncleared: oldest_uncleared(ledger, id),
  }
}

pub spec fn Sums.adds_up(self) -> Bool { @brought + @charged - @paid - @written_off == @carried }

pub spec fn charges(ledger: Ledger, id: ShopId, months: [YearMonth]) -> Pounds {
  months.sum(month => ledger.issues[month].charge(id))
}

pub spec fn amounts(payments: [Payment]) -> Pounds { payments.sum(payment => payment.amount) }

// What the shop owed as this month began.
spec fn owed_before(ledger: Ledger, id: ShopId, first: YearMonth) -> Pounds {
  charges(ledger, id, ledger.months().filter(month => month < first))
    - amounts(ledger.payments_of(id).filter(payment => payment.month() < first))
}

// What the shop owed as this month ended.
spec fn owed_after(ledger: Ledger, id: ShopId, last: YearMonth) -> Pounds {
  charges(ledger, id, ledger.months().filter(month => month <= last))
    - amounts(ledger.payments_of(id).filter(payment => payment.month() <= last))
}

pub fn sums_of(ledger: Ledger, id: ShopId, period: Period) -> Sums {
  claim result.adds_up()
  claim result.brought == owed_before(ledger, id, period.first)
  claim result.carried == owed_after(ledger, id, period.last)
  claim result.charged == charges(ledger, id, ledger.months().filter(month => period.has(month)))
  spec dated_within = ledger.payments_of(id).filter(payment => period.has(payment.month()))
  claim result.paid == amounts(dated_within.filter(payment => payment.kind == :paid))
  claim result.paid + result.written_off == amounts(dated_within)

  (months, payments) = (ledger.months(), ledger.payments_of(id))
  within = payments.filter(payment => period.has(payment.month()))
  brought = months
      .filter(month => month < period.first)
      .sum(month => ledger.issues[month].charge(id))
    - payments.filter(payment => payment.month() < period.first).sum(payment => payment.amount)
  charged = months.filter(month => period.has(month)).sum(month => ledger.issues[month].charge(id))
  paid = within.filter(payment => payment.kind == :paid).sum(payment => payment.amount)
  written_off =
    within.filter(payment => payment.kind == :written_off).sum(payment => payment.amount)
  proof charges_split(ledger, id, months, period)
  proof payments_split(payments, period)
  proof kinds_split(within)
  Sums { brought, charged, paid, written_off, carried: brought + charged - paid - written_off }
}

// Whatever isn't after a period is either before it or in it.
proof fn charges_split(ledger: Ledger, id: ShopId, months: [YearMonth], period: Period) {
  require every month in months { ledger.issues.has(month) }
  claim charges(ledger, id, months.filter(month => month <= period.last))
    == charges(ledger, id, months.filter(month => month < period.first))
      + charges(ledger, id, months.filter(month => period.has(month)))

  if months.size > 0 { charges_split(ledger, id, months[..months.size - 1], period) }
}

proof fn payments_split(payments: [Payment], period: Period) {
  claim amounts(payments.filter(payment => payment.month() <= period.last))
    == amounts(payments.filter(payment => payment.month() < period.first))
      + amounts(payments.filter(payment => period.has(payment.month())))

  if payments.size > 0 { payments_split(payments[..payments.size - 1], period) }
}

proof fn kinds_split(payments: [Payment]) {
  claim amounts(payments)
    == amounts(payments.filter(payment => payment.kind == :paid))
      + amounts(payments.filter(payment => payment.kind == :written_off))

  if payments.size > 0 { kinds_split(payments[..payments.size - 1]) }
}

// A period starts from what the one before it carried forward.
pub proof fn periods_follow_on(ledger: Ledger, id: ShopId, before: Period, next: Period) {
  require before.last.months_until(next.first) == 1
  claim sums_of(ledger, id, next).brought == sums_of(ledger, id, before).carried

  prove ledger.months().filter(month => month < next.first)
    == ledger.months().filter(month => month <= before.last)
  prove ledger.payments_of(id).filter(it => it.month() < next.first)
    == ledger.payments_of(id).filter(it => it.month() <= before.last)
}

// The balance is what the round sheets show.
pub proof fn all_months_end_at_the_balance(ledger: Ledger, id: ShopId) {
  claim sums_of(ledger, id, all_months).brought == 0
  claim if ledger.balance(id) returns balance { sums_of(ledger, id, all_months).carried == balance }

  prove ledger.months().filter(month => month <= all_months.last) == ledger.months()
  prove ledger.payments_of(id).filter(it => it.month() <= all_months.last) == ledger.payments_of(id)
}

pub fn total_of(accounts: [Account]) -> Sums {
  claim if every account in accounts { account.sums.adds_up() } { result.adds_up() }

  Sums {
    brought: accounts.sum(account => account.sums.brought),
    charged: accounts.sum(account => account.sums.charged),
    paid: accounts.sum(account => account.sums.paid),
    written_off: accounts.sum(account => account.sums.written_off),
    carried: accounts.sum(account => account.sums.carried),
  }
}

// Payments and write-offs clear the oldest charges first, whatever their dates.
fn oldest_uncleared(ledger: Ledger, id: ShopId) -> YearMonth? {
  spec cleared = amounts(ledger.payments_of(id))
  claim (result is none) == (ledger.balance(id) <= 0)
  claim if result is some(oldest) {
    any at, month in ledger.months() {
      month == oldest
        and charges(ledger, id, ledger.months()[..at]) <= cleared
        and cleared < charges(ledger, id, ledger.months()[..at + 1])
    }
  }

  months = ledger.months()
  var unspent: Pounds = ledger.payments_of(id).sum(payment => payment.amount)
  for at, month in months {
    invariant 0 <= unspent and unspent == cleared - charges(ledger, id, months[..at])

    unspent -= ledger.issues[month].charge(id)
    prove unspent == cleared - charges(ledger, id, months[..at + 1])
    prove charges(ledger, id, months)
      == charges(ledger, id, months[..at + 1]) + charges(ledger, id, months[at + 1..])
    if unspent < 0 { return month }
  }

  none
}
