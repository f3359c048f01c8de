// What each shop owes. Nothing here is saved, so a correction anywhere carries through.
import fields
import time { YearMonth }
import ./issue { ShopId }
import ./ledger { Ledger, Shop }
import ./money { Pounds }
import ./period { Period, all_months }

// A sum that's brought or carried forward is below 0 for a credit.
pub data Sums {
  brought: Pounds,
  charged: Pounds,
  paid: Pounds,
  written_off: Pounds,
  carried: Pounds,
}

// Only `sums` depends on the period.
pub data Account {
  key id: ShopId,
  shop: Shop,
  sums: Sums,
  still_out: Int,
  oldest_uncleared: YearMonth?,
}

pub Sums is fields.Fields
pub Account is fields.Fields

pub fn account_of(ledger: Ledger, id: ShopId, period: Period) -> Account {
  Account {
    id,
    shop: ledger.shops[id],
    sums: sums_of(ledger, id, period),
    still_out: ledger.months().sum(month => ledger.issues[month].still_out_at(id)),
    oldest_uncleared: oldest_uncleared(ledger, id),
  }
}

pub spec fn Sums.adds_up(self) -> Bool { @brought + @charged - @paid - @written_off == @carried }

pub fn sums_of(ledger: Ledger, id: ShopId, period: Period) -> Sums {
  claim result.adds_up()

  (months, payments) = (ledger.months(), ledger.payments_of(id))
  (earlier, within) = (
    payments.filter(payment => payment.month() < period.first),
    payments.filter(payment => period.has(payment.month())),
  )

  brought = charges(ledger, id, months.filter(month => month < period.first))
    - earlier.sum(payment => payment.amount)
  charged = charges(ledger, id, months.filter(month => period.has(month)))
  paid = within.filter(payment => payment.kind == :paid).sum(payment => payment.amount)
  written_off =
    within.filter(payment => payment.kind == :written_off).sum(payment => payment.amount)
  Sums { brought, charged, paid, written_off, carried: brought + charged - paid - written_off }
}

fn charges(ledger: Ledger, id: ShopId, months: [YearMonth]) -> Pounds {
  months.sum(month => ledger.issues[month].charge(id))
}

// A period starts from what the one before it carried forward.
pub proof fn periods_follow_on(ledger: Ledger, id: ShopId, before: Period, next: Period) {
  require before.last.months_until(next.first) == 1
  claim sums_of(ledger, id, next).brought == sums_of(ledger, id, before).carried
}

// The balance is what the round sheets show.
pub proof fn all_months_end_at_the_balance(ledger: Ledger, id: ShopId) {
  claim sums_of(ledger, id, all_months).brought == 0
  claim sums_of(ledger, id, all_months).carried == ledger.balance(id)
}

pub fn total_of(accounts: [Account]) -> Sums {
  claim if every account in accounts { account.sums.adds_up() } { result.adds_up() }

  Sums {
    brought: accounts.sum(account => account.sums.brought),
    charged: accounts.sum(account => account.sums.charged),
    paid: accounts.sum(account => account.sums.paid),
    written_off: accounts.sum(account => account.sums.written_off),
    carried: accounts.sum(account => account.sums.carried),
  }
}

// Payments and write-offs clear the oldest charges first, whatever their dates.
fn oldest_uncleared(ledger: Ledger, id: ShopId) -> YearMonth? {
  spec months = ledger.months()
  spec cleared = ledger.payments_of(id).sum(payment => payment.amount)
  claim (result is none) == (ledger.balance(id) <= 0)
  claim if result is some(oldest) {
    any at, month in months {
      month == oldest
        and charges(ledger, id, months[..at]) <= cleared < charges(ledger, id, months[..at + 1])
    }
  }

  var unspent: Pounds = ledger.payments_of(id).sum(payment => payment.amount)
  for month in ledger.months() {
    unspent -= ledger.issues[month].charge(id)
    if unspent < 0 { return month }
  }

  none
}
