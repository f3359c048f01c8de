// The accounts against a notebook that's kept in pence, after any run of changes.
import json
import time { YearMonth }
import ./account { account_of }
import ./entry { Entry }
import ./issue { Edition, Issue }
import ./ledger { Ledger, Shop }
import ./money { Pounds, Price }
import ./payment { Kind, Payment }
import ./period { Period }
import ./rounds { money_rounds_of }
import ./statement { lines_of }

// With so few of each, steps often meet, and dates often tie.
type Few = Int where 1 <= it <= 3
type Small = Int where 0 <= it <= 3
type Pence = Int where 1 <= it <= 12

data Jotting { is_write_off: Bool, shop: Few, month: Few, day: Few, pence: Pence }

// A correction or a removal names a jotting by its position.
type Step =
  | count(Few, Few, Small?)
  | price(Few, Small?)
  | add(Jotting)
  | correct(Small, Jotting)
  | remove(Small)

const left = 3

// November, December and January.
fn month_of(number: Int) -> YearMonth {
  YearMonth { year: 2026, month: 10 }.plus_months(number) else panic("it's a small number")
}

fn Jotting.payment(self) -> Payment {
  kind: Kind = if @is_write_off { :written_off } else { :paid }
  date = month_of(@month).first_day().with_day(@day)
  Payment { kind, shop: @shop, date, amount: Pounds.units(@pence) }
}

// Returns false if the step was refused.
fn follow(edit ledger: Ledger, step: Step) -> Bool {
  ids = ledger.payments.keys()
  {
    match step {
      :count(shop, month, back) =>
        ledger.set_entry(shop, month_of(month), Entry { delivered: left, returned: back })
      :price(month, pence) => {
        seen = copy ledger.issues[month_of(month)].edition
        price = if pence is some(units) { Price.of(Pounds.units(units)) } else { none }
        ledger.change_edition(seen, Edition { ..seen, price })
      }
      :add(jotting) => _ = ledger.add_payment(jotting.payment())
      :correct(at, jotting) if at < ids.size =>
        ledger.change_payment(ids[at], copy ledger.payments[ids[at]], jotting.payment())
      :remove(at) if at < ids.size => ledger.remove_payment(ids[at])
      else => return false
    }
  } catch :more_than_owed {
    return false
  }

  true
}

// `backs` is by shop and month, and lacks a bundle that hasn't been collected.
data Notebook {
  prices: Map<Int, Int> = Map(),
  backs: Map<(Int, Int), Int> = Map(),
  jottings: List<Jotting> = [],
}

fn Notebook.charge(self, shop: Int, month: Int) -> Int? {
  (left - try @backs.get((shop, month))) * try @prices.get(month)
}

// Goes through the calendar a day at a time, and gives each change to the shop's debt.
fn Notebook.changes(self, shop: Int, first: Int, last: Int) -> List<Int> {
  var changes = List<Int>()
  for month in first..=last {
    if @charge(shop, month) is some(pence) { changes.push(pence) }
    for day in 1..=3 {
      for it in @jottings {
        if it.shop == shop and it.month == month and it.day == day { changes.push(-it.pence) }
      }
    }
  }

  changes
}

fn Notebook.owed(self, shop: Int) -> Int { @changes(shop, 1, 3).sum() }

fn Notebook.written_off(self, shop: Int) -> Int {
  @jottings.filter(it => it.shop == shop and it.is_write_off).sum(it => it.pence)
}

// Each penny that has been paid or written off crosses out the oldest penny that was charged.
fn Notebook.oldest_uncleared(self, shop: Int) -> YearMonth? {
  pennies = [1, 2, 3].flat_map(month => List.filled(@charge(shop, month) else 0, month))
  month_of(try pennies.get(@jottings.filter(it => it.shop == shop).sum(it => it.pence)))
}

fn Notebook.after(self, step: Step) -> Notebook? {
  var next = copy self
  match step {
    :count(shop, month, some(back)) => next.backs[(shop, month)] = back
    :count(shop, month, none) => _ = next.backs.swap_remove((shop, month))
    :price(month, some(pence)) => next.prices[month] = pence
    :price(month, none) => _ = next.prices.swap_remove(month)
    :add(jotting) => next.jottings.push(jotting)
    :correct(at, jotting) if at < @jottings.size => next.jottings[at] = jotting
    :remove(at) if at < @jottings.size => _ = next.jottings.remove(at)
    else => return none
  }

  if [1, 2, 3].any(shop => next.written_off(shop) > @written_off(shop) and next.owed(shop) < 0) {
    return none
  }

  next
}

fn expect_to_agree(ledger: Ledger, notebook: Notebook, shop: Int, first: Int, last: Int) {
  period = Period { first: month_of(first), last: month_of(last) }
  account = account_of(ledger, shop, period)
  within = notebook.jottings.filter(it => it.shop == shop and first <= it.month <= last)
  changes = notebook.changes(shop, first, last)
  expect account.sums.brought.units == notebook.changes(shop, 1, first - 1).sum()
  expect account.sums.charged.units == changes.filter(pence => pence > 0).sum()
  expect account.sums.paid.units == within.filter(it => not it.is_write_off).sum(it => it.pence)
  expect account.sums.written_off.units == within.filter(it => it.is_write_off).sum(it => it.pence)
  expect account.sums.carried.units == notebook.changes(shop, 1, last).sum()
  expect account.oldest_uncleared == notebook.oldest_uncleared(shop)
  expect account.still_out
    == left * notebook.prices.count((month, _) => not notebook.backs.has((shop, month)))
  expect lines_of(ledger, shop, period).map(line => line.item.change().units) == changes
}

type Steps = List<Step> where it.size <= 40

test "accounts, statements and rounds agree with a notebook, and read back from a backup" (
  steps: Steps,
) {
  var ledger = Ledger(), notebook = Notebook {}, opening = List<Step>()
  for shop in 1..=3 { ledger.add_shop(Shop { name: "Siop {shop}" }) }
  for month in [3, 1, 2] {
    ledger.add_issue(Issue { edition: Edition { month: month_of(month) } })
    opening.push(:price(month, month))
    for shop in 1..=3 { opening.push(:count(shop, month, shop - 1)) }
  }

  for step in opening + steps {
    next = notebook.after(step)
    expect follow(edit ledger, step) == (next is not none)
    if next is some(changed) { notebook = changed }
  }

  restored = json.decode<Ledger>(json.encode(ledger))
  expect restored.payments.values() == notebook.jottings.map(it => it.payment())
  for shop in 1..=3 {
    for first in 1..=3 {
      for last in first..=3 { expect_to_agree(restored, notebook, shop, first, last) }
    }
  }

  round = money_rounds_of(restored, restored.issues[month_of(3)])[0]
  expect round.stops.map(stop => stop.balance?.units)
    == [1, 2, 3].map(shop => some(notebook.owed(shop)))
  expect round.debt()?.units == [1, 2, 3].sum(shop => max(0, notebook.owed(shop)))
}
