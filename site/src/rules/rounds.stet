// Sorts an issue's bundles by who takes them.
import time { YearMonth }
import ./entry { Copies }
import ./issue { Issue, ShopId, bundles_add_up }
import ./ledger { Ledger, Shop }
import ./money { Pounds }

// `to_collect` has the earlier issues whose returns are still at the shop, oldest first.
// `balance` is 0 on a round that has nothing to do with money.
pub data Stop {
  key id: ShopId,
  shop: Shop,
  copies: Copies,
  to_collect: List<YearMonth>,
  balance: Pounds,
}

pub data Round { key volunteer: Text, stops: List<Stop> }

pub fn Round.copies(self) -> Int {
  claim result == carried([self])

  @stops.sum(stop => stop.copies)
}

pub fn Round.bundles(self) -> List<Stop> { @stops.filter(stop => stop.copies > 0) }

// One shop's credit doesn't pay another's debt.
pub fn Round.debt(self) -> Pounds {
  claim result == @stops.sum(stop => if stop.balance > 0 { stop.balance } else { 0 })

  @stops.filter(stop => stop.balance > 0).sum(stop => stop.balance)
}

pub spec fn carried(rounds: [Round]) -> Int {
  rounds.sum(round => round.stops.sum(stop => stop.copies))
}

// A shop won't have kept unsold copies for longer than this many months.
const months_kept = 3

// The shop's returns for `month` are uncollected, and that's one of the three before this issue.
spec fn is_due(ledger: Ledger, issue: Issue, id: ShopId, month: YearMonth) -> Bool {
  1 <= month.months_until(issue.month()) <= 3
    and ledger.entry(id, month) is some(entry)
    and entry.returned is none
}

// The stop has the shop's recorded bundle, and the returns that are due there.
spec fn is_as_recorded(ledger: Ledger, issue: Issue, stop: Stop) -> Bool {
  ledger.shops.get(stop.id) == stop.shop
    and stop.copies == issue.bundle(stop.id)
    and (every month in stop.to_collect { is_due(ledger, issue, stop.id, month) })
    and every month, _ in ledger.issues {
      if is_due(ledger, issue, stop.id, month) { stop.to_collect.has(month) }
    }
}

spec fn has_errand(ledger: Ledger, issue: Issue, id: ShopId, with_money: Bool) -> Bool {
  issue.entries.has(id)
    or (with_money and ledger.balance(id) > 0)
    or any month, _ in ledger.issues { is_due(ledger, issue, id, month) }
}

pub fn rounds_of(ledger: Ledger, issue: Issue, with_money: Bool = false) -> List<Round> {
  claim every round in result {
    every stop in round.stops {
      stop.shop.volunteer == round.volunteer
        and is_as_recorded(ledger, issue, stop)
        and has_errand(ledger, issue, stop.id, with_money)
        and stop.balance == if with_money { ledger.balance(stop.id) } else { 0 }
    }
  }

  // A shop with anything to leave or collect is visited, even if it has stopped.
  claim every id, _ in ledger.shops {
    if has_errand(ledger, issue, id, with_money) {
      any round in result {
        any stop in round.stops { stop.id == id }
      }
    }
  }

  // A volunteer has one round, and it goes to no shop twice.
  claim result.all_distinct(round => round.volunteer)
  claim every round in result { round.stops.all_distinct(stop => stop.id) }

  // Every copy that a recorded issue left at a shop is carried by someone.
  claim if ledger.issues.get(issue.month()) == issue { carried(result) == issue.delivered() }

  stops = stops_of(ledger, issue, with_money)
  groups = stops.group_by(stop => stop.shop.volunteer)
  proof sum_by_groups(stops, stop => stop.shop.volunteer, groups, stop => stop.copies)
  proof if ledger.issues.get(issue.month()) == issue { bundles_add_up(issue, ledger.shops.keys()) }
  groups.map((volunteer, on_round) => Round { volunteer, stops: on_round })
}

// A shop that gets no bundle is still a stop if it has returns or a debt to collect.
fn stops_of(ledger: Ledger, issue: Issue, with_money: Bool) -> List<Stop> {
  claim every stop in result {
    is_as_recorded(ledger, issue, stop)
      and has_errand(ledger, issue, stop.id, with_money)
      and stop.balance == if with_money { ledger.balance(stop.id) } else { 0 }
  }

  claim every id, _ in ledger.shops {
    if has_errand(ledger, issue, id, with_money) {
      any stop in result { stop.id == id }
    }
  }

  claim result.all_distinct(stop => stop.id)
  claim result.sum(stop => stop.copies) == ledger.shops.keys().sum(id => issue.bundle(id))

  recent = ledger.months().filter(month => 1 <= month.months_until(issue.month()) <= months_kept)
  var stops = List<Stop>()
  for id, shop in ledger.shops {
    invariant every stop in stops { not _rest.has(stop.id) }
    invariant stops.all_distinct(stop => stop.id)

    to_collect =
      recent.filter(month => ledger.entry(id, month) is some(entry) and entry.returned is none)
    balance: Pounds = if with_money { ledger.balance(id) } else { 0 }
    if issue.bundle(id) == 0 and to_collect.is_empty() and balance <= 0 { continue }
    stops.push(Stop { id, shop, copies: issue.bundle(id), to_collect, balance })
  }

  stops
}
