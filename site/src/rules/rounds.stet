// Sorts an issue's bundles by who takes them. A round that collects money also has what shops owe.
import time { YearMonth }
import ./entry { Copies }
import ./issue { Issue, ShopId, bundles_add_up }
import ./ledger { Ledger, Shop }
import ./money { Pounds, Price }

// An earlier issue whose returns are still at the shop. It has a `price` if the issue has one and
// the round collects money.
pub data Due { key month: YearMonth, left: Copies, price: Price? = none }

// `to_collect` has the oldest first. There's a `balance` just if the round collects money.
pub data Stop {
  key id: ShopId,
  shop: Shop,
  copies: Copies,
  to_collect: List<Due>,
  balance: Pounds? = none,
}

pub data Round { key volunteer: Text, stops: List<Stop> }

pub fn Round.copies(self) -> Int {
  claim result == carried([self])

  @stops.sum(stop => stop.copies)
}

pub fn Round.bundles(self) -> List<Stop> { @stops.filter(stop => stop.copies > 0) }

// It's none if the round collects no money. One shop's credit doesn't pay another's debt.
pub fn Round.debt(self) -> Pounds? {
  claim (result is none) == every stop in @stops { stop.balance is none }
  claim (result else 0)
    == @stops.sum(stop => if stop.balance is some(owed) and owed > 0 { owed } else { 0 })

  if @stops.all(stop => stop.balance is none) { return none }
  @stops.sum(stop => stop.debt())
}

fn Stop.debt(self) -> Pounds { max(@balance else 0, 0) }

pub spec fn carried(rounds: [Round]) -> Int {
  rounds.sum(round => round.stops.sum(stop => stop.copies))
}

// A shop won't have kept unsold copies for longer than this many months.
const months_kept = 3

// The shop's returns for `month` are uncollected, and that's one of the three before this issue.
spec fn is_due(ledger: Ledger, issue: Issue, id: ShopId, month: YearMonth) -> Bool {
  1 <= month.months_until(issue.month()) <= 3
    and ledger.entry(id, month) is some(entry)
    and entry.returned is none
}

// The stop has the shop's recorded bundle, and the returns that are due there.
spec fn is_as_recorded(ledger: Ledger, issue: Issue, stop: Stop) -> Bool {
  ledger.shops.get(stop.id) == stop.shop
    and stop.copies == issue.bundle(stop.id)
    and (every due in stop.to_collect {
      is_due(ledger, issue, stop.id, due.month)
        and ledger.entry(stop.id, due.month)?.delivered == due.left
    })
    and every month, _ in ledger.issues {
      if is_due(ledger, issue, stop.id, month) {
        any due in stop.to_collect { due.month == month }
      }
    }
}

spec fn has_no_money(stop: Stop) -> Bool {
  stop.balance is none and every due in stop.to_collect { due.price is none }
}

spec fn has_its_money(ledger: Ledger, stop: Stop) -> Bool {
  stop.balance == ledger.balance(stop.id)
    and every due in stop.to_collect { due.price == ledger.edition(due.month)?.price }
}

spec fn has_errand(ledger: Ledger, issue: Issue, id: ShopId) -> Bool {
  issue.entries.has(id) or any month, _ in ledger.issues { is_due(ledger, issue, id, month) }
}

spec fn is_visited(rounds: [Round], id: ShopId) -> Bool {
  any round in rounds {
    any stop in round.stops { stop.id == id }
  }
}

// A volunteer has one round, which has only their shops, and goes to none of them twice.
spec fn are_by_volunteer(rounds: [Round]) -> Bool {
  rounds.all_distinct(round => round.volunteer) and every round in rounds {
    round.stops.all_distinct(stop => stop.id)
      and every stop in round.stops { stop.shop.volunteer == round.volunteer }
  }
}

// The rounds that only leave bundles and collect returns.
pub fn rounds_of(ledger: Ledger, issue: Issue) -> List<Round> {
  claim every round in result {
    every stop in round.stops {
      is_as_recorded(ledger, issue, stop)
        and has_no_money(stop)
        and has_errand(ledger, issue, stop.id)
    }
  }

  // A shop with anything to leave or collect is visited, even if it has stopped.
  claim every id, _ in ledger.shops {
    if has_errand(ledger, issue, id) { is_visited(result, id) }
  }

  claim are_by_volunteer(result)

  // Every copy that a recorded issue left at a shop is carried by someone.
  claim if ledger.issues.get(issue.month()) == issue { carried(result) == issue.delivered() }

  by_volunteer(stops_of(ledger, issue))
}

// The rounds that collect money too, and so also go to each shop that owes.
pub fn money_rounds_of(ledger: Ledger, issue: Issue) -> List<Round> {
  claim every round in result {
    every stop in round.stops {
      is_as_recorded(ledger, issue, stop)
        and has_its_money(ledger, stop)
        and (has_errand(ledger, issue, stop.id) or ledger.balance(stop.id) > 0)
    }
  }

  claim every id, _ in ledger.shops {
    if has_errand(ledger, issue, id) or ledger.balance(id) > 0 { is_visited(result, id) }
  }

  claim are_by_volunteer(result)
  claim if ledger.issues.get(issue.month()) == issue { carried(result) == issue.delivered() }

  stops = stops_of(ledger, issue).map(stop => stop.with_money(ledger))
  prove every stop in stops {
    is_as_recorded(ledger, issue, stop) and has_its_money(ledger, stop)
  }

  prove every stop in stops {
    stop.to_collect.is_empty() or has_errand(ledger, issue, stop.id)
  }

  by_volunteer(stops)
}

// There's one for every shop, whether or not it has to be visited.
fn stops_of(ledger: Ledger, issue: Issue) -> List<Stop> {
  claim result.map(stop => stop.id) == ledger.shops.keys()
  claim every stop in result { is_as_recorded(ledger, issue, stop) and has_no_money(stop) }
  claim if ledger.issues.get(issue.month()) == issue {
    result.sum(stop => stop.copies) == issue.delivered()
  }

  proof if ledger.issues.get(issue.month()) == issue { bundles_add_up(issue, ledger.shops.keys()) }
  recent = ledger.months().filter(month => 1 <= month.months_until(issue.month()) <= months_kept)
  ledger.shops.keys().map(id => Stop {
    id,
    shop: ledger.shops[id],
    copies: issue.bundle(id),
    to_collect: recent.filter_map(month => due_at(ledger, id, month)),
  })
}

fn due_at(ledger: Ledger, id: ShopId, month: YearMonth) -> Due? {
  entry = try ledger.entry(id, month)
  if entry.returned is none { Due { month, left: entry.delivered } } else { none }
}

fn Stop.with_money(self, ledger: Ledger) -> Stop {
  claim result.to_collect.size == @to_collect.size

  Stop {
    ..self,
    to_collect: @to_collect.map(due => Due {
      ..due,
      price: ledger.issues[due.month].edition.price,
    }),
    balance: ledger.balance(@id),
  }
}

fn Stop.is_needed(self) -> Bool { @copies > 0 or not @to_collect.is_empty() or @debt() > 0 }

// It leaves out the stops that have nothing to leave or collect.
fn by_volunteer(stops: [Stop]) -> List<Round> {
  proved require stops.all_distinct(stop => stop.id)
  claim every round in result {
    every stop in round.stops { stops.has(stop) and stop.is_needed() }
  }

  claim every stop in stops {
    if stop.is_needed() { is_visited(result, stop.id) }
  }

  claim are_by_volunteer(result)
  claim carried(result) == stops.sum(stop => stop.copies)

  needed = stops.filter(stop => stop.is_needed())
  prove needed.all_distinct(stop => stop.id)
  groups = needed.group_by(stop => stop.shop.volunteer)
  proof sum_by_groups(needed, stop => stop.shop.volunteer, groups, stop => stop.copies)
  groups.map((volunteer, on_round) => Round { volunteer, stops: on_round })
}
