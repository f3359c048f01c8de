// Divides a print run. The answer is the issue as it will go into the grid, so the plan, the labels
// and the record can't disagree.
import ./entry { Copies, Entry }
import ./issue { Edition, Issue, ShopId }
import ./ledger { Ledger }
import ./odds { Odds }
import ./sharing { Outlet, share }

// A run that's too short is refused, since no promise is cut to make it fit.
pub type Problem = too_short(needed: Int) | no_shops

// The copies that are spoken for before any are shared.
pub fn committed(ledger: Ledger, edition: Edition) -> Int {
  edition.subscriptions + edition.reserved + ledger.open_shops().sum(id => ledger.shops[id].minimum)
}

// The open shops, in the ledger's order. `odds` has every shop's.
pub fn outlets_of(ledger: Ledger, odds: Map<ShopId, Odds>) -> List<Outlet> {
  claim result.size == ledger.open_shops().size
  claim every i, id in ledger.open_shops() {
    result[i].minimum == ledger.shops[id].minimum and odds.get(id) == result[i].odds
  }

  ledger.open_shops().map(id => Outlet { minimum: ledger.shops[id].minimum, odds: odds[id] })
}

pub fn divide(ledger: Ledger, edition: Edition, run: Copies, odds: Map<ShopId, Odds>) -> Issue {
  claim succeeds == (run >= committed(ledger, edition) and not ledger.open_shops().is_empty())

  // Bundles, subscriptions and reserved copies add up exactly to the run, which the issue keeps.
  claim if succeeds { result.edition == Edition { ..edition, kept_run: run } }
  claim if succeeds { result.sum_of_parts() == run and result.unaccounted() == 0 }

  // Each open shop has at least its promise, and nothing goes anywhere else.
  claim if succeeds {
    every id, shop in ledger.shops {
      if shop.is_open { result.bundle(id) >= shop.minimum }
    }
  }

  claim if succeeds {
    every id, _ in result.entries { ledger.shops.get(id)?.is_open == true }
  }

  // No copy beyond a promise would have a better chance in another shop.
  claim if succeeds {
    every from in ledger.open_shops() {
      every to in ledger.open_shops() {
        result.bundle(from) <= ledger.shops[from].minimum
          or odds[from].after(result.bundle(from) - 1) >= odds[to].after(result.bundle(to))
      }
    }
  }

  // A bundle that has only just gone out can't pass for a sellout.
  claim if succeeds {
    every _, entry in result.entries { entry.returned is none }
  }

  // The bundles are those that `share` gives, so what's proved of those is true of the issue.
  claim if succeeds {
    every i, id in ledger.open_shops() {
      result.bundle(id) == share(outlets_of(ledger, odds), run - committed(ledger, edition))[i]
    }
  }

  ids = ledger.open_shops()
  needed = committed(ledger, edition)
  if ids.is_empty() { fail Problem.no_shops }
  if run < needed { fail Problem.too_short(needed) }
  bundles = share(outlets_of(ledger, odds), run - needed)
  Issue { edition: Edition { ..edition, kept_run: run }, entries: entries_for(ids, bundles) }
}

fn entries_for(ids: [ShopId], bundles: [Size]) -> Map<ShopId, Entry> {
  proved require ids.size == bundles.size
  proved require every later in 0..ids.size {
    every earlier in 0..later { ids[earlier] != ids[later] }
  }

  claim result.values().sum(entry => entry.delivered) == bundles.sum()
  claim every i, id in ids { (result.get(id)?.delivered else 0) == bundles[i] }
  claim every id, entry in result { ids.has(id) and entry.returned is none }

  var entries = Map<ShopId, Entry>()
  for i, id in ids {
    invariant entries.values().sum(entry => entry.delivered) == bundles[..i].sum()
    invariant every done in 0..i { (entries.get(ids[done])?.delivered else 0) == bundles[done] }
    invariant every other, entry in entries { ids[..i].has(other) and entry.returned is none }

    if bundles[i] > 0 { entries[id] = Entry { delivered: bundles[i] } }
  }

  entries
}
