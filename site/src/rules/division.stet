// Divides a print run. The answer is the issue as it will go into the grid, so the plan, the labels
// and the record can't disagree.
import ./entry { Copies, Entry }
import ./issue { Edition, Issue, ShopId }
import ./ledger { Ledger }
import ./odds { Odds }
import ./sharing { Outlet, share }

// The bundles that the treasurer has set. A figure only counts if its shop is open.
pub type ByHand = Map<ShopId, Copies>

// A run that's too short is refused, since no promise or figure is cut to make it fit. One is too
// long if copies are left over when every bundle is set by hand.
pub type Problem =
  | too_short(needed: Int)
  | too_long(needed: Int)
  | below_promise(id: ShopId)
  | no_shops

// The open shops that have no figure, and so share the rest of the run, in the ledger's order.
pub fn sharers(ledger: Ledger, by_hand: ByHand) -> List<ShopId> {
  claim every id in result {
    ledger.shops.get(id)?.is_open == true and not by_hand.has(id)
  }

  claim every id, shop in ledger.shops {
    if shop.is_open and not by_hand.has(id) { result.has(id) }
  }

  claim result.all_distinct(id => id)
  claim if by_hand.is_empty() { result == ledger.open_shops() }

  ledger.open_shops().filter(id => not by_hand.has(id))
}

// The other open shops.
pub fn set_shops(ledger: Ledger, by_hand: ByHand) -> List<ShopId> {
  ledger.open_shops().filter(id => by_hand.has(id))
}

pub fn copies_by_hand(ledger: Ledger, by_hand: ByHand) -> Int {
  set_shops(ledger, by_hand).sum(id => by_hand[id])
}

// The copies that are spoken for before any are shared. A figure takes the place of a promise.
pub fn committed(ledger: Ledger, edition: Edition, by_hand: ByHand) -> Int {
  spec in_shops = ledger.open_shops().sum(id => by_hand.get(id) else ledger.shops[id].minimum)
  claim result == edition.subscriptions + edition.reserved + in_shops
  claim in_shops
    == copies_by_hand(ledger, by_hand)
      + sharers(ledger, by_hand).sum(id => ledger.shops[id].minimum)

  promised = sharers(ledger, by_hand).sum(id => ledger.shops[id].minimum)
  edition.subscriptions + edition.reserved + copies_by_hand(ledger, by_hand) + promised
}

// The shops that share the run. `odds` has every shop's.
pub fn outlets_of(ledger: Ledger, by_hand: ByHand, odds: Map<ShopId, Odds>) -> List<Outlet> {
  claim result.size == sharers(ledger, by_hand).size
  claim every i, id in sharers(ledger, by_hand) {
    result[i].minimum == ledger.shops[id].minimum and odds.get(id) == result[i].odds
  }

  sharers(ledger, by_hand).map(id => Outlet { minimum: ledger.shops[id].minimum, odds: odds[id] })
}

pub fn divide(
  ledger: Ledger,
  edition: Edition,
  by_hand: ByHand,
  run: Copies,
  odds: Map<ShopId, Odds>,
) -> Issue {
  spec spare = run - committed(ledger, edition, by_hand)
  spec breaks_a_promise = any id, shop in ledger.shops {
    shop.is_open and by_hand.get(id) is some(figure) and figure < shop.minimum
  }

  claim succeeds
    == (not ledger.open_shops().is_empty()
      and not breaks_a_promise
      and if sharers(ledger, by_hand).is_empty() { spare == 0 } else { spare >= 0 })

  // Bundles, subscriptions and reserved copies add up exactly to the run, which the issue keeps.
  claim if succeeds { result.edition == Edition { ..edition, kept_run: run } }
  claim if succeeds { result.sum_of_parts() == run and result.unaccounted() == 0 }

  // A shop with a figure gets just that, whatever the run.
  claim if succeeds {
    every id, shop in ledger.shops {
      if shop.is_open and by_hand.get(id) is some(figure) { result.bundle(id) == figure }
    }
  }

  // Each open shop has at least its promise, and nothing goes anywhere else.
  claim if succeeds {
    every id, shop in ledger.shops {
      if shop.is_open { result.bundle(id) >= shop.minimum }
    }
  }

  claim if succeeds {
    every id, _ in result.entries { ledger.shops.get(id)?.is_open == true }
  }

  // No copy beyond a promise would have a better chance in another of the shops that share.
  claim if succeeds {
    every from in sharers(ledger, by_hand) {
      every to in sharers(ledger, by_hand) {
        result.bundle(from) <= ledger.shops[from].minimum
          or odds[from].after(result.bundle(from) - 1) >= odds[to].after(result.bundle(to))
      }
    }
  }

  // A bundle that has only just gone out can't pass for a sellout.
  claim if succeeds {
    every _, entry in result.entries { entry.returned is none }
  }

  // Their bundles are those that `share` gives, so what's proved of those is true of the issue.
  claim if succeeds {
    every i, id in sharers(ledger, by_hand) {
      result.bundle(id) == share(outlets_of(ledger, by_hand, odds), spare)[i]
    }
  }

  (sharing, set) = (sharers(ledger, by_hand), set_shops(ledger, by_hand))
  needed = committed(ledger, edition, by_hand)
  if ledger.open_shops().is_empty() { fail Problem.no_shops }
  if set.first_where(id => by_hand[id] < ledger.shops[id].minimum) is some(id) {
    fail Problem.below_promise(id)
  }

  if run < needed { fail Problem.too_short(needed) }
  if run > needed and sharing.is_empty() { fail Problem.too_long(needed) }
  shared = share(outlets_of(ledger, by_hand, odds), run - needed)
  figures = set.map(id => Size(by_hand[id]))
  prove figures.sum() == copies_by_hand(ledger, by_hand)
  prove shared.sum() == sharing.sum(id => ledger.shops[id].minimum) + run - needed
  prove shared.sum() + figures.sum() == run - edition.subscriptions - edition.reserved
  (ids, bundles) = (sharing + set, shared + figures)
  prove every id, shop in ledger.shops { not shop.is_open or ids.has(id) }
  prove every i, id in ids { not by_hand.has(id) or bundles[i] == by_hand[id] }
  prove every i, id in ids { bundles[i] >= ledger.shops[id].minimum }
  Issue { edition: Edition { ..edition, kept_run: run }, entries: entries_for(ids, bundles) }
}

fn entries_for(ids: [ShopId], bundles: [Size]) -> Map<ShopId, Entry> {
  proved require ids.size == bundles.size
  proved require every later in 0..ids.size {
    every earlier in 0..later { ids[earlier] != ids[later] }
  }

  claim result.values().sum(entry => entry.delivered) == bundles.sum()
  claim every i, id in ids { (result.get(id)?.delivered else 0) == bundles[i] }
  claim every id, entry in result { ids.has(id) and entry.returned is none }

  var entries = Map<ShopId, Entry>()
  for i, id in ids {
    invariant entries.values().sum(entry => entry.delivered) == bundles[..i].sum()
    invariant every done in 0..i { (entries.get(ids[done])?.delivered else 0) == bundles[done] }
    invariant every other, entry in entries { ids[..i].has(other) and entry.returned is none }

    if bundles[i] > 0 { entries[id] = Entry { delivered: bundles[i] } }
  }

  entries
}
