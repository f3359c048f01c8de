import time { YearMonth }
import ./division { divide }
import ./ledger { Shop }
import ./odds { Chance }

// A copy that sells brings £1, and each costs 30p. So a copy pays if its chance is over 30%.
fn outlook(batch: Batch) -> Outlook {
  spare = Odds([900_000, 800_000, 500_000, 400_000, 350_000, 100_000, 50_000])
  Outlook { committed: 100, spare, prices: Prices { takings: 1.00, copy_cost: 0.30, batch } }
}

test "the best run has every copy that's likely enough to cover its cost" {
  expect outlook(1).best_run(100) == 105
  expect outlook(1).best_run(500) == 105
}

test "a batch is advised only if it pays as a whole" {
  expect outlook(2).best_run(102) == 104
  expect outlook(3).best_run(100) == 103  // The next three bring 85p, and cost 90p.
  expect outlook(25).best_run(101) == 101
}

test "a change gives the extra sales, their takings and their cost" {
  expect outlook(2).change(102, 104)
    == Change { run: 104, copies: 2, sales: 900_000, takings: 0.90, cost: 0.60, gain: 0.30 }
  expect outlook(2).change(107, 105)
    == Change { run: 105, copies: -2, sales: -150_000, takings: -0.15, cost: -0.60, gain: 0.45 }
}

test "free copies aren't advised once none of them could sell" {
  free = Outlook { ..outlook(1), prices: Prices { takings: 1.00, copy_cost: 0.00, batch: 1 } }
  expect free.best_run(100) == 107
  expect free.best_run(200) == 200
}

type Few = Int where 0 <= it <= 6
type Pile = List<Chance> where it.size <= 8

// `extra` is how far above its promise the stall's bundle is set by hand.
data Stall { minimum: Few, is_open: Bool, pile: Pile, extra: Few? = none }

type Stalls = List<Stall> where it.size <= 4

test "the advice holds for the issues that would really be divided" (
  stalls: Stalls,
  spare: Few,
  takings: Few,
  cost: Few,
  batch: Few,
) {
  var ledger = Ledger(), odds = Map<ShopId, Odds>(), by_hand = Map<ShopId, Copies>()
  for stall in stalls + [Stall { minimum: 1, is_open: true, pile: [900_000, 600_000, 300_000] }] {
    id = ledger.add_shop(Shop { name: "Siop", minimum: stall.minimum, is_open: stall.is_open })
    odds[id] = Odds(stall.pile)
    if stall.extra is some(extra) { by_hand[id] = stall.minimum + extra }
  }

  edition = Edition { month: YearMonth { year: 2026, month: 3 }, subscriptions: 7, reserved: 2 }
  prices = Prices {
    takings: Pounds.units(30 * takings),
    copy_cost: Pounds.units(10 * cost),
    batch: batch + 1,
  }

  shortest =
    10 + stalls.filter(stall => stall.is_open).sum(stall => stall.minimum + (stall.extra else 0))
  run = shortest + spare
  found = outlook_for(ledger, edition, by_hand, odds, prices)
  expect found.committed == shortest

  // Fifty spare copies are more than could ever sell.
  var sales = Map<Int, Int>()
  for other in shortest..=shortest + 50 {
    divided = divide(ledger, edition, by_hand, other, odds)
    sales[other] = odds.keys().sum(id => odds[id].sales(divided.bundle(id)))
  }

  advised = found.best_run(run)
  for other, sold in sales {
    expect found.change(run, other).sales == sold - sales[run]
    gain = (sold - sales[advised]) * 30 * takings - (other - advised) * 10 * cost * certain
    expect gain < certain or (other - run) % prices.batch != 0
  }
}
