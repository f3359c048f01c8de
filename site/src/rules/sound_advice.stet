// Proves that the advice on the print run is about the issues that `divide` would really make. Its
// sales and profits are defined here shop by shop, apart from the sums in Outlook. A bundle that's
// set by hand sells as many in any run, so they leave it out. None of this is run.
import ./best_sharing { no_other_bundles_sell_more, sales }
import ./division { ByHand, committed, copies_by_hand, divide, outlets_of, set_shops, sharers }
import ./entry { Copies }
import ./issue { Edition, Issue, ShopId, bundles_add_up }
import ./ledger { Ledger }
import ./odds { Odds, certain, expected_sales }
import ./outlook { Prices, outlook_for }
import ./pooling { pool_sells_as_bundles_do, promised_sales }
import ./sharing { Outlet, share }

// What these shops can be expected to sell of an issue, in millionths of a copy.
spec fn sold_by(ids: [ShopId], odds: Map<ShopId, Odds>, issue: Issue) -> Int {
  ids.sum(id => if odds.get(id) is some(own) { expected_sales(own, issue.bundle(id)) } else { 0 })
}

proof fn sold_is_sales(
  ids: [ShopId],
  odds: Map<ShopId, Odds>,
  issue: Issue,
  outlets: [Outlet],
  bundles: [Size],
  count: Size,
) {
  require outlets.size == ids.size and bundles.size == ids.size and count <= ids.size
  require every i, id in ids {
    odds.get(id) == outlets[i].odds and issue.bundle(id) == bundles[i]
  }

  claim sold_by(ids[..count], odds, issue) == sales(outlets, bundles, count)
  decreases count

  if count > 0 { sold_is_sales(ids, odds, issue, outlets, bundles, count - 1) }
}

// An outlook's sales are those of the divided issue, less those of the promised copies.
pub proof fn outlook_has_divided_sales(
  ledger: Ledger,
  edition: Edition,
  by_hand: ByHand,
  odds: Map<ShopId, Odds>,
  prices: Prices,
  run: Copies,
) {
  require outlook_for(ledger, edition, by_hand, odds, prices) returns _
  require divide(ledger, edition, by_hand, run, odds) returns _
  claim sold_by(sharers(ledger, by_hand), odds, divide(ledger, edition, by_hand, run, odds))
    == promised_sales(outlets_of(ledger, by_hand, odds))
      + outlook_for(ledger, edition, by_hand, odds, prices).sales(run)

  outlets = outlets_of(ledger, by_hand, odds)
  spare = run - committed(ledger, edition, by_hand)
  if not outlets.is_empty() { pool_sells_as_bundles_do(outlets, spare) }

  // That's about the bundles that `share` gives, which are the issue's.
  ids = sharers(ledger, by_hand)
  sold_is_sales(
    ids,
    odds,
    divide(ledger, edition, by_hand, run, odds),
    outlets,
    share(outlets, spare),
    ids.size,
  )
}

// The issue is some way to divide this run among the open shops that keeps their promises, and
// the figures that were set by hand.
spec fn is_a_division(
  ledger: Ledger,
  edition: Edition,
  by_hand: ByHand,
  run: Copies,
  issue: Issue,
) -> Bool {
  issue.entries.values().sum(entry => entry.delivered) + edition.subscriptions + edition.reserved
      == run
    and (every id, _ in issue.entries { ledger.shops.get(id)?.is_open == true })
    and (every id in set_shops(ledger, by_hand) { by_hand.get(id) == issue.bundle(id) })
    and every id, shop in ledger.shops { not shop.is_open or issue.bundle(id) >= shop.minimum }
}

pub proof fn no_other_division_sells_more(
  ledger: Ledger,
  edition: Edition,
  by_hand: ByHand,
  odds: Map<ShopId, Odds>,
  run: Copies,
  other: Issue,
) {
  require divide(ledger, edition, by_hand, run, odds) returns _
  require is_a_division(ledger, edition, by_hand, run, other)
  claim sold_by(sharers(ledger, by_hand), odds, other)
    <= sold_by(sharers(ledger, by_hand), odds, divide(ledger, edition, by_hand, run, odds))

  ids = sharers(ledger, by_hand)
  if ids.is_empty() { return }
  outlets = outlets_of(ledger, by_hand, odds)
  spare = run - committed(ledger, edition, by_hand)
  others = ids.map(id => Size(other.bundle(id)))
  bundles_add_up(other, ledger.open_shops())

  // The copies that aren't set by hand are the sharers'.
  prove set_shops(ledger, by_hand).sum(id => other.bundle(id)) == copies_by_hand(ledger, by_hand)
  prove ledger.open_shops().sum(id => other.bundle(id))
    == ids.sum(id => other.bundle(id)) + set_shops(ledger, by_hand).sum(id => other.bundle(id))
  prove others.sum() == ids.sum(id => other.bundle(id))
  prove sharing.promised(outlets) == ids.sum(id => ledger.shops[id].minimum)
  prove committed(ledger, edition, by_hand)
    == edition.subscriptions
      + edition.reserved
      + copies_by_hand(ledger, by_hand)
      + sharing.promised(outlets)
  prove others.sum()
    == run - edition.subscriptions - edition.reserved - copies_by_hand(ledger, by_hand)
  prove sharing.keeps_promises(outlets, others)
  no_other_bundles_sell_more(outlets, spare, others)
  sold_is_sales(ids, odds, other, outlets, others, ids.size)
  sold_is_sales(
    ids,
    odds,
    divide(ledger, edition, by_hand, run, odds),
    outlets,
    share(outlets, spare),
    ids.size,
  )
}

// The shops' expected takings less the cost of the run, in millionths of a penny.
spec fn profit_of(
  ledger: Ledger,
  by_hand: ByHand,
  odds: Map<ShopId, Odds>,
  prices: Prices,
  run: Copies,
  issue: Issue,
) -> Int {
  sold_by(sharers(ledger, by_hand), odds, issue) * prices.takings.units
    - run * prices.copy_cost.units * certain
}

// No other run of whole batches, however it's divided, can be expected to make a penny more than
// the advised run does.
pub proof fn advised_run_pays_best(
  ledger: Ledger,
  edition: Edition,
  by_hand: ByHand,
  odds: Map<ShopId, Odds>,
  prices: Prices,
  run: Copies,
  advised: Copies,
  other_run: Copies,
  other: Issue,
) {
  require outlook_for(ledger, edition, by_hand, odds, prices) returns _
  require run >= committed(ledger, edition, by_hand)
    and advised == outlook_for(ledger, edition, by_hand, odds, prices).best_run(run)
  require divide(ledger, edition, by_hand, advised, odds) returns _
  require divide(ledger, edition, by_hand, other_run, odds) returns _
  require (other_run - run) % prices.batch == 0
    and is_a_division(ledger, edition, by_hand, other_run, other)
  claim profit_of(ledger, by_hand, odds, prices, other_run, other)
    < profit_of(
      ledger,
      by_hand,
      odds,
      prices,
      advised,
      divide(ledger, edition, by_hand, advised, odds),
    ) + certain

  no_other_division_sells_more(ledger, edition, by_hand, odds, other_run, other)
  outlook_has_divided_sales(ledger, edition, by_hand, odds, prices, other_run)
  outlook_has_divided_sales(ledger, edition, by_hand, odds, prices, advised)

  // The promised copies bring in the same for both runs, and rounding loses less than a penny.
  outlook = outlook_for(ledger, edition, by_hand, odds, prices)
  prove outlook.profit(other_run) <= outlook.profit(advised)
  spec ids = sharers(ledger, by_hand)
  spec promised = promised_sales(outlets_of(ledger, by_hand, odds))
  prove sold_by(ids, odds, divide(ledger, edition, by_hand, advised, odds)) * prices.takings.units
    == promised * prices.takings.units + outlook.sales(advised) * prices.takings.units
}
