// Proves that the spare copies' chances, pooled and sorted, add up to just what the shops' bundles
// are expected to sell beyond their promises. None of this is run.
//
// Draw a bar across the chances. Any `n` copies are worth at most `n` times the bar, plus all that
// stands above it. They're worth exactly that if they're the copies that reach the bar. The pool
// and the bundles each meet that bound at a bar of their own, so neither is worth less.
import ./best_sharing { sales }
import ./entry { Copies }
import ./odds { Chance, Odds, chances_from, expected_sales }
import ./sharing { Outlet, keeps_promises, likeliest, share, spare_odds }

spec fn above(chances: [Chance], bar: Int) -> Int { chances.sum(chance => max(chance - bar, 0)) }

spec fn pool(outlets: [Outlet]) -> [Chance] {
  outlets.flat_map(outlet => chances_from(outlet.odds, outlet.minimum))
}

// Of the copies after the first `from`, those up to `to` reach the bar, and no others pass it.
spec fn stops_at_bar(odds: Odds, from: Size, to: Size, bar: Int) -> Bool {
  odds.after(to) <= bar and (to <= from or odds.after(to - 1) >= bar)
}

pub spec fn promised_sales(outlets: [Outlet]) -> Int {
  outlets.sum(outlet => expected_sales(outlet.odds, outlet.minimum))
}

pub proof fn pool_sells_as_bundles_do(outlets: [Outlet], spare: Copies) {
  require not outlets.is_empty()
  claim promised_sales(outlets) + expected_sales(spare_odds(outlets), spare)
    == sales(outlets, share(outlets, spare), outlets.size)

  bundles = share(outlets, spare)
  next = likeliest(outlets, bundles)
  pooled = spare_odds(outlets)
  compare_at(outlets, bundles, pooled, spare, outlets[next].odds.after(bundles[next]))
  compare_at(outlets, bundles, pooled, spare, pooled.after(spare))
}

proof fn compare_at(outlets: [Outlet], bundles: [Size], pooled: Odds, spare: Copies, bar: Chance) {
  require keeps_promises(outlets, bundles) and is_permutation(pooled.chances, pool(outlets))
  require bundles.sum() == outlets.sum(outlet => outlet.minimum) + spare

  spec from_shops = sales(outlets, bundles, outlets.size) - promised_sales(outlets)
  claim if stops_at_bar(pooled, 0, spare, bar) { from_shops <= expected_sales(pooled, spare) }
  claim if every i, outlet in outlets {
    stops_at_bar(outlet.odds, outlet.minimum, bundles[i], bar)
  } {
    from_shops >= expected_sales(pooled, spare)
  }

  // Sorting the pool doesn't change how much of it stands above the bar.
  permutation_sum(pooled.chances, pool(outlets), chance => max(chance - bar, 0))
  pile_is_bounded(pooled, 0, spare, bar)
  shops_are_bounded(outlets, bundles, bar, outlets.size)
}

proof fn shops_are_bounded(outlets: [Outlet], bundles: [Size], bar: Chance, count: Size) {
  require keeps_promises(outlets, bundles) and count <= outlets.size

  spec worth = sales(outlets, bundles, count) - promised_sales(outlets[..count])
  spec spare = bundles[..count].sum() - outlets[..count].sum(outlet => outlet.minimum)
  spec bound = spare * bar + above(pool(outlets[..count]), bar)
  claim worth <= bound
  claim if every i, outlet in outlets {
    stops_at_bar(outlet.odds, outlet.minimum, bundles[i], bar)
  } {
    worth == bound
  }

  decreases count

  if count == 0 { return }
  last = count - 1
  shops_are_bounded(outlets, bundles, bar, last)
  pile_is_bounded(outlets[last].odds, outlets[last].minimum, bundles[last], bar)
}

proof fn pile_is_bounded(odds: Odds, from: Size, to: Size, bar: Chance) {
  require from <= to

  spec worth = expected_sales(odds, to) - expected_sales(odds, from)
  spec bound = (to - from) * bar + above(chances_from(odds, from), bar)
  claim worth <= bound
  claim if stops_at_bar(odds, from, to, bar) { worth == bound }

  decreases to - from

  if from == to { return }
  pile_is_bounded(odds, from + 1, to, bar)
}
