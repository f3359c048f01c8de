// Proves that giving out one copy at a time loses nothing: no other bundles that keep the promises
// with as many copies could be expected to sell more. None of this is run.
import ./entry { Copies }
import ./odds { Odds, expected_sales }
import ./sharing { Outlet, has_no_better_move, keeps_promises, likeliest, share }

// The expected sales of the first `count` shops.
pub spec fn sales(outlets: [Outlet], bundles: [Size], count: Size) -> Int {
  require count <= outlets.size and bundles.size == outlets.size
  decreases count

  if count == 0 { return 0 }
  sales(outlets, bundles, count - 1) + expected_sales(outlets[count - 1].odds, bundles[count - 1])
}

pub proof fn no_other_bundles_sell_more(outlets: [Outlet], spare: Copies, other: [Size]) {
  require not outlets.is_empty() and keeps_promises(outlets, other)
  require other.sum() == sharing.promised(outlets) + spare
  claim sales(outlets, other, outlets.size) <= sales(outlets, share(outlets, spare), outlets.size)

  // Every copy that was shared is at least as likely to sell as the next one would be, and every
  // copy that wasn't is at most as likely.
  bundles = share(outlets, spare)
  next = likeliest(outlets, bundles)
  bar = outlets[next].odds.after(bundles[next])
  moves_gain_at_most(outlets, bundles, other, bar, outlets.size)
}

// Adds up, shop by shop, what changing from `bundles` to `other` could gain.
proof fn moves_gain_at_most(
  outlets: [Outlet],
  bundles: [Size],
  other: [Size],
  bar: Int,
  count: Size,
) {
  require keeps_promises(outlets, bundles)
    and keeps_promises(outlets, other)
    and count <= outlets.size
  require every i, outlet in outlets { outlet.odds.after(bundles[i]) <= bar }
  require every i, outlet in outlets {
    bundles[i] <= outlet.minimum or outlet.odds.after(bundles[i] - 1) >= bar
  }

  claim sales(outlets, other, count) - sales(outlets, bundles, count)
    <= bar * (other[..count].sum() - bundles[..count].sum())
  decreases count

  if count == 0 { return }
  last = count - 1
  moves_gain_at_most(outlets, bundles, other, bar, last)
  if other[last] >= bundles[last] {
    adding_gains_at_most(outlets[last].odds, bundles[last], other[last], bar)
  } else {
    removing_loses_at_least(outlets[last].odds, bundles[last], other[last], bar)
  }
}

proof fn adding_gains_at_most(odds: Odds, from: Size, to: Size, bar: Int) {
  require from <= to and odds.after(from) <= bar
  claim expected_sales(odds, to) - expected_sales(odds, from) <= bar * (to - from)
  decreases to - from

  if to > from { adding_gains_at_most(odds, from, to - 1, bar) }
}

proof fn removing_loses_at_least(odds: Odds, from: Size, to: Size, bar: Int) {
  require to <= from and from > 0 and odds.after(from - 1) >= bar
  claim expected_sales(odds, from) - expected_sales(odds, to) >= bar * (from - to)
  decreases from - to

  if to < from { removing_loses_at_least(odds, from, to + 1, bar) }
}
