// Whether a longer or a shorter print run would pay.
import ./division { ByHand, committed, outlets_of }
import ./entry { Copies, max_copies }
import ./issue { Edition, ShopId }
import ./ledger { Ledger }
import ./money { Pounds, Price }
import ./odds { Odds, certain }
import ./sharing { spare_odds }

pub type Batch = Int where 1 <= it <= 1_000, "must be a whole number from 1 to 1,000"

// `takings` is what the paper gets for a copy that a shop sells, and `copy_cost` is what the
// printer asks for each further copy. The run can only change by a whole number of batches.
pub data Prices { takings: Price = 0.85, copy_cost: Price = 0.20, batch: Batch = 25 }

// `committed` copies are printed whatever happens, and `spare` has the odds of those after them.
pub data Outlook { committed: Copies, spare: Odds, prices: Prices }

// sound_advice.stet proves that this agrees with the issues that `divide` makes.
pub fn outlook_for(
  ledger: Ledger,
  edition: Edition,
  by_hand: ByHand,
  odds: Map<ShopId, Odds>,
  prices: Prices,
) -> Outlook {
  Outlook {
    committed: committed(ledger, edition, by_hand),
    spare: spare_odds(outlets_of(ledger, by_hand, odds)),
    prices,
  }
}

// The expected sales of the spare copies in a run, in millionths of a copy.
pub fn Outlook.sales(self, run: Copies) -> Int {
  require run >= @committed

  @spare.sales(run - @committed)
}

// What those copies can be expected to bring in, less what they cost, in pence.
pub fn Outlook.profit(self, run: Copies) -> Int {
  require run >= @committed

  // It's the exact profit, rounded down.
  spec exact =
    @sales(run) * @prices.takings.units - (run - @committed) * @prices.copy_cost.units * certain
  claim result * certain <= exact < (result + 1) * certain

  @sales(run) * @prices.takings.units / certain - (run - @committed) * @prices.copy_cost.units
}

// The run that would pay best, of those that keep the promises and are whole batches from this one.
pub fn Outlook.best_run(self, run: Copies) -> Copies {
  require run >= @committed
  claim result >= @committed and (result - run) % @prices.batch == 0
  claim every other in @committed..=max_copies {
    if (other - run) % @prices.batch == 0 { @profit(other) <= @profit(result) }
  }

  // A change is never advised unless it gains something.
  claim result == run or @profit(result) > @profit(run)

  var best = run, most = @profit(run)
  for other in @committed..=max_copies {
    invariant most == @profit(best) and (best == run or most > @profit(run))
    invariant every tried in @committed..other {
      if (tried - run) % @prices.batch == 0 { @profit(tried) <= most }
    }

    if (other - run) % @prices.batch != 0 { continue }
    profit = @profit(other)
    if profit > most { (best, most) = (other, profit) }
  }

  best
}

// What would change if another run were printed. `sales` is in millionths of a copy.
pub data Change {
  run: Copies,
  copies: Int,
  sales: Int,
  takings: Pounds,
  cost: Pounds,
  gain: Pounds,
}

pub fn Outlook.change(self, from: Copies, to: Copies) -> Change {
  require from >= @committed and to >= @committed
  claim result.run == to
    and result.copies == to - from
    and result.sales == @sales(to) - @sales(from)
  claim result.cost.units == result.copies * @prices.copy_cost.units
  claim result.gain.units == @profit(to) - @profit(from)
  claim result.gain.units == result.takings.units - result.cost.units

  // The takings are those of the extra sales, to within a penny.
  claim (result.takings.units * certain - result.sales * @prices.takings.units).abs() < certain

  cost = Pounds.units((to - from) * @prices.copy_cost.units)
  gain = Pounds.units(@profit(to) - @profit(from))
  Change {
    run: to,
    copies: to - from,
    sales: @sales(to) - @sales(from),
    takings: gain + cost,
    cost,
    gain,
  }
}
