// How likely each copy in a pile is to sell.

// Chances and expected sales are counted in millionths, so that comparing and adding them is exact.
pub const certain = 1_000_000

pub type Chance = Int where 0 <= it <= certain

// The chance that the first copy sells, then the second, and so on. Any further copy has none.
pub type Odds { pub readonly chances: List<Chance> }
  // A copy can only sell once those above it have.
  claim every later in 0..@chances.size {
    every earlier in 0..later { @chances[earlier] >= @chances[later] }
  }

pub fn Odds.new(take chances: List<Chance>) -> Odds {
  claim is_permutation(result.chances, old chances)

  chances.sort_by(chance => -chance)
  Odds { chances }
}

// The chance that one more copy sells, in a pile that already has this many.
pub fn Odds.after(self, copies: Size) -> Chance { @chances.get(copies) else 0 }

// How many of a pile can be expected to sell, in millionths of a copy.
pub fn Odds.sales(self, copies: Size) -> Int {
  claim result == expected_sales(self, copies)

  @chances[..min(copies, @chances.size)].sum()
}

// The same for proofs, where the sum can't overflow.
pub spec fn expected_sales(odds: Odds, copies: Size) -> Int {
  odds.chances[..min(copies, odds.chances.size)].sum()
}

// The chances of the copies after this many.
pub spec fn chances_from(odds: Odds, copies: Size) -> [Chance] {
  odds.chances[min(copies, odds.chances.size)..]
}

test "a pile's expected sales are the sum of its copies' chances" {
  odds = Odds([900_000, 500_000, 100_000])
  expect (odds.after(0), odds.after(2), odds.after(3)) == (900_000, 100_000, 0)
  expect (odds.sales(0), odds.sales(2), odds.sales(50)) == (0, 1_400_000, 1_500_000)
}
