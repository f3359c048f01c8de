// What's believed of a shop's demand for one kind of issue. A few months of counts can't settle
// that, so it's a range of levels, each with a weight that says how believable it is.
import ./entry { max_copies }
import ./odds { Chance, Odds, certain }
import ./poisson

// `mean` is how many people ask for the paper in an average month.
pub data Level { mean: F64, weight: F64 }

// The weights add up to 1.
pub type Demand { levels: List<Level> }

// Levels that are this much less believable than all of them together aren't worth their time.
const negligible = 1e-6

pub fn Demand.new(take levels: List<Level>) -> Demand {
  least = negligible * levels.sum(level => level.weight)
  levels.retain(level => level.weight > least)
  total = levels.sum(level => level.weight)
  Demand { levels: levels.map(level => Level { ..level, weight: level.weight / total }) }
}

fn Demand.average(self, at_level: fn(F64) -> F64) -> F64 {
  @levels.sum(level => level.weight * at_level(level.mean))
}

pub fn Demand.mean(self) -> F64 { @average(mean => mean) }

pub fn Demand.times(self, lift: F64) -> Demand {
  Demand { levels: @levels.map(level => Level { ..level, mean: level.mean * lift }) }
}

// The hidden demand behind a sellout of this many copies.
pub fn Demand.turned_away(self, sold: Int) -> F64 {
  @average(mean => poisson.turned_away(sold, mean))
}

// A copy sells if at least that many people ask.
pub fn Demand.odds(self) -> Odds {
  var chances = List<Chance>(), more_ask = 1.0
  for count in 0..max_copies {
    more_ask -= @average(mean => poisson.log_exactly(count, mean).exp())
    chance = (more_ask * F64(certain)).round().to_int_clamped(0, certain)
    if chance == 0 { break }
    chances.push(chance)
  }

  Odds(chances)
}

test "a known level gives the chances in a Poisson table" {
  demand = Demand([Level { mean: 2.0, weight: 1.0 }])
  expect demand.odds().chances[..4] == [864_665, 593_994, 323_324, 142_877]
}

test "the copies' chances add up to the mean demand" {
  demand = Demand([Level { mean: 10.0, weight: 3.0 }, Level { mean: 30.0, weight: 1.0 }]).times(2.0)
  expect demand.mean().is_near(30.0, 1e-9)
  expect (F64(demand.odds().sales(max_copies)) / F64(certain)).is_near(30.0, 1e-3)
}

test "a shop that sells thousands has a chance for each of them" {
  odds = Demand([Level { mean: 9_000.0, weight: 1.0 }]).odds()
  expect (F64(odds.sales(max_copies)) / F64(certain)).is_near(9_000.0, 0.01)
  expect odds.after(8_000) == certain and odds.after(9_900) == 0
}
