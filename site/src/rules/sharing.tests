fn outlet(minimum: Copies, percents: [Int]) -> Outlet {
  Outlet { minimum, odds: Odds(percents.map(percent => Chance(percent * 10_000))) }
}

test "each next copy goes where it's likeliest to sell" {
  outlets = [outlet(0, [90, 60, 20]), outlet(0, [80, 70, 50])]
  expect List.filled_by(5, i => share(outlets, i + 1)) == [[1, 0], [1, 1], [1, 2], [2, 2], [2, 3]]
}

test "a promise is kept even where the copies won't sell" {
  expect share([outlet(0, [99, 99, 99]), outlet(3, [5])], 1) == [1, 3]
}

test "copies that can't sell anywhere are spread out" {
  expect share([outlet(0, [50]), outlet(0, []), outlet(0, [])], 6) == [2, 2, 2]
}

type Few = Int where 0 <= it <= 12

test "the spare copies' odds account for all that a longer run would sell" (
  shops: List<(Few, List<Chance>)>,
  spare: Few,
) {
  outlets = [outlet(1, [50, 40])]
    + shops.map(((minimum, chances)) => Outlet { minimum, odds: Odds(chances) })
  bundles = share(outlets, spare)
  var extra_sales = 0
  for i, each in outlets {
    extra_sales += each.odds.sales(bundles[i]) - each.odds.sales(each.minimum)
  }

  expect spare_odds(outlets).sales(spare) == extra_sales
}
