import ./forecast { Forecast }

const february = Edition { month: YearMonth { year: 2027, month: 2 } }
const august = Edition { month: YearMonth { year: 2027, month: 8 } }

// How far the shops' estimates are from the truth, as a share of the whole demand.
fn error_in(forecast: Forecast, edition: Edition) -> F64 {
  var error = 0.0
  for i, it in models {
    error += (forecast.demand(i + 1, edition).mean() - it.true_demand(edition)).abs()
  }

  error / models.sum(it => it.true_demand(edition))
}

test "the estimates find the demand that the example's sales were drawn from" {
  paper = example_paper(YearMonth { year: 2026, month: Month(each(1..=12)) })
  forecast = Forecast(paper.ledger, paper.summer)
  expect forecast.special_lift().is_near(special_lift, 0.1)
  expect error_in(forecast, february) < 0.08

  // Eighteen issues may hold only two summer counts, which by chance alone are off by about 12%.
  expect error_in(forecast, august) < 0.12
}

test "shops that have always had too few are estimated above their usual bundles" {
  paper = example_paper(YearMonth { year: 2026, month: Month(each(1..=12)) })
  forecast = Forecast(paper.ledger, paper.summer)
  var estimated = 0.0, left = 0.0, wanted = 0.0
  for i, it in models {
    if it.demand <= F64(it.habit) { continue }
    estimated += forecast.demand(i + 1, february).mean()
    left += F64(it.habit)
    wanted += it.demand
  }

  expect estimated > left and estimated.is_near(wanted, 0.1 * wanted)
}

test "the example has prices, debts, payments and write-offs, and none is dated after today" {
  latest = YearMonth { year: 2026, month: Month(each(1..=12)) }
  paper = example_paper(latest)
  expect paper.ledger.issues.all((_, issue) => issue.edition.price == paper.prices.takings)
  expect paper.ledger.payments.all((_, payment) => payment.month() < latest)
  expect paper.ledger.payments.any((_, payment) => payment.kind == :written_off)
  expect paper.ledger.shops.keys().all(id => not paper.ledger.payments_of(id).is_empty())
  expect paper.ledger.shops.keys().count(id => paper.ledger.balance(id) > 0) >= 15
}
