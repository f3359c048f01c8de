import time { YearMonth }
import ./entry { Copies }

const background = Background { summer: [7, 8], special_lift: 1.5, typical_sale: 15.0 }

// One reading for each month, from January 2025 on.
fn monthly(sales: [Sale]) -> List<Reading> {
  List.filled_by(sales.size, i => Reading {
    month: YearMonth { year: 2025 + i / 12, month: 1 + i % 12 },
    is_special: false,
    sale: sales[i],
  })
}

fn sold(copies: Copies) -> Sale { Sale { sold: copies, is_sellout: false } }

fn sold_out(copies: Copies) -> Sale { Sale { sold: copies, is_sellout: true } }

fn usual(sales: [Sale]) -> F64 { estimate(monthly(sales), false, background).usual.mean() }

test "steady sales with returns are taken at their word" {
  expect usual(List.filled(12, sold(20))).is_near(20.0, 0.2)
  expect usual(List.filled(12, sold(400))).is_near(400.0, 2.0)
  expect usual(List.filled(12, sold(0))) < 0.5
}

test "the more often a shop sells out, the more demand is thought to be hidden" {
  guesses = [0, 3, 6, 12].map(
    count => usual(List.filled(12 - count, sold(20)) + List.filled(count, sold_out(20)))
  )
  expect guesses[0] + 1.0 < guesses[1]
    and guesses[1] + 1.0 < guesses[2]
    and guesses[2] + 1.0 < guesses[3]
  expect 26.0 < guesses[3] < 40.0
}

test "a sellout of a tiny bundle isn't taken for a poor month" {
  expect usual(List.filled(5, sold(20)) + [sold_out(2)]).is_near(20.0, 0.5)
  expect usual(List.filled(5, sold(20)) + [sold(2)]) < 17.0
}

test "a shop that sells out of short bundles isn't thought to have lost its buyers" {
  expect usual([sold(20)] + List.filled(each(1, 3, 12), sold_out(5))).is_near(20.0, 1.0)
  expect usual([sold_out(5), sold_out(20)]) >= usual([sold_out(20)])
}

test "recent months count for more" {
  expect usual(List.filled(12, sold(10)) + List.filled(12, sold(22))).is_near(18.0, 0.5)
}

test "busy summers don't raise the rest of the year" (has_visitors: Bool) {
  year = List.filled(6, sold(10)) + [sold(30), sold(30)] + List.filled(4, sold(10))
  found = estimate(monthly(year + year), has_visitors, background)
  expect found.usual.mean().is_near(10.0, 0.8) and found.summer.mean().is_near(30.0, 3.5)
}

test "a caravan park's July is taken at its word, and so is its winter" {
  var sales = List.filled(12, sold(1))
  sales[6] = sold(60)
  found = estimate(monthly(sales), true, Background { ..background, summer: [7] })
  expect found.summer.mean().is_near(60.0, 5.0)
  expect found.usual.mean().is_near(1.0, 0.4)
}

type SummerLength = Int where 1 <= it <= 4

// The ladder's rungs are 4% apart, and a count of n is only good to about its square root.
fn is_about(found: F64, count: Copies, roots: F64) -> Bool {
  found.is_near(F64(count), 0.04 * F64(count) + roots * F64(count + 1).sqrt())
}

test "each season's steady sales are found again, however far apart the two are" (
  winter: Copies,
  summer: Copies,
  length: SummerLength,
  has_visitors: Bool,
) {
  year = List.filled_by(12, i => sold(if 5 <= i < 5 + length { summer } else { winter }))
  months = List.filled_by(length, i => Month(6 + i))
  found = estimate(monthly(year + year), has_visitors, Background { ..background, summer: months })
  expect is_about(found.usual.mean(), winter, 0.6)

  // The fewer counts summer has, the more it borrows from the rest of the year.
  expect is_about(found.summer.mean(), summer, 7.0 / F64(length))
}

test "before its first summer, only a shop with visitors is expected to sell more" {
  spring = monthly(List.filled(6, sold(20)))
  expect estimate(spring, false, background).summer.mean().is_near(20.0, 0.5)
  expect estimate(spring, true, background).summer.mean().is_near(31.0, 1.5)
}

test "a special issue's lift is taken out" {
  var readings = monthly(List.filled(3, sold(20)) + List.filled(3, sold(30)))
  for edit reading in readings[3..] { reading.is_special = true }
  expect estimate(readings, false, background).usual.mean().is_near(20.0, 0.3)
}

test "a shop with no readings is guessed to be typical" { expect usual([]).is_near(16.0, 1.0) }

test "any counts give a finite estimate" (sales: List<Sale>, has_visitors: Bool) {
  found = estimate(monthly(sales), has_visitors, background)
  expect 0.0 < found.usual.mean() < 1e5 and 0.0 < found.summer.mean() < 1e5
}

// The estimate for the season of the last sale.
fn latest_season(sales: [Sale]) -> F64 {
  readings = monthly(sales)
  demand_in(readings[readings.size - 1].month, readings, false)
}

test "a sellout gives a higher estimate than the same sale with returns" (
  earlier: List<Sale>,
  copies: Copies,
) {
  expect latest_season(earlier + [sold_out(copies)])
    >= latest_season(earlier + [sold(copies)]) - 1e-3
}

fn demand_in(month: YearMonth, readings: [Reading], has_visitors: Bool) -> F64 {
  found = estimate(readings, has_visitors, background)
  if background.summer.has(month.month) { found.summer.mean() } else { found.usual.mean() }
}

type Gap = Int where 0 <= it <= 24

// The month isn't the newest, so that the other counts are no older for it.
test "no sellout lowers its season's estimate, whatever the shop's other counts are" (
  first: Sale,
  later: List<Sale>,
  copies: Copies,
  months_before: Gap,
  is_special: Bool,
  has_visitors: Bool,
) {
  others = monthly([first] + later)
  month = others[others.size - 1].month.plus_months(-months_before) else panic("it's after 2022")
  sellout = Reading { month, is_special, sale: sold_out(copies) }
  expect demand_in(month, others + [sellout], has_visitors)
    >= 0.999 * demand_in(month, others, has_visitors)
}
