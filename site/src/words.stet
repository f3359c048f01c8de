// How months, money and chances are written.
import time { Date, Month, YearMonth }
import ./rules/issue { Edition }
import ./rules/money { Pounds }
import ./rules/odds { Chance, certain }

const english_months = [
  "January", "February", "March", "April", "May", "June",
  "July", "August", "September", "October", "November", "December",
]

const welsh_months = [
  "Ionawr", "Chwefror", "Mawrth", "Ebrill", "Mai", "Mehefin",
  "Gorffennaf", "Awst", "Medi", "Hydref", "Tachwedd", "Rhagfyr",
]

pub fn month_name(month: Month) -> Str { english_months[month - 1] }

pub fn long_month(month: YearMonth) -> Text { "{month_name(month.month)} {month.year}" }

pub fn short_month(month: YearMonth) -> Text { "{month_name(month.month)[..3]} {month.year}" }

pub fn welsh_month(month: YearMonth) -> Text { "{welsh_months[month.month - 1]} {month.year}" }

pub fn day(date: Date) -> Text { "{date.day} {long_month(date.year_month())}" }

pub fn copies(count: Int) -> Text { count.with_noun("copy", "copies") }

// Says why an issue is special.
pub fn occasion(edition: Edition) -> Str {
  if edition.note.is_blank() { "Special" } else { edition.note }
}

// A forecast is never sure, so it doesn't say 0% or 100%.
pub fn percent(chance: Chance) -> Text {
  whole = (chance * 100 + certain / 2) / certain
  if whole < 1 { "under 1%" } else if whole > 99 { "over 99%" } else { "{whole}%" }
}

// Rounds expected sales, which are in millionths, to whole copies.
pub fn whole_copies(sales: Int) -> Int { (sales.abs() + certain / 2) / certain }

pub fn rounded(amount: F64) -> Int { amount.round().to_int_clamped() }

pub fn signed(count: Int) -> Text {
  if count > 0 { "+{count}" } else if count < 0 { "−{-count}" } else { "0" }
}

// The sentence around it says whether it's a gain or a loss.
pub fn money(amount: Pounds) -> Text {
  pence = amount.units.abs()
  "£{(pence / 100).with_commas()}.{(pence % 100).zero_pad(2)}"
}

expect money(-1810.05) == "£1,810.05"

pub fn signed_money(amount: Pounds) -> Text {
  if amount > 0 {
    "+{money(amount)}"
  } else if amount < 0 {
    "−{money(amount)}"
  } else {
    money(amount)
  }
}

pub fn balance(owed: Pounds) -> Text {
  if owed < 0 { "{money(owed)} in credit" } else { money(owed) }
}
