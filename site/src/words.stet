// How months, money and chances are written.
import time { Month, YearMonth }
import ./rules/issue { Edition }

const english_months = [
  "January", "February", "March", "April", "May", "June",
  "July", "August", "September", "October", "November", "December",
]

pub fn month_name(month: Month) -> Str { english_months[month - 1] }

pub fn long_month(month: YearMonth) -> Text { "{month_name(month.month)} {month.year}" }

pub fn short_month(month: YearMonth) -> Text { "{month_name(month.month)[..3]} {month.year}" }

pub fn copies(count: Int) -> Text { count.with_noun("copy", "copies") }

// Says why an issue is special.
pub fn occasion(edition: Edition) -> Str {
  if edition.note.is_blank() { "Special" } else { edition.note }
}
