// The range of months that the accounts are shown for.
import time { YearMonth }

// It includes both its ends.
pub data Period { first: YearMonth, last: YearMonth } where first <= last

pub const all_months = Period {
  first: YearMonth { year: 0, month: 1 },
  last: YearMonth { year: 9999, month: 12 },
}

pub fn Period.has(self, month: YearMonth) -> Bool { @first <= month <= @last }
