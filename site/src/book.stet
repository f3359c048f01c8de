// The paper that's saved in this browser, and what follows from it.
import locale
import storage
import time { YearMonth }
import ./rules/example { example_paper }
import ./rules/forecast { Forecast }

pub var this_month = local_month()

live store = storage.slot("paper", example_paper(@this_month), area: :unsent)

pub live paper = @store.value
pub live ledger = @paper.ledger
pub live summer = @paper.summer
pub live forecast = Forecast(@ledger, @summer)

fn local_month() -> YearMonth {
  today = locale.local_date(Clock.now()) else time.date(Clock.now())
  YearMonth { year: today.year, month: today.month }
}
