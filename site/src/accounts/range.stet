// Chooses the months that the accounts cover. An end that's none is left open.
import time { YearMonth }
import ../book
import ../rules/ledger { Ledger }
import ../rules/period { Period, all_months }
import ../words

// Only an address that was typed by hand can have its ends the wrong way round.
pub fn period_of(from: YearMonth?, to: YearMonth?) -> Period {
  (first, last) = (from else all_months.first, to else all_months.last)
  Period { first: min(first, last), last: max(first, last) }
}

// Moving one end past the other takes the other along.
pub view RangeFields(edit from: YearMonth?, edit to: YearMonth?) {
  live months = months_to_offer(book.ledger, [@from, @to].filter_map(month => month))
  live is_backwards = @from is some(first) and @to is some(last) and first > last

  <label>
    "From"
    <select value={edit @from} on.change={if @is_backwards { @to = @from }}>
      <option value="">"The beginning"</option>
      <Options months={@months}/>
    </select>
  </label>
  <label>
    "To"
    <select value={edit @to} on.change={if @is_backwards { @from = @to }}>
      <option value="">"The end"</option>
      <Options months={@months}/>
    </select>
  </label>
}

view Options(months: List<YearMonth>) {
  for month in months key month { <option value="{month}">{words.long_month(month)}</option> }
}

// It skips the years in which nothing happened, so a slip in a date can't add thousands of months.
fn months_to_offer(ledger: Ledger, chosen: List<YearMonth>) -> List<YearMonth> {
  known = ledger.months() + ledger.payments.values().map(payment => payment.month()) + chosen
  var months = List<YearMonth>()
  for year in Set.of(known.map(month => month.year)) {
    months.append(YearMonth { year, month: 1 }.through(YearMonth { year, month: 12 }))
  }

  months.sorted().reversed()
}
