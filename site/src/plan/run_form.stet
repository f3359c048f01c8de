// What the treasurer decides about the next issue.
import time { YearMonth }
import ../book
import ../leaving { SavedFields }
import ../rules/issue { Edition }
import ../rules/paper { month_after }
import ../words
import ./plan

pub view RunForm() {
  live edition = plan.edition

  <SavedFields class="fields">
    <label>
      "Print run"
      <input inputmode="numeric" value={plan.run} on.change={plan.set_run(value)}/>
    </label>
    <label>
      "Subscriptions"
      <input
        inputmode="numeric"
        value={@edition.subscriptions}
        on.change={plan.set_edition(Edition { ..@edition, subscriptions: value })}
      />
    </label>
    <label>
      "Reserved"
      <input
        inputmode="numeric"
        value={@edition.reserved}
        on.change={plan.set_edition(Edition { ..@edition, reserved: value })}
      />
    </label>
    <label>
      "Month"
      <select
        value={@edition.month}
        on.change={plan.set_edition(Edition { ..@edition, month: value })}
      >
        for month in months_to_offer(book.ledger.latest_month(), book.this_month, @edition.month)
            key month {
          <option value="{month}">{words.long_month(month)}</option>
        }
      </select>
    </label>
    <label class="tick">
      <input
        type="checkbox"
        checked={@edition.is_special}
        on.change={plan.set_edition(Edition { ..@edition, is_special: checked })}
      />
      "Special issue"
    </label>
    if @edition.is_special {
      <label>
        "Occasion"
        <input
          placeholder="Eisteddfod"
          value={@edition.note}
          on.change={plan.set_edition(Edition { ..@edition, note: value.trim() })}
        />
      </label>
    }
  </SavedFields>
}

// Many papers skip a month, and a grid may be out of date. So the choices go from just after the
// grid's last issue until a year from then, or from now if that's later.
fn months_to_offer(latest: YearMonth?, now: YearMonth, chosen: YearMonth) -> List<YearMonth> {
  first = latest.map(month => month_after(month)) else min(now, chosen)
  last = max(first, now).plus_months(11) else first
  first.through(max(last, chosen))
}
