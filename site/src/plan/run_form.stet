// What the treasurer decides about the next issue.
import time { YearMonth }
import ../book
import ../leaving { SavedText }
import ../number_field { NumberField }
import ../rules/issue { Edition }
import ../rules/paper { month_after }
import ../typed_numbers { Field, typed_numbers }
import ../words
import ./plan

live run = Field { id: "run", label: "Print run", saved: :copies(plan.run) }

live subscriptions = Field {
  id: "subscriptions",
  label: "Subscriptions",
  saved: :copies(plan.edition.subscriptions),
}

live reserved = Field { id: "reserved", label: "Reserved", saved: :copies(plan.edition.reserved) }

pub fn run_fields() -> List<Field> { [@run, @subscriptions, @reserved] }

pub view RunForm(numbers: typed_numbers) {
  live edition = plan.edition

  <div class="fields">
    <NumberField
      field={@run}
      numbers={numbers}
      on.enter={if value is :copies(run) { plan.set_run(run) }}
    />
    <NumberField
      field={@subscriptions}
      numbers={numbers}
      on.enter={
        if value is :copies(subscriptions) {
          plan.set_edition(Edition { ..@edition, subscriptions })
        }
      }
    />
    <NumberField
      field={@reserved}
      numbers={numbers}
      on.enter={
        if value is :copies(reserved) { plan.set_edition(Edition { ..@edition, reserved }) }
      }
    />
    <label>
      "Month"
      <select
        value={@edition.month}
        on.change={plan.set_edition(Edition { ..@edition, month: value })}
      >
        for month in months_to_offer(book.ledger.latest_month(), book.this_month, @edition.month)
            key month {
          <option value="{month}">{words.long_month(month)}</option>
        }
      </select>
    </label>
    <label class="tick">
      <input
        type="checkbox"
        checked={@edition.is_special}
        on.change={plan.set_edition(Edition { ..@edition, is_special: checked })}
      />
      "Special issue"
    </label>
    if @edition.is_special {
      <SavedText>
        <label>
          "Occasion"
          <input
            placeholder="Eisteddfod"
            value={@edition.note}
            on.change={plan.set_edition(Edition { ..@edition, note: value.trim() })}
          />
        </label>
      </SavedText>
    }
  </div>
}

// Many papers skip a month, and a grid may be out of date. So the choices go from just after the
// grid's last issue until a year from then, or from now if that's later.
fn months_to_offer(latest: YearMonth?, now: YearMonth, chosen: YearMonth) -> List<YearMonth> {
  first = latest.map(month => month_after(month)) else min(now, chosen)
  last = max(first, now).plus_months(11) else first
  first.through(max(last, chosen))
}
