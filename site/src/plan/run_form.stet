// What the treasurer decides about the next issue.
import editing { Draft }
import time { YearMonth }
import ../book
import ../leaving { SavedText }
import ../number_field { NumberField }
import ../rules/entry { Copies, max_copies }
import ../rules/issue { Edition }
import ../rules/paper { month_after }
import ../words
import ./plan

// What's in the fields for copies. They keep text that can't be read, so that it can be corrected.
pub data Figures { run: Copies, subscriptions: Copies, reserved: Copies }

pub fn saved_figures() -> Figures {
  Figures {
    run: plan.run,
    subscriptions: plan.edition.subscriptions,
    reserved: plan.edition.reserved,
  }
}

pub table Field | id: Literal     | label: Str {
  run           | "run"           | "Print run"
  subscriptions | "subscriptions" | "Subscriptions"
  reserved      | "reserved"      | "Reserved"
}

// The first field that doesn't show the figure that the plan is using.
pub fn field_to_correct(typed: Draft<Figures>) -> Field? {
  saved = saved_figures()
  if typed.run.value() != saved.run { return :run }
  if typed.subscriptions.value() != saved.subscriptions { return :subscriptions }
  if typed.reserved.value() != saved.reserved { return :reserved }
  none
}

pub view RunForm(edit typed: Draft<Figures>) {
  live edition = plan.edition

  <div class="fields">
    <CopiesField
      field={:run}
      saved={plan.run}
      typed={edit @typed.run}
      on.enter={plan.set_run(value)}
    />
    <CopiesField
      field={:subscriptions}
      saved={@edition.subscriptions}
      typed={edit @typed.subscriptions}
      on.enter={plan.set_edition(Edition { ..@edition, subscriptions: value })}
    />
    <CopiesField
      field={:reserved}
      saved={@edition.reserved}
      typed={edit @typed.reserved}
      on.enter={plan.set_edition(Edition { ..@edition, reserved: value })}
    />
    <label>
      "Month"
      <select
        value={@edition.month}
        on.change={plan.set_edition(Edition { ..@edition, month: value })}
      >
        for month in months_to_offer(book.ledger.latest_month(), book.this_month, @edition.month)
            key month {
          <option value="{month}">{words.long_month(month)}</option>
        }
      </select>
    </label>
    <label class="tick">
      <input
        type="checkbox"
        checked={@edition.is_special}
        on.change={plan.set_edition(Edition { ..@edition, is_special: checked })}
      />
      "Special issue"
    </label>
    if @edition.is_special {
      <SavedText>
        <label>
          "Occasion"
          <input
            placeholder="Eisteddfod"
            value={@edition.note}
            on.change={plan.set_edition(Edition { ..@edition, note: value.trim() })}
          />
        </label>
      </SavedText>
    }
  </div>
}

view CopiesField(field: Field, saved: Copies, edit typed: Draft<Copies>, on.enter: Copies) {
  <NumberField
    label={field.label}
    problem="“{field.label}” needs a whole number from 0 to {max_copies.with_commas()}."
    saved={saved}
    typed={@typed.value()}
    on.enter={on.enter(value)}
    on.show={@typed.set(value)}
  >
    view control(is_wrong) {
      <input id={field.id} inputmode="numeric" aria-invalid={is_wrong} value={edit @typed}/>
    }
  </NumberField>
}

// Many papers skip a month, and a grid may be out of date. So the choices go from just after the
// grid's last issue until a year from then, or from now if that's later.
fn months_to_offer(latest: YearMonth?, now: YearMonth, chosen: YearMonth) -> List<YearMonth> {
  first = latest.map(month => month_after(month)) else min(now, chosen)
  last = max(first, now).plus_months(11) else first
  first.through(max(last, chosen))
}
