// Adds an issue to the grid by hand, or changes one.
import time { Month, YearMonth }
import widgets/dialog
import ../book
import ../leaving { KeepTyping }
import ../mismatch { Mismatch }
import ../rules/entry { Copies }
import ../rules/issue { Edition, Issue }
import ../rules/money { Price, read_pounds }
import ../words

// A slip in the year would make every other count look ancient.
const earliest_year = 1970

// `existing` is none for a new issue. `on.save` is given the issue's month.
pub view IssueDialog(existing: Issue?, on.save: YearMonth, on.close) {
  var opened_with = existing?.edition
  var draft = @opened_with else suggested_edition()
  var month: Month = @draft.month.month
  var year: Int? = Int(@draft.month.year)
  var subscriptions: Copies? = @draft.subscriptions
  var reserved: Copies? = @draft.reserved
  var kept_run: Copies? = @opened_with?.kept_run
  var price: Text = if @opened_with?.price is some(saved) { "{saved}" } else { "" }
  var problem: Text? = none
  var is_touched = false

  live title = if existing is some(issue) {
    words.long_month(issue.month())
  } else {
    "Add an issue"
  }

  live latest_year = book.this_month.year + 1
  live typed = Edition {
    ..@draft,
    subscriptions: @subscriptions else 0,
    reserved: @reserved else 0,
    kept_run: @kept_run,
  }

  fn submit() {
    typed_year = @year else 0
    if not (earliest_year <= typed_year <= @latest_year) {
      @problem = "Type a year from {earliest_year} to {@latest_year}."
      return
    }

    typed_price = read_price(@price)
    if typed_price is none and not @price.is_blank() {
      @problem = "Type a price from £0 to £100 in whole pence, or leave it blank."
      return
    }

    edition = Edition {
      ..@typed,
      price: typed_price,
      month: YearMonth { year: typed_year, month: @month },
      note: @draft.note.trim(),
    }

    is_saved = save(@opened_with, edition) catch refusal {
      @problem = if refusal == :month_taken {
        "{words.long_month(edition.month)} is already in the grid."
      } else {
        "Another tab has changed this issue. Close this, and open it again."
      }

      return
    }

    if is_saved { on.save(edition.month) }
  }

  action ask_to_remove(unwanted: YearMonth) {
    skip if running

    question = "Remove {words.long_month(unwanted)} and all its figures?"
    charges = words.money(book.ledger.issues[unwanted].charges())
    detail = "{charges} in charges goes with it. Payments and write-offs stay."
    if await book.confirm(question, "Remove issue", detail: detail) {
      if book.change(paper => paper.ledger.remove_issue(unwanted)) { on.close() }
    }
  }

  <dialog.Dialog aria-label={@title} on.close={on.close()}>
    <form on.input={@is_touched = true} on.submit={submit()}>
      <h2>{@title}</h2>
      <div class="fields pairs">
        <label>
          "Month"
          <select value={edit @month}>
            for choice in 1..=12 {
              <option value="{choice}">{words.month_name(choice)}</option>
            }
          </select>
        </label>
        <label>"Year" <input inputmode="numeric" value={edit @year}/></label>
        <label>"Subscriptions" <input inputmode="numeric" value={edit @subscriptions}/></label>
        <label>"Reserved" <input inputmode="numeric" value={edit @reserved}/></label>
        <label>
          "Print run"
          <input inputmode="numeric" placeholder="Sum of the parts" value={edit @kept_run}/>
        </label>
        <label>
          "Price per copy (£)"
          <input inputmode="decimal" placeholder="No price" value={edit @price}/>
        </label>
        <label class="tick">
          <input type="checkbox" checked={edit @draft.is_special}/>"Special issue"
        </label>
        if @draft.is_special {
          <label>"Occasion" <input placeholder="Eisteddfod" value={edit @draft.note}/></label>
        }
      </div>
      if existing is some(issue) {
        <Sum issue={Issue { edition: @typed, entries: copy issue.entries }}/>
      }
      if @problem is some(message) { <p class="alert danger" role="alert">{message}</p> }
      <footer>
        if existing is some(issue) {
          <button type="button" class="ghost aside" on.click={ask_to_remove(issue.month())}>
            "Remove"
          </button>
        }
        <button class="primary">
          if existing is none { "Add" } else { "Save" }
        </button>
        <button type="button" on.click={on.close()}>"Close"</button>
      </footer>
    </form>
  </dialog.Dialog>
  if @is_touched { <KeepTyping/> }
}

view Sum(issue: Issue) {
  <p class="muted printed">
    "With {words.copies(issue.delivered())} left at shops, "
    if issue.edition.kept_run is none { "the print run was " } else { "the parts come to " }
    "{issue.sum_of_parts().with_commas()}."
  </p>
  <Mismatch issue={issue}/>
}

fn read_price(typed: Str) -> Price? { Price.of(try read_pounds(typed)) }

fn save(was: Edition?, edition: Edition) -> Bool {
  book.change(paper => {
    if was is some(seen) {
      paper.ledger.change_edition(seen, copy edition)
    } else {
      paper.ledger.add_issue(Issue { edition })
    }
  })
}

// If the grid is up to date, the treasurer is probably working back through the old records.
fn suggested_edition() -> Edition {
  months = book.ledger.months()
  next = book.paper.next_edition()
  ordinary = Edition { ..next, is_special: false, note: "" }
  earliest = months.first() else return Edition { ..ordinary, month: book.this_month }
  if next.month <= book.this_month { return next }
  Edition { ..ordinary, month: earliest.plus_months(-1) else earliest }
}
