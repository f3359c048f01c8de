// Labels are only made from the grid, so what's packed is always what was recorded.
import icons { Icon }
import time { YearMonth }
import widgets/tabs
import ../book
import ../frame { Frame }
import ../mismatch { Mismatch }
import ../plan/plan
import ../rules/issue { Issue }
import ../words
import ./labels { Labels }
import ./round_sheets { RoundSheets }
import ../rules/rounds { rounds_of }

pub table Printout | title: Str {
  labels           | "Labels"
  rounds           | "Round sheets"
}

pub view LabelsScreen(
  edit month: YearMonth? = none,
  edit show: Printout = :labels,
) at "/labels" in Frame {
  live issue = issue_to_show(@month)

  <title>"Labels · {book.paper.name}"</title>
  <header class="screen-only">
    <hgroup>
      <h1>
        {@show.title} if @issue is some(shown) { " for {words.long_month(shown.month())}" }
      </h1>
      <p>
        if @issue is some(shown) { <span class="packing">{packing_note(shown)}</span> " " }
        "For {words.long_month(plan.edition.month)}, "
        <a href="/plan">"divide the run"</a>
        " and record it first."
      </p>
    </hgroup>
    if @issue is some(shown) {
      <div class="row">
        <select aria-label="Issue" value={shown.month()} on.change={@month = value}>
          for choice in reverse book.ledger.months() key choice {
            <option value="{choice}">{words.long_month(choice)}</option>
          }
        </select>
        <button class="primary" on.click={Window.print()}>
          <Icon name={icons.printer}/>"Print"
        </button>
      </div>
    }
  </header>
  if @issue is some(shown) {
    <Mismatch issue={shown}/>
    <tabs.Tabs
      id="printouts"
      class="screen-only"
      aria-label="What to print"
      items={Printout.all}
      selected={@show}
      on.select={@show = value}
    >
      view label(printout) { {printout.title} }
    </tabs.Tabs>
    <tabs.Panel id="printouts">
      match @show {
        :labels => <Labels edition={shown.edition} rounds={rounds_of(book.ledger, shown)}/>
        :rounds => <RoundSheets issue={shown}/>
      }
    </tabs.Panel>
  } else {
    <p class="empty">"No issue has been recorded yet."</p>
  }
}

// It's the latest, unless the address names another that's in the grid.
fn issue_to_show(month: YearMonth?) -> Issue? {
  if month is some(named) and book.ledger.issues.get(named) is some(issue) { return issue }
  book.ledger.latest_issue()
}

fn packing_note(issue: Issue) -> Text {
  "{words.copies(issue.sum_of_parts())} in all, with {issue.entries.size.with_noun("bundle", "bundles")} for shops."
}
