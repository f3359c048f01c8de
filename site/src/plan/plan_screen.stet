import ../book
import ../frame { Frame }
import ../rules/division { Problem }
import ../rules/entry { Copies, max_copies }
import ../typed_numbers { typed_numbers }
import ../words
import ./advice { Advice }
import ./bundles { Bundles }
import ./figure_field { figure_field }
import ./plan
import ./recording { RecordButton }
import ./run_bar { RunBar }
import ./run_form { RunForm, run_fields }

pub view PlanScreen() at "/plan" in Frame {
  live numbers = typed_numbers(run_fields() + book.ledger.open_shops().map(figure_field))
  live has_figures =
    not plan.by_hand.is_empty() or @numbers.typed.any((_, it) => it.field.shop is not none)

  <title>"Next issue · {book.paper.name}"</title>
  <header>
    <hgroup>
      <h1>"Dividing {words.long_month(plan.edition.month)}"</h1>
      <p>"Promises are kept first. Then each next copy goes to the shop likeliest to sell it."</p>
      <Caveat/>
    </hgroup>
    <RecordButton numbers={@numbers}/>
  </header>
  <div class="columns" style.--column-width="26rem">
    <section class="card stack">
      <h2>"The print run"</h2>
      <RunForm numbers={@numbers}/>
      match plan.outcome {
        :divided(issue) => <RunBar issue={issue}/>
        :refused(problem) => <Refusal problem={problem}/>
      }
    </section>
    if plan.outlook is some(outlook) { <Advice outlook={outlook} run={plan.run}/> }
  </div>

  // A figure that stops the run from being divided, or isn't saved, has to stay within reach.
  if plan.outcome is :divided(_) or @has_figures { <Bundles numbers={@numbers}/> }
}

// Says what the estimates haven't been able to use.
view Caveat() {
  live has_counts = book.ledger.issues.any((_, issue) => issue.uncollected() < issue.entries.size)

  if not @has_counts {
    <p class="caveat warning">
      "No returns have been typed in yet, so every figure for demand here is only a guess."
    </p>
  } else if book.ledger.latest_issue() is some(latest) and latest.uncollected() > 0 {
    <p class="caveat">
      "This doesn't count {latest.uncollected().with_noun("bundle", "bundles")} of "
      "{words.long_month(latest.month())} whose returns haven't been collected."
    </p>
  }
}

view Refusal(problem: Problem) {
  <div class="alert danger" role="alert">
    <p>
      "{plan.explain(problem)} "
      match problem {
        :no_shops => <a href="/shops">"Add some"</a>
        :below_promise(id) => <a href="/shops/{id}">"See the shop"</a>
        :too_short(needed) | :too_long(needed) => if Copies.of(needed) is some(run) {
          <button class="link" on.click={plan.set_run(run)}>"Make it {run.with_commas()}"</button>
        } else {
          "The longest run is {max_copies.with_commas()}."
        }
      }
    </p>
  </div>
}
