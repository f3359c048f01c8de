import editing { Draft }
import icons { Icon }
import router
import widgets/toasts
import ../book
import ../frame { Frame }
import ../leaving { KeepTyping }
import ../rules/division { Problem }
import ../rules/entry { Copies, max_copies }
import ../words
import ./advice { Advice }
import ./bundles { Bundles }
import ./figure_field { Typed, figure_label, shop_to_correct }
import ./plan
import ./run_bar { RunBar }
import ./run_form { RunForm, field_to_correct, saved_figures }

pub view PlanScreen() at "/plan" in Frame {
  var typed = Draft.of(saved_figures())
  var typed_bundles: Typed = Map()
  var figures_seen = plan.by_hand
  var attempts = 0

  // What was typed over a figure gives way when Undo or another tab changes that figure.
  task follow_figures {
    restart on plan.by_hand

    @typed_bundles.retain((id, _) => plan.by_hand.get(id) == @figures_seen.get(id))
    @figures_seen = plan.by_hand
  }

  // The label of the first field that doesn't show what the plan is using.
  fn to_correct() -> Text? {
    if field_to_correct(@typed) is some(field) { return field.label }
    figure_label(try shop_to_correct(@typed_bundles))
  }

  fn go_to_correct() {
    if field_to_correct(@typed) is some(field) {
      Window.focus(field.id)
    } else if shop_to_correct(@typed_bundles) is some(id) {
      Window.scroll_to_row("bundles", "{id}", 0.0)  // A long table only draws the rows in view.
      Window.focus("figure-{id}")
    }
  }

  // It reads the plan afresh, since a field that was being typed in has only just been saved.
  fn record() {
    @attempts += 1
    if to_correct() is not none { return }

    // If that save found the tab out of date, the plan has changed since the button went down.
    if plan.take_lost_change() {
      toasts.show("Nothing was recorded. Check the plan, and try again.", kind: :error)
      return
    }

    :divided(issue) = copy plan.outcome else return
    if not book.change(paper => paper.ledger.add_issue(copy issue)) { return }
    toasts.show(
      "{words.long_month(issue.month())} is in the grid, ready for its returns.",
      kind: :success,
    )
    router.push("/labels")
  }

  // A toast with a button goes when its task stops, so only one of these ever shows.
  task ask_to_correct {
    run while @attempts > 0
    restart on @attempts

    label = to_correct() else return
    notice = "Nothing was recorded. Correct “{label}” first."
    if await toasts.show_with_button(notice, "Go to it", kind: :error) { go_to_correct() }
  }

  <title>"Next issue · {book.paper.name}"</title>
  <header>
    <hgroup>
      <h1>"Dividing {words.long_month(plan.edition.month)}"</h1>
      <p>"Promises are kept first. Then each next copy goes to the shop likeliest to sell it."</p>
      <Caveat/>
    </hgroup>
    if plan.outcome is :divided(_) {
      <button class="primary" on.pointerdown={plan.take_lost_change()} on.click={record()}>
        <Icon name={icons.tags}/>"Record and make labels"
      </button>
    }
  </header>
  <div class="columns" style.--column-width="26rem">
    <section class="card stack">
      <h2>"The print run"</h2>
      <RunForm typed={edit @typed}/>
      match plan.outcome {
        :divided(issue) => <RunBar issue={issue}/>
        :refused(problem) => <Refusal problem={problem}/>
      }
    </section>
    if plan.outlook is some(outlook) { <Advice outlook={outlook} run={plan.run}/> }
  </div>

  // A figure that stops the run from being divided, or isn't saved, has to stay within reach.
  if plan.outcome is :divided(_) or not plan.by_hand.is_empty() or not @typed_bundles.is_empty() {
    <Bundles typed={edit @typed_bundles}/>
  }
  if to_correct() is not none { <KeepTyping/> }
}

// Says what the estimates haven't been able to use.
view Caveat() {
  live has_counts = book.ledger.issues.any((_, issue) => issue.uncollected() < issue.entries.size)

  if not @has_counts {
    <p class="caveat warning">
      "No returns have been typed in yet, so every figure for demand here is only a guess."
    </p>
  } else if book.ledger.latest_issue() is some(latest) and latest.uncollected() > 0 {
    <p class="caveat">
      "This doesn't count {latest.uncollected().with_noun("bundle", "bundles")} of "
      "{words.long_month(latest.month())} whose returns haven't been collected."
    </p>
  }
}

view Refusal(problem: Problem) {
  <div class="alert danger" role="alert">
    <p>
      "{plan.explain(problem)} "
      match problem {
        :no_shops => <a href="/shops">"Add some"</a>
        :below_promise(id) => <a href="/shops/{id}">"See the shop"</a>
        :too_short(needed) | :too_long(needed) => if Copies.of(needed) is some(run) {
          <button class="link" on.click={plan.set_run(run)}>"Make it {run.with_commas()}"</button>
        } else {
          "The longest run is {max_copies.with_commas()}."
        }
      }
    </p>
  </div>
}
