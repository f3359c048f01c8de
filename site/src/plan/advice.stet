// Says whether a longer run would pay, and charts what the runs around this one would gain.
import ../book
import ../rules/division { sharers }
import ../rules/entry { Copies, max_copies }
import ../rules/outlook { Change, Outlook }
import ../words
import ./plan

const batches_each_way = 4

pub view Advice(outlook: Outlook, run: Copies) {
  live best = outlook.change(run, outlook.best_run(run))
  live is_all_by_hand = sharers(book.ledger, plan.by_hand).is_empty()

  <section class="card stack">
    <div class="row">
      <h2>"Would a longer run pay?"</h2>
      <a class="prices end" href="/settings">
        "{words.money(outlook.prices.takings)} a sale, {words.money(outlook.prices.copy_cost)} to print"
      </a>
    </div>
    <p class="verdict" role="status">
      if @is_all_by_hand {
        <strong>"No. "</strong>
        "Every bundle is set by hand, so no shop could take another copy."
      } else if @best.copies > 0 {
        <strong>"Yes, by about {words.money(@best.gain)}. "</strong>
        {describe_more(@best)}
      } else if Copies.of(run + outlook.prices.batch) is some(longer) {
        <strong>"No. "</strong>
        {describe_more(outlook.change(run, longer))}
      } else {
        <strong>"No. "</strong>
        "The longest run is {max_copies.with_commas()}."
      }
      if @best.copies < 0 { " A shorter run would save about {words.money(@best.gain)}." }
      if @best.copies != 0 {
        " "
        <button class="link" on.click={plan.set_run(@best.run)}>
          "Make it {@best.run.with_commas()}"
        </button>
      }
    </p>
    if not @is_all_by_hand {
      <Gains changes={nearby(outlook, run)} best={@best.run} batch={outlook.prices.batch}/>
    }
  </section>
}

fn describe_more(change: Change) -> Text {
  sold = words.whole_copies(change.sales)
  selling = if sold == 0 {
    "Hardly any would sell"
  } else {
    "About {sold.with_commas()} should sell"
  }

  "Another {words.copies(change.copies)} would cost {words.money(change.cost)}. "
    + "{selling}, bringing in {words.money(change.takings)}."
}

fn nearby(outlook: Outlook, run: Copies) -> List<Change> {
  var changes = List<Change>()
  for batches in -batches_each_way..=batches_each_way {
    other = Copies.of(run + batches * outlook.prices.batch) else continue
    if other >= outlook.committed { changes.push(outlook.change(run, other)) }
  }

  changes
}

// A column for each run, which rises from the line for a gain and hangs from it for a loss.
view Gains(changes: List<Change>, best: Copies, batch: Int) {
  live top = changes.map(change => change.gain.units).max() else 0
  live span = max(1, @top - (changes.map(change => change.gain.units).min() else 0))

  <div
    class="gains"
    role="group"
    aria-label="What other runs would gain"
    style.--line="{@top * 100 / @span}%"
  >
    for change in changes key change.run {
      <button
        class="plain"
        class.wide-only={change.copies.abs() > 2 * batch}
        class.loss={change.gain < 0}
        class.best={change.run == best}
        aria-pressed={change.copies == 0}
        on.click={plan.set_run(change.run)}
      >
        <span class="plot">
          <span class="column" style.height="{change.gain.units.abs() * 100 / @span}%"></span>
        </span>
        <span class="copies">{change.run.with_commas()}</span>
        " "
        <span class="gain">
          if change.copies == 0 { "Now" } else { {words.signed_money(change.gain)} }
        </span>
      </button>
    }
  </div>
}
